// One team's scores, month by month.
import icons { Icon }
import ../../src/reports { PastVisit }
import ./charts { Axis, Legend }
import ./layout { Shell }
import ./words

view TeamScreen(team_id: Text) at "/teams/{team_id}" in Shell {
  live record = await Server.reports.of_team(team_id)

  <title>{@record.team.name}</title>
  <header>
    <hgroup>
      <h1>{@record.team.name}</h1>
      <p class="place"><Icon name={icons.map_pin}/>{@record.team.area}</p>
    </hgroup>
  </header>
  if @record.visits.is_empty() {
    <p class="empty">"This area has no scores yet. They appear here when a round closes."</p>
  } else {
    <Trend visits={@record.visits[max(0, @record.visits.size - 12)..]}/>
    <section>
      <h2>"Visits received"</h2>
      <ul class="list past-visits">
        for visit in @record.visits.reversed() { <PastVisitRow visit={visit} team_id={team_id}/> }
      </ul>
    </section>
  }
}

// Positions are percentages, so that the drawing fits any width while its text keeps its size.
view Trend(visits: List<PastVisit>) {
  live axis = Axis.around(visits.flat_map(it => [it.scores.original, it.scores.adjusted]))

  fn across(i: Int) -> F64 { (F64(i) + 0.5) * 100.0 / F64(visits.size) }
  fn down(score: Int) -> F64 { 100.0 - @axis.percent(score) }

  <figure class="card stack">
    <svg class="trend" role="img" aria-label="The scores that are listed below, as a chart">
      for level in @axis.low..=1000 by 100 {
        <line class="grid" x1="0" x2="100%" y1="{down(level)}%" y2="{down(level)}%"/>
        <text class="level" x="-8" y="{down(level)}%">"{level / 10}"</text>
      }
      for i in 1..visits.size {
        (from, to) = (visits[i - 1].scores.adjusted, visits[i].scores.adjusted)
        <line
          class="path"
          x1="{across(i - 1)}%"
          y1="{down(from)}%"
          x2="{across(i)}%"
          y2="{down(to)}%"
        />
      }
      for i, visit in visits {
        <circle class="original" cx="{across(i)}%" cy="{down(visit.scores.original)}%" r="5"/>
        <circle class="adjusted" cx="{across(i)}%" cy="{down(visit.scores.adjusted)}%" r="6"/>
        <text class="month" x="{across(i)}%" y="100%" dy="22">
          {words.short_month(visit.month)}
        </text>
      }
    </svg>
    <Legend/>
  </figure>
}

view PastVisitRow(visit: PastVisit, team_id: Str) {
  <li>
    <div>
      <a href="/results/{visit.round_id}/{team_id}">{words.month(visit.month)}</a>
      <small>"Visited by {visit.visitor}"</small>
    </div>
    <span class="muted number">"{words.points(visit.scores.original)} original"</span>
    <b class="number">"{words.points(visit.scores.adjusted)} adjusted"</b>
  </li>
}
