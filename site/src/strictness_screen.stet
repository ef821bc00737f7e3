// How strict each team is as a visitor, and the working behind one team's figure.
import fields
import time { Date }
import extra/data_table
import ../../share/scoring
import ../../src/strictness { TeamStrictness }
import ./layout { Shell }
import ./words

view StrictnessScreen(edit team: Text = "") at "/strictness" in Shell {
  live everyone = await Server.strictness.of_teams()
  live chosen = @everyone.first_where(it => it.team.id == @team)
    else @everyone.first_where(it => it.team.is_mine)
    else @everyone.first()

  // How many tenths of a point fill half of a bar. A floor keeps small differences looking small.
  live reach = max(100, @everyone.map(it => it.strictness.abs()).max() else 0)

  <title>"Strictness"</title>
  <header>
    <hgroup>
      <h1>"Strictness"</h1>
      <p>
        "Each figure is what's added to the scores that the team gives. It says nothing about the team's own area."
      </p>
    </hgroup>
  </header>
  if @chosen is some(shown) {
    <div class="leanings">
      <p class="leaning muted" aria-hidden="true">
        <span class="ends"><span>"← Generous"</span><span>"Strict →"</span></span>
      </p>
      for one in @everyone key one.team.id {
        <Leaning
          one={one}
          reach={@reach}
          aria-pressed={one.team.id == shown.team.id}
          on.click={@team = one.team.id}
        />
      }
    </div>
    <Working one={shown} key={shown.team.id}/>
  } else {
    <p class="empty">
      "There's nothing to compare yet. That takes two closed rounds, with three or more teams."
    </p>
  }
  <Method/>
}

view Leaning(one: TeamStrictness, reach: Int, ...button) {
  length = F64(one.strictness.abs()) * 50.0 / F64(reach)
  start = if one.strictness < 0 { 50.0 - length } else { 50.0 }

  <button class="plain leaning" ...>
    <span class="name">
      <b>{one.team.name}</b>
      <small>{one.evidence.size.with_noun("visit", "visits")}</small>
    </span>
    <span class="balance" aria-hidden="true">
      <span
        class.generous={one.strictness < 0}
        style.left="{start}%"
        style.width="{length}%"
      ></span>
    </span>
    <b class="number">{words.signed_points(one.strictness)}</b>
  </button>
}

data WorkingRow { month: Date, host: Text, expected: Int, given: Int, gap: Int }

WorkingRow is fields.Fields

view Working(one: TeamStrictness) {
  live rows = one.evidence.reversed().map(it => WorkingRow {
    month: it.month.first_day(),
    host: it.host,
    expected: it.expected,
    given: it.given,
    gap: it.expected - it.given,
  })

  live columns = [
    data_table.column("month", "Month"),
    data_table.column("host", "Area"),
    data_table.column("expected", "Expected", numeric: true),
    data_table.column("given", "Given", numeric: true),
    data_table.column("gap", "Gap", numeric: true),
  ]
  live table = data_table.table(@rows, row => "{row.month}", @columns, is_paged: false)

  <section>
    <h2>"The working for {one.team.name}"</h2>
    <p class="sum">
      "The gaps add up to {words.signed_points(@rows.sum(row => row.gap))}. "
      "Shared over {@rows.size.with_noun("visit", "visits")} plus one, that's "
      <b>{words.signed_points(one.strictness)}</b>"."
    </p>
    <data_table.Table table={@table} label="Visits by {one.team.name}" class="working">
      view cell(row, field) {
        match field {
          "month" => "{words.month(row.month.year_month())}"
          "expected" => "{words.points(row.expected)}"
          "given" => "{words.points(row.given)}"
          "gap" => "{words.signed_points(row.gap)}"
          else => "{row.host}"
        }
      }
    </data_table.Table>
  </section>
}

view Method() {
  <section class="method">
    <h2>"How it's worked out"</h2>
    <ol>
      <li>
        "Over the months, each area is scored by several teams. Their scores, with each team's strictness taken out, give what an average visitor would be expected to give it, allowing for how the whole factory did that month."
      </li>
      <li>
        "A team that keeps giving less than expected is strict, and one that gives more is generous. Being sent to untidy areas doesn't make a team strict."
      </li>
      <li>
        "Its gaps are shared over one more visit than it made, so a single odd day counts for little. Only the last {scoring.rounds_remembered} rounds count."
      </li>
      <li>
        "This is an estimate. An area that really did slip for a month makes that month's visitor look a little stricter, which is why the original score is always shown too."
      </li>
    </ol>
  </section>
}
