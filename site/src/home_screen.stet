// The first screen: the open round if there is one, with the viewer's own visit at the top.
import icons { Icon }
import time { Date }
import ../../src/account
import ../../src/fixes { Tally }
import ../../src/results { RoundResults }
import ../../src/rounds { OpenRound, ListedVisit }
import ../../src/teams { TeamLabel }
import ./layout { Shell }
import ./results_screen { Highlights }
import ./ring_drawing { RingDrawing }
import ./round_controls { OpenRoundForm, RoundControls }
import ./words

view HomeScreen() at "/" in Shell {
  live me = await Server.account.me()
  live current = await Server.rounds.this_month()
  live tally = await Server.fixes.our_tally()
  live latest = await Server.results.of_round(none)

  <title>"This month"</title>
  if @current.round is some(round) {
    <RoundUnderWay
      round={round}
      today={@current.today}
      waiting_for={@current.waiting_for}
      tally={@tally}
    />
    if @me.is_coordinator { <RoundControls round={round} key={round.id}/> }
  } else {
    <header>
      <hgroup>
        <h1>"No round is open"</h1>
        <p>"When the coordinator opens the next one, each team's visit will be shown here."</p>
      </hgroup>
    </header>
    if @me.is_coordinator { <OpenRoundForm current={@current}/> }
    if @tally is some(ours) { <OurFixes tally={ours}/> }
  }
  if @latest is some(shown) { <LatestResults shown={shown}/> }
}

view OurFixes(tally: Tally) {
  <section class="our-fixes">
    <header>
      <h2>"Your team's fixes"</h2>
      <a href="/fixes?area={tally.area_id}">"See your fixes"</a>
    </header>
    <dl class="stats">
      <div><dt>"Unconfirmed"</dt><dd>"{tally.unconfirmed}"</dd></div>
      <div><dt>"Unplanned"</dt><dd>"{tally.unplanned}"</dd></div>
      <div><dt>"Overdue"</dt><dd class.danger={tally.overdue > 0}>"{tally.overdue}"</dd></div>
    </dl>
  </section>
}

view LatestResults(shown: RoundResults) {
  <section>
    <header>
      <h2>"How {words.month(shown.month)} went"</h2>
      <a href="/results">"See the results"</a>
    </header>
    <Highlights shown={shown}/>
  </section>
}

view RoundUnderWay(round: OpenRound, today: Date, waiting_for: TeamLabel?, tally: Tally?) {
  <header>
    <hgroup>
      <h1>"{words.month(round.month)} round"</h1>
      <p class.danger={round.due < today}>{words.deadline(round.due, today)}</p>
    </hgroup>
  </header>
  if waiting_for is some(team) {
    <p class="alert">
      "You'll join {team.name} when this round ends. Until then you have no sheet."
    </p>
  }
  if round.leaves_us_out {
    <p class="alert">"Your team isn't in this round, so it has no visit to make."</p>
  }
  if round.visits.first_where(visit => visit.visitor.is_mine) is some(outgoing)
      and round.visits.first_where(visit => visit.host.is_mine) is some(incoming) {
    <div class="columns">
      <OurVisit round_id={round.id} visit={outgoing}/>
      <OurVisitors visit={incoming}/>
    </div>
  }
  if tally is some(ours) { <OurFixes tally={ours}/> }
  <section>
    <header>
      <h2>"Who visits whom"</h2>
      <p class="muted">
        "{round.visits.count(visit => visit.is_handed_in)} of {round.visits.size} sheets are in"
      </p>
    </header>
    <div class="rotation">
      <RingDrawing visits={round.visits}/>
      <ul class="list visits">
        for visit in round.visits key visit.visitor.id { <VisitRow visit={visit}/> }
      </ul>
    </div>
  </section>
}

view OurVisit(round_id: Str, visit: ListedVisit) {
  <article class="card stack our-visit">
    <p class="eyebrow">"Your team, {visit.visitor.name}, visits"</p>
    <h2>{visit.host.name}</h2>
    <p class="place"><Icon name={icons.map_pin}/>{visit.host.area}</p>
    <div class="row">
      if visit.is_handed_in {
        <a class="button" href="/sheet/{round_id}">"Review the sheet"</a>
        <span class="status success">"Handed in"</span>
      } else {
        <a class="button primary" href="/sheet/{round_id}">"Fill in the sheet"</a>
      }
    </div>
  </article>
}

view OurVisitors(visit: ListedVisit) {
  <article class="card stack our-visitors">
    <p class="eyebrow">"Your area is visited by"</p>
    <h2>{visit.visitor.name}</h2>
    <p class="muted">
      if visit.is_handed_in {
        "They've handed in their sheet. "
      } else {
        "They haven't handed in their sheet yet. "
      }
      "Their scores stay sealed until the round closes."
    </p>
  </article>
}

view VisitRow(visit: ListedVisit) {
  <li>
    <div>
      <span>"{visit.visitor.name} visits {visit.host.name}"</span>
      <small>{visit.host.area}</small>
      if visit.is_chosen { <small class="chosen">"Chosen by the coordinator"</small> }
    </div>
    if visit.is_handed_in {
      <span class="badge success">"Handed in"</span>
    } else {
      <span class="badge">"Not yet"</span>
    }
  </li>
}
