// What a coordinator does to a round.
import locale
import ../../src/rounds { ThisMonth }
import ../../src/teams { ListedTeam }
import ./layout { Field }
import ./words

pub view OpenRoundForm(current: ThisMonth) {
  live all_teams = Server.teams.list()
  live months = current.months_to_open

  active = (@all_teams else return).filter(team => not team.details.is_resting)

  <div class="card stack">
    <h2>"Open a round"</h2>
    if active.size < 2 {
      <FirstSteps/>
    } else if @months.first_where(month => month >= current.today.year_month()) is some(suggested) {
      <WhoTakesPart active={active}/>
      <form class="fields-in-a-row" on.submit={_ = await Server.rounds.open(form)}>
        <div>
          <label>
            "Month"
            <select name="month" value="{suggested}">
              for month in @months.reversed() key "{month}" {
                <option value="{month}">{words.month(month)}</option>
              }
            </select>
          </label>
        </div>
        <Field label="Sheets due" name="due" type="date" value="{suggested.last_day()}" required/>
        <button class="primary">"Open the round"</button>
      </form>
    } else {
      <p>"Next month's round has already been held. You can open another from the 1st."</p>
    }
  </div>
}

view FirstSteps() {
  <p>"A round needs at least two teams, and comparing their strictness needs three."</p>
  <ol>
    <li><a href="/teams">"Add the teams"</a>" and their areas."</li>
    <li><a href="/people">"Invite people"</a>" and put each on a team."</li>
    <li><a href="/checklist">"Look over the checklist"</a>", which starts as the five S's."</li>
  </ol>
}

view WhoTakesPart(active: List<ListedTeam>) {
  live unstaffed = active.filter(team => team.members.is_empty())

  <p>"{active.size} teams will take part: {names_of(active)}."</p>
  if not @unstaffed.is_empty() {
    <p class="alert warning">
      "Nobody is on {names_of(@unstaffed)} yet. A team needs someone to fill in its sheet."
    </p>
  }
}

fn names_of(listed: [ListedTeam]) -> Text { locale.list(listed.map(team => team.details.name)) }
