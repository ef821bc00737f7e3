// What a coordinator does to a round.
import calls
import editing { Draft }
import locale
import router
import time { YearMonth }
import widgets/dialog
import ../../src/choices { Choices }
import ../../src/closing { Cancellation }
import ../../src/rounds { OpenRound, ThisMonth }
import ../../src/teams { ListedTeam }
import ./layout { Field }
import ./visit_choices { VisitChoices }
import ./words

pub view OpenRoundForm(current: ThisMonth) {
  live all_teams = Server.teams.list()
  live months = current.months_to_open
  var chosen_month: YearMonth? = none
  var chosen_visits = Choices()

  teams = @all_teams else return
  active = teams.filter(team => not team.details.is_resting)

  <div class="card stack">
    <h2>"Open a round"</h2>
    if active.size < 2 {
      <FirstSteps/>
    } else if @months.first_where(month => month >= current.today.year_month()) is some(suggested) {
      due = max(suggested, @chosen_month else suggested).last_day()
      <WhoTakesPart active={active}/>
      // allow(unchecked-edit): the fields only suggest a month and a date for a new round.
      <form
        class="fields-in-a-row"
        on.submit={_ = await Server.rounds.open(form, chosen: @chosen_visits)}
      >
        <div>
          <label>
            "Month"
            <select
              name="month"
              value="{@chosen_month else suggested}"
              on.change={@chosen_month = YearMonth.parse(value)}
            >
              for month in @months.reversed() key "{month}" {
                <option value="{month}">{words.month(month)}</option>
              }
            </select>
          </label>
        </div>
        <Field label="Sheets due" name="due" type="date" value="{due}" required/>
        <VisitChoices teams={teams} chosen={edit @chosen_visits}/>
        <button class="primary">"Open the round"</button>
      </form>
    } else {
      <p>"Next month's round has already been held. You can open another from the 1st."</p>
    }
  </div>
}

view FirstSteps() {
  <p>"A round needs at least two teams, and comparing their strictness needs three."</p>
  <ol>
    <li><a href="/teams">"Add the teams"</a>" and their areas."</li>
    <li><a href="/people">"Invite people"</a>" and put each on a team."</li>
    <li><a href="/checklist">"Look over the checklist"</a>", which starts as the five S's."</li>
  </ol>
}

view WhoTakesPart(active: List<ListedTeam>) {
  live unstaffed = active.filter(team => team.members.is_empty())

  <p>"{active.size} teams will take part: {names_of(active)}."</p>
  if not @unstaffed.is_empty() {
    <p class="alert warning">
      "Nobody is on {names_of(@unstaffed)} yet. A team needs someone to fill in its sheet."
    </p>
  }
}

fn names_of(listed: [ListedTeam]) -> Text { locale.list(listed.map(team => team.details.name)) }

pub view RoundControls(round: OpenRound) {
  live missing =
    round.visits.filter(visit => not visit.is_handed_in).map(visit => visit.visitor.name)
  live sheets_in = round.visits.size - @missing.size
  live cancellation = calls.deciding_on(Cancellation { round_id: round.id, sheets_in: @sheets_in })
  var is_changing_due = false

  fn close() {
    var detail = "Everyone will see the scores, and they can't be changed afterward."
    if not @missing.is_empty() {
      detail.add(
        " There's no sheet from {locale.list(@missing)}, which will be recorded as missed."
      )
    }

    if await dialog.confirm("Close this round?", detail: detail, accept: "Close and publish") {
      await Server.closing.close(round.id)
      router.push("/results")
    }
  }

  fn cancel() {
    detail = "This throws away its drafts and {@sheets_in.with_noun("sheet", "sheets")} handed in."
    if await dialog.confirm(
      "Cancel this round?",
      detail: detail,
      accept: "Throw it away",
      decline: "Keep it",
      is_destructive: true,
    ) {
      await Server.closing.cancel(@cancellation.seen)
    }
  }

  <section>
    <h2>"Running this round"</h2>
    <p class="muted">
      if @missing.is_empty() {
        "Every sheet is in. Closing the round shows everyone the results."
      } else if round.may_close {
        "The due date has passed, so you can close the round without {locale.list(@missing)}."
      } else {
        "You can close the round when every sheet is in, or after the due date."
      }
    </p>
    <div class="row">
      <button
        class.primary={round.may_close}
        disabled={not round.may_close}
        on.click={await close()}
      >
        "Close the round"
      </button>
      <button on.click={@is_changing_due = true}>"Change the due date"</button>
      <button class="ghost end" on.click={await cancel()}>"Cancel the round"</button>
    </div>
    if @is_changing_due {
      <DueDateDialog round={round} on.close={@is_changing_due = false}/>
    }
  </section>
}

view DueDateDialog(round: OpenRound, on.close) {
  var due = Draft.of(round.due)

  <dialog.Dialog aria-label="Due date" on.close={on.close()}>
    <form
      edits={edit @due}
      key={round.id}
      on.submit={
        await Server.rounds.set_due(round.id, form)
        on.close()
      }
    >
      <Field label="Sheets due" type="date" value={edit @due} required autofocus/>
      <footer>
        <button type="button" on.click={on.close()}>"Cancel"</button>
        <button class="primary">"Save"</button>
      </footer>
    </form>
  </dialog.Dialog>
}
