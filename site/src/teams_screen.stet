// The list of teams, where a coordinator adds and edits them.
import editing { Draft }
import icons { Icon }
import locale
import widgets/dialog
import ../../src/account
import ../../src/teams { ListedTeam }
import ./layout { Field, Shell }

view TeamsScreen() at "/teams" in Shell {
  live me = await Server.account.me()
  live all_teams = await Server.teams.list()

  <title>"Teams"</title>
  <header>
    <hgroup>
      <h1>"Teams"</h1>
      <p>"Each team looks after one area."</p>
    </hgroup>

    // A phone's bar has no room for these.
    <a class="button narrow-only" href="/checklist">"Checklist"</a>
    if @me.is_coordinator { <a class="button narrow-only" href="/people">"People"</a> }
  </header>
  if @me.is_coordinator { <NewTeamForm/> }
  if @all_teams.is_empty() { <p class="empty">"There are no teams yet."</p> }
  <ul class="cards">
    for team in @all_teams { <TeamCard team={team} may_edit={@me.is_coordinator}/> }
  </ul>
}

view TeamCard(team: ListedTeam, may_edit: Bool) {
  live details = team.details
  var is_editing = false

  <li class="card stack team">
    <header class="row">
      <h2><a href="/teams/{team.id}">{@details.name}</a></h2>
      if team.is_mine { <span class="badge primary">"Your team"</span> }
      if @details.is_resting { <span class="badge">"Resting"</span> }
      if may_edit {
        <button
          class="ghost small end"
          aria-label="Edit {@details.name}"
          on.click={@is_editing = true}
        >
          "Edit"
        </button>
      }
    </header>
    <p class="place"><Icon name={icons.map_pin}/>{@details.area}</p>
    if team.members.is_empty() {
      <p class="warning">"Nobody is on this team yet."</p>
    } else {
      <p class="members">{locale.list(team.members)}</p>
    }
    if @is_editing { <TeamEditor team={team} on.close={@is_editing = false}/> }
  </li>
}

view NewTeamForm() {
  <form
    class="card fields-in-a-row"
    on.submit={
      _ = await Server.teams.add(form)
      form.reset()
    }
  >
    <Field label="New team" name="name" placeholder="e.g. Press" required autocomplete="off"/>
    <Field
      label="Its area"
      name="area"
      placeholder="e.g. Hall 1, north bay"
      required
      autocomplete="off"
    />
    <button class="primary">"Add team"</button>
  </form>
}

view TeamEditor(team: ListedTeam, on.close) {
  var draft = Draft.of(team.details)

  <dialog.Dialog aria-label="Edit a team" on.close={on.close()}>
    <form
      edits={edit @draft}
      key={team.id}
      on.submit={
        await Server.teams.update(team.id, form)
        on.close()
      }
    >
      <h2>"Edit {team.details.name}"</h2>
      <Field label="Name" value={edit @draft.name} required autofocus/>
      <Field label="Area" value={edit @draft.area} required/>
      <label>
        <input type="checkbox" checked={edit @draft.is_resting}/>
        "Leave it out of new rounds"
      </label>
      <footer>
        <button type="button" on.click={on.close()}>"Cancel"</button>
        <button class="primary">"Save"</button>
      </footer>
    </form>
  </dialog.Dialog>
}
