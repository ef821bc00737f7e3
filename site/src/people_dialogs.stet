// The dialogs in which a coordinator invites someone, or changes their team or their account.
import editing { Draft }
import widgets/dialog
import widgets/toasts
import ../../src/people { Person }
import ../../src/roles { Role }
import ../../src/teams { ListedTeam }
import ./layout { Field }

pub fn team_name(id: Text?, all_teams: [ListedTeam]) -> Text {
  all_teams.first_where(team => team.id == id)?.details.name else "No team"
}

pub view InviteDialog(all_teams: List<ListedTeam>, is_admin: Bool, on.close) {
  <dialog.Dialog aria-label="Invitation" on.close={on.close()}>
    <form
      on.submit={
        await Server.people.invite(form)
        toasts.show("The invitation is on its way.", kind: :success)
        on.close()
      }
    >
      <h2>"Invite someone"</h2>
      <Field label="Their name" name="name" required autocomplete="off" autofocus/>
      <Field label="Their email" name="email" type="email" required autocomplete="off"/>
      <label>
        "Their team" <select name="team_id"><TeamOptions all_teams={all_teams}/></select>
      </label>
      <label>
        "Their role"
        <select name="role">
          for role in Role.all.filter(it => is_admin or it is :member) key role {
            <option value={role}>{role.name}</option>
          }
        </select>
      </label>
      if is_admin {
        <p class="muted">"An admin can demote or disable any other admin, including you."</p>
      }
      <footer>
        <button type="button" on.click={on.close()}>"Cancel"</button>
        <button class="primary">"Invite"</button>
      </footer>
    </form>
  </dialog.Dialog>
}

pub view PersonDialog(person: Person, all_teams: List<ListedTeam>, is_admin: Bool, on.close) {
  var team_id = Draft.of(person.intended_team_id)

  <dialog.Dialog aria-label="Manage {person.name}" on.close={on.close()}>
    <form
      edits={edit @team_id}
      key={person.id}
      on.submit={
        await Server.people.set_team(person.id, form)
        on.close()
      }
    >
      <hgroup><h2>{person.name}</h2><p>"{person.email} · {person.role.name}"</p></hgroup>
      if person.may_change { <AccountButtons person={person} is_admin={is_admin}/> }
      <label>
        "Their team"
        <select aria-label="Their team" value={edit @team_id} autofocus>
          <TeamOptions all_teams={all_teams}/>
        </select>
        <Consequences person={person} chosen_id={@team_id.value() else none} all_teams={all_teams}/>
      </label>
      <footer>
        <button type="button" on.click={on.close()}>"Close"</button>
        <button class="primary">"Save team"</button>
      </footer>
    </form>
  </dialog.Dialog>
}

// What "Save team" would do now.
view Consequences(person: Person, chosen_id: Text?, all_teams: List<ListedTeam>) {
  live would_wait = Server.people.would_wait(person.id, chosen_id)
  live chosen = team_name(chosen_id, all_teams)

  <small class="consequences" role="status">
    if person.team_id is not none and person.team_id != chosen_id {
      "They'll leave {team_name(person.team_id, all_teams)} at once, and can no longer open its sheet. "
    }
    if chosen_id is none {
      "They'll be on no team."
    } else if chosen_id == person.team_id {
      "They'll stay on {@chosen}."
    } else if @would_wait is some(true) {
      "They'll join {@chosen} when this round ends, and be on no team until then."
    } else if @would_wait is some(false) {
      "They'll join {@chosen} at once."
    }
  </small>
}

view TeamOptions(all_teams: List<ListedTeam>) {
  <option value="">"No team"</option>
  for team in all_teams { <option value={team.id}>{team.details.name}</option> }
}

view AccountButtons(person: Person, is_admin: Bool) {
  <div class="row">
    for role in Role.all.filter(it => is_admin and it != person.role) key role {
      <button type="button" class="small" on.click={await Server.people.set_role(person.id, role)}>
        "Make {role.name}"
      </button>
    }
    <button
      type="button"
      class="small"
      on.click={await Server.people.set_disabled(person.id, not person.is_disabled)}
    >
      if person.is_disabled { "Enable account" } else { "Disable account" }
    </button>
    if person.is_invited {
      <button type="button" class="small" on.click={await Server.people.withdraw(person.id)}>
        "Withdraw invitation"
      </button>
    }
  </div>
  if person.intended_team_id is not none and not person.is_disabled {
    <p class="muted">
      "Disabling them leaves them with no team at once. Enabling them doesn't undo that."
    </p>
  }
}
