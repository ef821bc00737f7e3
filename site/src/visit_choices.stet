// The part of the form that opens a round in which the coordinator can choose some of its visits.
import ../../src/choices { Choices }
import ../../src/teams { ListedTeam }

// A team that's rested meanwhile stays for as long as a choice names it, so that no choice is
// dropped unseen. The server refuses it.
pub view VisitChoices(teams: List<ListedTeam>, edit chosen: Choices) {
  var was_opened = false

  <details class="visit-choices" on.toggle={@was_opened = true}>
    <summary>
      "Choose visits"
      if not @chosen.is_empty() {
        " " <span class="badge primary">"{@chosen.size} chosen"</span>
      }
    </summary>

    // Each team has an option for every other, which is a lot to draw for nothing.
    if @was_opened {
      <p class="muted">"Optional, and for this round alone. The app assigns the other visits."</p>
      <div class="hosts">
        for team in teams if not team.details.is_resting or @chosen.has(team.id) {
          <HostSelect
            visitor={team}
            teams={teams}
            host_id={@chosen.get(team.id) else ""}
            on.pick={
              if value == "" { _ = @chosen.swap_remove(team.id) } else { @chosen[team.id] = value }
            }
          />
        }
      </div>
    }
  </details>
}

view HostSelect(visitor: ListedTeam, teams: List<ListedTeam>, host_id: Text, on.pick: Text) {
  live label = "{name_of(visitor)} visits"

  <label>
    {@label}
    <select aria-label={@label} value={host_id} on.change={on.pick(value)}>
      <option value="">"Let the app choose"</option>
      for host in teams
          if host.id != visitor.id and (not host.details.is_resting or host.id == host_id) {
        <option value={host.id}>{name_of(host)}</option>
      }
    </select>
  </label>
}

fn name_of(team: ListedTeam) -> Text {
  if team.details.is_resting { "{team.details.name} (resting)" } else { team.details.name }
}
