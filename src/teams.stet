// The factory's teams, and the areas that they look after.
import calls { Edit }
import unicode
import server/backend { Staff, Tx, User }
import ../share/letters
import ./access { Viewer }
import ./state { AreaName, State, Team, TeamName }

pub data TeamDetails { name: TeamName, area: AreaName, is_resting: Bool = false }
pub data ListedTeam { key id: Text, details: TeamDetails, members: List<Text>, is_mine: Bool }

fn TeamDetails.new(team: Team) -> TeamDetails {
  TeamDetails { name: team.name, area: team.area, is_resting: team.is_resting }
}

// How other screens name a team.
pub data TeamLabel { id: Text, name: Text, area: Text, is_mine: Bool }

pub fn label(db: State, viewer: Viewer, id: Str) -> TeamLabel {
  team = access.team(db, viewer, id)
  TeamLabel { id, name: team.name, area: team.area, is_mine: viewer.team_id == id }
}

export query list(user: User, db: State) -> List<ListedTeam> {
  viewer = access.viewer(db, user)
  access.teams(db, viewer).map((id, team) => ListedTeam {
    id,
    details: TeamDetails(team),
    members: access.member_names(db, viewer, id),
    is_mine: viewer.team_id == id,
  })
}

export mutation add(_: Staff, edit db: State, edit tx: Tx, details: TeamDetails) -> Text {
  id = tx.new_id()
  save(edit db, id, details)
  id
}

export mutation update(
  _: Staff,
  edit db: State,
  id: Text,
  change: Edit<TeamDetails>,
) -> TeamDetails {
  saved = db.teams.get(id) else fail calls.not_found("There's no such team.")
  details = change.over(TeamDetails(saved))
  save(edit db, id, details)
  details
}

fn save(edit db: State, id: Str, details: TeamDetails) {
  TeamDetails { name, area, is_resting } = details
  if name.is_blank() { fail calls.invalid("Enter a name.", field: "name") }
  if area.is_blank() {
    fail calls.invalid("Say where visitors should go.", field: "area")
  }

  // Older data may have two names that differ only in width, and each of those teams keeps its own.
  is_same_but_for_case =
    db.teams.get(id).map(it => unicode.name_key(it.name)) == unicode.name_key(name)
  if not is_same_but_for_case { check_name_is_free(db, id, name) }

  db.teams.put(id, Team { name, area, is_resting })
}

fn check_name_is_free(db: State, id: Str, name: Str) {
  claim succeeds == every other_id: Text {
    if other_id != id and db.teams.row(other_id) is some(other) {
      letters.key_ignoring_width(other.name) != letters.key_ignoring_width(name)
    }
  }

  key = letters.key_ignoring_width(name)
  for other_id in db.teams.all().keys() {
    if other_id != id
        and db.teams.get(other_id) is some(other)
        and letters.key_ignoring_width(other.name) == key {
      fail calls.invalid("There's already a team called {other.name}.", field: "name")
    }
  }
}
