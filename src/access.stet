// Who may see and do what. Queries and mutations get their rows from these functions, and don't
// test the user themselves. What only a coordinator may do is in the exports that take `Staff`.
import calls
import server/backend { User }
import ./account
import ./criteria { Criterion }
import ./roles { Role }
import ./state { Round, State, Team }

// Someone who may see the factory's records. Only this module can make one.
pub check Viewer {
  pub readonly id: Text,
  pub readonly team_id: Text?,
  pub readonly is_coordinator: Bool,
}

// Anyone can join, so an account alone shows nothing.
pub fn viewer(db: State, user: User) -> Viewer {
  claim succeeds == (db.placements.has(user.id) or user.role >= Role.coordinator.rank())
  claim if succeeds { result.team_id == db.placements.get(user.id) }

  team_id = db.placements.get(user.id)
  is_coordinator = user.role >= Role.coordinator.rank()
  if team_id is none and not is_coordinator {
    fail calls.forbidden("You aren't on a team yet. Ask the coordinator to put you on one.")
  }

  Viewer { id: user.id, team_id, is_coordinator }
}

// Every team by its id, oldest first.
pub fn teams(db: State, _viewer: Viewer) -> Map<Text, Team> { db.teams.all().to_map() }

pub fn team(db: State, _viewer: Viewer, id: Str) -> Team {
  db.teams.get(id) else fail calls.not_found("There's no such team.")
}

pub fn member_names(db: State, _viewer: Viewer, team_id: Str) -> List<Text> {
  ids = db.placements.all_with_key(it => it.team, team_id).keys()
  ids.map(id => account.name_of(db, id)).sorted()
}

pub fn next_checklist(db: State, _viewer: Viewer) -> List<Criterion> { db.checklist }

pub fn round(db: State, _viewer: Viewer, id: Str) -> Round {
  db.rounds.get(id) else fail calls.not_found("There's no such round. It may have been canceled.")
}
