// Who may see and do what. Queries and mutations get their rows from these functions, and don't
// test the user themselves. What only a coordinator may do is in the exports that take `Staff`.
import calls
import server/backend { User }
import ./roles { Role }
import ./state { State, Team }

// Someone who may see the factory's records. Only this module can make one.
pub check Viewer { pub readonly id: Text, pub readonly is_coordinator: Bool }

pub fn viewer(user: User) -> Viewer {
  Viewer { id: user.id, is_coordinator: user.role >= Role.coordinator.rank() }
}

// Every team by its id, oldest first.
pub fn teams(db: State, _viewer: Viewer) -> Map<Text, Team> { db.teams.all().to_map() }

pub fn team(db: State, _viewer: Viewer, id: Str) -> Team {
  db.teams.get(id) else fail calls.not_found("There's no such team.")
}
