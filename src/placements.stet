// Who is on which team.
import calls
import ./state { State }

// Puts someone on a team, or with none takes them off theirs.
pub fn place(edit db: State, user_id: Str, team_id: Text?) {
  id = team_id else return db.placements.remove(user_id)
  if not db.teams.has(id) { fail calls.not_found("There's no such team.") }
  db.placements.put(user_id, id)
}
