// Who is on which team. While a round is open, a move waits for it to end. Otherwise someone could
// score their own area, or step across to read the sheet about it.
import calls
import ./state { Move, State }

// Puts someone on a team, or with none takes them off theirs. A newcomer needn't wait while
// their team's sheet is still to come, so that it can always make its visit. But the coordinator
// who is asking does, since they could otherwise pick a sheet to read.
pub fn place(edit db: State, user_id: Str, team_id: Text?, asked_by: Str) {
  // Nobody else is taken off a team, or put back on one.
  claim every id: Text {
    if id != user_id { db.team_of(id) == (old db).team_of(id) }
  }

  if team_id is some(id) and not db.teams.has(id) { fail calls.not_found("There's no such team.") }
  current = db.placements.get(user_id)
  is_in_time = current is none and user_id != asked_by and not has_handed_in(db, team_id)
  if db.open_round_id is not none and current != team_id and not is_in_time {
    db.moves.put(user_id, Move { team_id })
  } else {
    move_now(edit db, user_id, team_id)
  }
}

fn has_handed_in(db: State, team_id: Text?) -> Bool {
  db.open_round_id is some(round_id) and team_id is some(id) and db.reports.has((round_id, id))
}

// The team that someone will be on when no round is open.
pub fn intended_team(db: State, user_id: Str) -> Text? {
  if db.moves.get(user_id) is some(move) { move.team_id } else { db.placements.get(user_id) }
}

pub fn make_waiting_moves(edit db: State) {
  claim identical(db, State { ..old db, placements: db.placements, moves: db.moves })
  claim every id: Text {
    db.moves.row(id) is none and db.placements.row(id) == intended_team(old db, id)
  }

  for user_id, move in db.moves.all().to_map() { move_now(edit db, user_id, move.team_id) }
}

pub fn move_now(edit db: State, user_id: Str, team_id: Text?) {
  db.moves.remove(user_id)
  if team_id is some(id) { db.placements.put(user_id, id) } else { db.placements.remove(user_id) }
}
