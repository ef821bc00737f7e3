// Who is on which team. While a round is open, leaving a team works at once, but joining one may
// wait for the round to end. Otherwise someone could score their own area, or step across to read
// the sheet about it.
import calls
import ./state { Fix, FixKey, FixPlan, Move, State }

// Takes someone off any other team, and puts them on this one as soon as they may join it. Even
// with no team to go to, the one that they left is remembered until the round ends. So nobody gets
// onto a second team by being disabled and enabled again.
pub fn place(edit db: State, user_id: Str, team_id: Text?, asked_by: Str) {
  // Nobody else is taken off a team, or put back on one.
  claim every id: Text {
    if id != user_id { db.team_of(id) == (old db).team_of(id) }
  }

  if team_id is some(id) and not db.teams.has(id) { fail calls.not_found("There's no such team.") }
  if db.team_of(user_id) != team_id { give_up_fixes(edit db, user_id) }
  needs_a_move = match team_id {
    some(id) => must_wait(db, user_id, id, asked_by)
    none => db.open_round_id is not none and db.placements.has(user_id)
  }

  if needs_a_move {
    db.moves.put(user_id, Move { team_id })
  } else {
    move_now(edit db, user_id, team_id)
  }
}

// For accounts that are being removed, and have never signed in. Unlike `place`, this remembers
// nothing, since they've seen no sheet and can't come back.
pub fn forget(edit db: State, user_ids: [Text]) {
  for done, user_id in user_ids {
    invariant every id: Text {
      is_done = user_ids[..done].has(id)
      db.placements.row(id) == (if is_done { none } else { (old db).placements.row(id) })
        and db.moves.row(id) == (if is_done { none } else { (old db).moves.row(id) })
    }

    invariant every key: FixKey {
      identical(db.fixes.row(key), once_they_leave(old db, key, user_ids[..done]))
    }

    give_up_fixes(edit db, user_id)
    move_now(edit db, user_id, none)
  }
}

// A newcomer needn't wait while the team's sheet is still to come, so that it can always make its
// visit, and nor need someone who is put back on the team that they left. But the coordinator who
// is asking does, since they could otherwise pick a sheet to read.
pub fn must_wait(db: State, user_id: Str, team_id: Str, asked_by: Str) -> Bool {
  round_id = db.open_round_id else return false
  if db.team_of(user_id) == team_id { return false }
  was_on_another = db.placements.get(user_id) is some(earlier) and earlier != team_id
  was_on_another or user_id == asked_by or db.reports.has((round_id, team_id))
}

// The team that someone will be on when no round is open.
pub fn intended_team(db: State, user_id: Str) -> Text? {
  if db.moves.get(user_id) is some(move) { move.team_id } else { db.placements.get(user_id) }
}

pub fn make_waiting_moves(edit db: State) {
  claim identical(db, State { ..old db, placements: db.placements, moves: db.moves })
  claim every id: Text {
    db.moves.row(id) is none and db.placements.row(id) == intended_team(old db, id)
  }

  for user_id, move in db.moves.all().to_map() { move_now(edit db, user_id, move.team_id) }
}

fn move_now(edit db: State, user_id: Str, team_id: Text?) {
  db.moves.remove(user_id)
  if team_id is some(id) { db.placements.put(user_id, id) } else { db.placements.remove(user_id) }
}

// ## The fixes that they own

// For someone who is about to leave their team. Being put back doesn't make them the owner again.
fn give_up_fixes(edit db: State, user_id: Str) {
  claim identical(db, State { ..old db, fixes: db.fixes })
  claim every key: FixKey {
    identical(db.fixes.row(key), once_they_leave(old db, key, [user_id]))
  }

  team_id = db.team_of(user_id) else return
  keys = db.fixes.keys_in(:under(team_id))
  for done, key in keys {
    invariant every other: FixKey {
      identical(
        db.fixes.row(other),
        if keys[..done].has(other) {
          once_they_leave(old db, other, [user_id])
        } else {
          (old db).fixes.row(other)
        },
      )
    }

    if db.fixes.get(key) is some(fix) and fix.plan is some(plan) and plan.owner_id == user_id {
      db.fixes.put(key, Fix { ..fix, plan: FixPlan { ..plan, owner_id: none } })
    }
  }
}

// What a fix should be once these people have left their teams.
spec fn once_they_leave(db: State, key: FixKey, user_ids: [Text]) -> Fix? {
  fix = try db.fixes.row(key)
  plan = fix.plan else return fix
  if plan.owner_id is some(id) and user_ids.has(id) and db.team_of(id) == key.0 {
    Fix { ..fix, plan: FixPlan { ..plan, owner_id: none } }
  } else {
    fix
  }
}
