// How a round ends. Closing it unseals its scores for good, and canceling it throws them away.
import calls { Seen }
import server/backend { Staff, Tx, User }
import ./access
import ./calendar
import ./estimate
import ./history
import ./placements
import ./rounds
import ./settling
import ./state { Allowance, State }

// This needs no `Seen`. A sheet that's in stays in, so a screen that's behind can only show more
// missing than there are.
export mutation close(staff: Staff, edit db: State, edit tx: Tx, round_id: Text) {
  round = rounds.still_open(db, round_id)
  if not db.may_close(round_id, round, calendar.today(tx.now)) {
    fail calls.invalid("Some sheets aren't in, and their teams have until the end of the due date.")
  }

  end_round(edit db, round_id)

  // The round's own scores are part of the evidence, now that it has closed.
  viewer = access.viewer(db, User.of_staff(staff))
  comparisons = history.comparisons(db, viewer)
  for done, team_id in round.rota.teams {
    invariant every team in round.rota.teams[..done] { db.allowances.has((round_id, team)) }

    db.allowances.put((round_id, team_id), Allowance {
      strictness: estimate.strictness(comparisons, team_id),
      comparisons: comparisons.count(it => it.seen.visitor == team_id),
    })
  }

  settling.settle(edit db, viewer, round_id, round)
}

// What a coordinator knew that they'd be throwing away.
pub data Cancellation { round_id: Text, sheets_in: Int }

export mutation cancel(_: Staff, edit db: State, seen: Seen<Cancellation>) {
  round_id = seen.value.round_id
  _ = rounds.still_open(db, round_id)
  seen.check_unchanged(
    Cancellation { round_id, sheets_in: db.reports.count_under(round_id) },
    message: "Another sheet has come in since you looked. Canceling would throw it away too.",
  )

  db.rounds.remove(round_id)
  end_round(edit db, round_id)
  _ = db.reports.remove_range(:under(round_id))
}

// Drafts go, since a sheet that wasn't handed in is never shown.
fn end_round(edit db: State, round_id: Str) {
  db.open_round_id = none
  _ = db.drafts.remove_range(:under(round_id))
  placements.make_waiting_moves(edit db)
}
