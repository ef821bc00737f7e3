// The rules about saved data. They run after every change, whichever mutation, job or sign-up made
// it, and if one is broken then nothing is saved. state.tests breaks each of them on purpose.
part of state

pub State is saved_state.Stored {
  keeps_members = true
  keeps_jobs = true
  staff_role = Role.coordinator.rank()  // The lowest rank for an export that takes `Staff`.

  fn rules(before: State, after: State, edit tx: saved_state.Tx) {
    // A new table won't compile until it's listed here, as a reminder to give it a rule.
    State {
      names: _,
      teams: _,
      placements: _,
      moves: _,
      checklist: _,
      rounds: _,
      open_round_id: _,
      drafts: _,
      reports: _,
      allowances: _,
      borrowings: _,
    } = after

    coordinator_rules(before, after, edit tx)
    round_rules(before, after, edit tx)
    closing_rules(before, after, edit tx)
    sheet_rules(before, after, edit tx)
    borrowing_rules(before, after, edit tx)
  }
}

fn coordinator_rules(before: State, after: State, edit tx: saved_state.Tx) {
  is_coordinator = tx.role >= Role.coordinator.rank()

  only_own_name = after.names.all_changes(before.names, (id, _, _) => id == tx.user_id)
  tx.guard_rule("only a coordinator can set someone else's name", only_own_name or is_coordinator)

  teams_allowed =
    after.teams.all_changes(before.teams, (_, _, team) => { is_coordinator and team is not none })
  tx.guard_rule("only a coordinator changes a team, and none is removed", teams_allowed)

  placements_allowed = after.placements.all_changes(before.placements, (_, _, _) => is_coordinator)
    and after.moves.all_changes(before.moves, (_, _, _) => is_coordinator)
  tx.guard_rule("only a coordinator says who is on a team", placements_allowed)

  checklist_allowed = is_coordinator or after.checklist == before.checklist
  tx.guard_rule("only a coordinator changes the checklist", checklist_allowed)

  rounds_allowed = after.rounds.all_changes(before.rounds, (_, _, _) => is_coordinator)
    and (is_coordinator or after.open_round_id == before.open_round_id)
  tx.guard_rule("only a coordinator opens, changes or closes a round", rounds_allowed)
}

fn round_rules(before: State, after: State, edit tx: saved_state.Tx) {
  opens_in_turn = after.rounds.all_changes(before.rounds, (id, old_round, new_round) => {
    (none, some(round)) = (old_round, new_round) else return true
    before.open_round_id is none
      and after.open_round_id == id
      and before.is_after_every_round(round.month)
  })

  tx.guard_rule("rounds open one at a time, each for a later month", opens_in_turn)

  has_every_team = after.rounds.all_changes(before.rounds, (_, old_round, new_round) => {
    (none, some(round)) = (old_round, new_round) else return true
    round.ring.teams.sorted() == before.active_team_ids().sorted()
  })

  tx.guard_rule("a round has every team that isn't resting", has_every_team)

  keeps_its_plan = after.rounds.all_changes(before.rounds, (_, old_round, new_round) => {
    (some(earlier), some(later)) = (old_round, new_round) else return true
    later == Round { ..earlier, due: later.due }
  })

  tx.guard_rule("a round keeps its month, its visits and its checklist", keeps_its_plan)

  // Someone whose invitation is withdrawn has never signed in, and their account goes too.
  stays_on_team = after.placements.all_changes(before.placements, (id, old_team, new_team) => {
    old_team is none
      or after.open_round_id is none
      or (new_team is none and not after.names.has(id))
  })

  tx.guard_rule("nobody changes teams while a round is open", stays_on_team)
}

fn closing_rules(before: State, after: State, edit tx: saved_state.Tx) {
  stays_closed = after.rounds.all_changes(
    before.rounds,
    (id, old_round, _) => old_round is none or before.open_round_id == id,
  )
    and (after.open_round_id is not some(open_id)
      or before.open_round_id == open_id
      or not before.rounds.has(open_id))
  tx.guard_rule("a closed round never changes or reopens", stays_closed)

  set_at_close = after.allowances.all_changes(before.allowances, (key, _, _) => {
    before.open_round_id == key.0 and after.open_round_id != key.0
  })

  tx.guard_rule("a round's adjustments are set only as it closes", set_at_close)

  today = calendar.today(tx.now)
  has_time = after.rounds.all_new_values(before.rounds, round => round.due, due => due >= today)
  tx.guard_rule("a due date isn't set in the past", has_time)

  waits_for_sheets = before.open_round_id is not some(id)
    or after.open_round_id == id
    or after.rounds.get(id) is not some(round)
    or before.may_close(id, round, today)
  tx.guard_rule("a round closes only when every sheet is in, or it's overdue", waits_for_sheets)
}

fn sheet_rules(before: State, after: State, edit tx: saved_state.Tx) {
  drafts_allowed = after.drafts.all_changes(before.drafts, (key, _, new_draft) => {
    before.may_write(tx.user_id, key) or (new_draft is none and after.open_round_id != key.0)
  })

  by_the_visitors = drafts_allowed
    and after.reports.all_changes(before.reports, (key, _, new_report) => {
      before.may_write(tx.user_id, key) or (new_report is none and not after.rounds.has(key.0))
    })

  tx.guard_rule("only the visiting team writes its sheet, while the round is open", by_the_visitors)

  is_complete = after.reports.all_changes(before.reports, (key, _, new_report) => {
    stored = new_report else return not after.rounds.has(key.0)
    report = stored.read(private_rows.read_as(key.1)) else return false
    after.rounds.get(key.0)?.checklist.size == report.findings.size
  })

  tx.guard_rule("a sheet that's handed in stays in, with a mark for every item", is_complete)
}

fn State.may_write(self, user_id: Str, key: VisitKey) -> Bool {
  (round_id, team_id) = key
  @open_round_id == round_id
    and @placements.get(user_id) == team_id
    and @rounds.get(round_id) is some(round)
    and round.ring.host_of(team_id) is not none
}

fn borrowing_rules(before: State, after: State, edit tx: saved_state.Tx) {
  by_the_borrowers = after.borrowings.all_changes(before.borrowings, (key, _, _) => {
    (_, host_id, team_id) = key
    before.placements.get(tx.user_id) == team_id and team_id != host_id
  })

  tx.guard_rule("only a team's members say that it's borrowing another's idea", by_the_borrowers)
}
