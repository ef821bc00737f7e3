// The rules about saved data. They run after every change, whichever mutation, job or sign-up made
// it, and if one is broken then nothing is saved. state.tests breaks each of them on purpose.
part of state

pub State is saved_state.Stored {
  keeps_members = true
  keeps_jobs = true
  staff_role = Role.coordinator.rank()  // The lowest rank for an export that takes `Staff`.

  fn rules(before: State, after: State, edit tx: saved_state.Tx) {
    // A new table won't compile until it's listed here, as a reminder to give it a rule.
    State { names, teams, placements, checklist: _ } = after
    is_coordinator = tx.role >= Role.coordinator.rank()

    only_own_name = names.all_changes(before.names, (member_id, _, _) => member_id == tx.user_id)
    tx.guard_rule("only a coordinator can set someone else's name", only_own_name or is_coordinator)

    teams_allowed =
      teams.all_changes(before.teams, (_, _, team) => { is_coordinator and team is not none })
    tx.guard_rule("only a coordinator changes a team, and none is removed", teams_allowed)

    placements_allowed = placements.all_changes(before.placements, (_, _, _) => is_coordinator)
    tx.guard_rule("only a coordinator says who is on a team", placements_allowed)

    checklist_allowed = is_coordinator or after.checklist == before.checklist
    tx.guard_rule("only a coordinator changes the checklist", checklist_allowed)
  }
}
