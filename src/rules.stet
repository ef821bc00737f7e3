// The rules about saved data. They run after every change, whichever mutation, job or sign-up made
// it, and if one is broken then nothing is saved. Each one in `rules` is also proved for every
// mutation, including any that's added later. state.tests breaks them on purpose.
part of state

pub State is saved_state.Stored {
  keeps_members = true
  keeps_jobs = true
  staff_role = Role.coordinator.rank()  // The lowest rank for an export that takes `Staff`.

  fn rules(before: State, after: State, edit tx: saved_state.Tx) {
    // A new table won't compile until it's listed here, as a reminder to give it a rule.
    State {
      names: _,
      inviters: _,
      teams,
      placements: _,
      moves: _,
      checklist: _,
      rounds,
      open_round_id: _,
      removed_items: _,
      drafts: _,
      reports: _,
      allowances: _,
      borrowings: _,
      fixes: _,
      confirmed_fixes,
    } = after

    (is_coordinator, today) = (tx.role >= Role.coordinator.rank(), calendar.today(tx.now))

    kept_names = tx.keeps_rule(
      "only a coordinator can set someone else's name",
      is_coordinator or only_own_name(before, after, tx.user_id),
    )
    proved require kept_names

    kept_inviters = tx.keeps_rule(
      "an invitation is put down to the coordinator who sends it, until it's withdrawn",
      names_the_inviter(before, after, is_coordinator, tx.user_id),
    )
    proved require kept_inviters

    kept_setup = tx.keeps_rule(
      "only a coordinator changes teams, who is on them, the checklist or a round",
      is_coordinator or leaves_setup_alone(before, after),
    )
    proved require kept_setup

    kept_teams = tx.keeps_rule(
      "no team is removed",
      teams.all_changes(before.teams, (_, _, team) => team is not none),
    )
    proved require kept_teams

    kept_team_names = tx.keeps_rule(
      "a team isn't given another's name, in any case or width",
      takes_no_name_twice(before, after),
    )
    proved require kept_team_names

    kept_turns = tx.keeps_rule(
      "rounds open one at a time, each for a later month",
      opens_in_turn(before, after),
    )
    proved require kept_turns

    kept_everyone =
      tx.keeps_rule("a round has every team that isn't resting", has_every_team(before, after))
    proved require kept_everyone

    kept_rounds = tx.keeps_rule(
      "a round keeps its month, its visits and its checklist",
      changes_only_due_dates(before, after),
    )
    proved require kept_rounds

    kept_checklist = tx.keeps_rule(
      "a round opens with the factory's checklist",
      opens_with_the_checklist(before, after),
    )
    proved require kept_checklist

    kept_sides =
      tx.keeps_rule("nobody is on two teams in one round", nobody_changes_sides(before, after))
    proved require kept_sides

    kept_out = tx.keeps_rule(
      "nobody puts themselves on a team while a round is open",
      stays_out_of_teams(before, after, tx.user_id),
    )
    proved require kept_out

    kept_sealed = tx.keeps_rule(
      "nobody joins a team whose sheet is in, until the round ends",
      lets_in_no_latecomer(before, after),
    )
    proved require kept_sealed

    kept_moves = tx.keeps_rule(
      "when a round ends, each waiting move is made",
      makes_waiting_moves(before, after),
    )
    proved require kept_moves

    kept_writers = tx.keeps_rule(
      "only the visiting team writes its sheet, while the round is open",
      is_by_the_visitors(before, after, tx.user_id),
    )
    proved require kept_writers

    kept_reports = tx.keeps_rule(
      "a sheet that's handed in stays in, with a mark for every item",
      reports_are_whole(before, after),
    )
    proved require kept_reports

    kept_remarks = tx.keeps_rule(
      "a sheet is handed in with a remark on each 1 or 2",
      low_marks_have_remarks(before, after),
    )
    proved require kept_remarks

    kept_due = tx.keeps_rule(
      "a due date isn't set in the past",
      rounds.all_new_values(before.rounds, round => round.due, due => due >= today),
    )
    proved require kept_due

    kept_waiting = tx.keeps_rule(
      "a round closes only when every sheet is in, or it's overdue",
      waits_for_sheets(before, after, today),
    )
    proved require kept_waiting

    kept_closed =
      tx.keeps_rule("a closed round never changes or reopens", stays_closed(before, after))
    proved require kept_closed

    kept_adjustments = tx.keeps_rule(
      "a round's adjustments are set only as it closes",
      adjusts_at_close(before, after),
    )
    proved require kept_adjustments

    kept_borrowers = tx.keeps_rule(
      "only a team's members say that it's borrowing another's idea",
      is_by_the_borrowers(before, after, tx.user_id),
    )
    proved require kept_borrowers

    // The functions that check these are in fix_rules.stet.
    kept_findings = tx.keeps_rule(
      "a fix only gains findings, and only its own 1 or 2 as a round closes",
      keeps_its_findings(before, after),
    )
    proved require kept_findings

    kept_low_marks = tx.keeps_rule(
      "as a round closes, each 1 or 2 goes to a fix",
      misses_no_low_mark(before, after),
    )
    proved require kept_low_marks

    kept_verdicts = tx.keeps_rule(
      "a sheet is handed in with a verdict on each of the area's unconfirmed fixes",
      judges_every_fix(before, after),
    )
    proved require kept_verdicts

    kept_confirmers = tx.keeps_rule(
      "a fix is confirmed only by another team's Fixed, as that round closes",
      is_confirmed_by_visitors(before, after),
    )
    proved require kept_confirmers

    kept_checks = tx.keeps_rule(
      "as a round closes, each verdict takes effect",
      misses_no_verdict(before, after),
    )
    proved require kept_checks

    kept_counts = tx.keeps_rule(
      "a failed check is counted only for a Not fixed, as that round closes",
      counts_failed_checks(before, after),
    )
    proved require kept_counts

    kept_titles = tx.keeps_rule(
      "an item's last name is saved just when it's removed",
      keeps_last_titles(before, after),
    )
    proved require kept_titles

    kept_planners = tx.keeps_rule(
      "only an area's own members plan its fixes, or say that they're done",
      is_by_the_area(before, after, tx.user_id),
    )
    proved require kept_planners

    kept_dates = tx.keeps_rule(
      "a fix's new due date is from today to 365 days ahead",
      chooses_near_dates(before, after, today),
    )
    proved require kept_dates

    // The rest say how rows agree with one another, and are checked by invariants.stet.
    kept_closed_adjusted = tx.keeps_rule(
      "a closed round has an adjustment for every team",
      closed_rounds_are_adjusted(before, after),
    )
    proved require kept_closed_adjusted

    kept_real_teams = tx.keeps_rule("a round's teams exist", rounds_name_real_teams(before, after))
    proved require kept_real_teams

    kept_drafts = tx.keeps_rule(
      "a draft doesn't outlast its round",
      drafts_are_in_the_open_round(before, after),
    )
    proved require kept_drafts

    kept_visits = tx.keeps_rule(
      "a sheet that's handed in belongs to one of a round's visits",
      reports_fit_their_rounds(before, after),
    )
    proved require kept_visits

    kept_ideas = tx.keeps_rule(
      "only a closed round's idea is borrowed",
      borrowed_ideas_are_published(before, after),
    )
    proved require kept_ideas

    (are_short, is_tidy) = (checklists_are_short(before, after), after.has_no_loose_ends())
    stay_confirmed = confirmed_fixes.all_old_rows(before.confirmed_fixes, _ => false)
    has_owners = owners_are_on_their_teams(before, after)
    tx.guard_rule("a checklist has 1 to 10 items", are_short)
    tx.guard_rule("the open round exists, and no move waits without one", is_tidy)
    tx.guard_rule("an unconfirmed fix's owner is on its team", has_owners)
    tx.guard_rule("a confirmed fix never changes or disappears", stay_confirmed)
    if not tx.skips_proof {
      proved require if before.is_valid() {
        are_short and is_tidy and has_owners and stay_confirmed
      }
    }
  }

  fn invariants(before: State, after: State, edit checks: saved_state.Checks) {
    // This is only checked, since a proof isn't told that a new id sorts after earlier ones.
    is_in_order = after.rounds.size() <= before.rounds.size() or after.ids_follow_months()
    checks.guard_rule("the rounds' ids are in the order of their months", is_in_order)

    // When a release starts, `before` is empty, and so every saved row is checked.
    starts_valid = before.rounds.size() > 0 or after.has_valid_rows()
    checks.guard_rule("the saved rows agree with one another", starts_valid)

    proved require if before.is_valid() and is_in_order and starts_valid and checks.have_passed() {
      after.is_valid()
    }
  }
}

// ## Running it

fn only_own_name(before: State, after: State, user_id: Str) -> Bool {
  after.names.all_changes(before.names, (id, _, _) => id == user_id)
}

fn names_the_inviter(before: State, after: State, is_coordinator: Bool, user_id: Str) -> Bool {
  after.inviters.all_changes(before.inviters, (id, _, inviter_id) => {
    is_coordinator
      and if inviter_id is none { not after.names.has(id) } else { inviter_id == user_id }
  })
}

fn leaves_setup_alone(before: State, after: State) -> Bool {
  after.teams.all_changes(before.teams, (_, _, _) => false)
    and after.placements.all_changes(before.placements, (_, _, _) => false)
    and after.moves.all_changes(before.moves, (_, _, _) => false)
    and after.rounds.all_changes(before.rounds, (_, _, _) => false)
    and after.checklist == before.checklist
    and after.open_round_id == before.open_round_id
}

// Older data may have two names that differ only in width. Each can stay, or change its case.
fn takes_no_name_twice(before: State, after: State) -> Bool {
  after.teams.all_changes(before.teams, (id, old_team, new_team) => {
    team = new_team else return true
    key = letters.key_ignoring_width(team.name)
    is_same_but_for_case =
      old_team.map(it => unicode.name_key(it.name)) == unicode.name_key(team.name)
    is_same_but_for_case or after.teams.all().keys().all(other_id => {
      other = after.teams.get(other_id) else return true
      other_id == id or letters.key_ignoring_width(other.name) != key
    })
  })
}

// ## Visits

fn opens_in_turn(before: State, after: State) -> Bool {
  after.rounds.all_changes(before.rounds, (id, old_round, new_round) => {
    (none, some(round)) = (old_round, new_round) else return true
    before.open_round_id is none
      and after.open_round_id == id
      and before.is_after_every_round(round.month)
  })
}

fn has_every_team(before: State, after: State) -> Bool {
  after.rounds.all_changes(before.rounds, (_, old_round, new_round) => {
    (none, some(round)) = (old_round, new_round) else return true
    (taking_part, active) = (round.rota.teams, before.active_team_ids())
    active.all(team => taking_part.has(team)) and taking_part.all(team => active.has(team))
  })
}

fn opens_with_the_checklist(before: State, after: State) -> Bool {
  after.rounds.all_changes(before.rounds, (_, old_round, new_round) => {
    (none, some(round)) = (old_round, new_round) else return true
    round.checklist == before.checklist
  })
}

fn changes_only_due_dates(before: State, after: State) -> Bool {
  after.rounds.all_changes(before.rounds, (_, old_round, new_round) => {
    (some(earlier), some(later)) = (old_round, new_round) else return true
    later == Round { ..earlier, due: later.due }
  })
}

// A placement outlasts leaving the team, so this covers any detour by way of no team.
fn nobody_changes_sides(before: State, after: State) -> Bool {
  after.placements.all_changes(before.placements, (id, old_team, new_team) => {
    // Someone whose invitation is withdrawn has never signed in, and their account goes too.
    is_withdrawn = new_team is none and not after.names.has(id)
    old_team is none or after.open_round_id is none or is_withdrawn
  })
}

fn stays_out_of_teams(before: State, after: State, user_id: Str) -> Bool {
  after.open_round_id is none or team_joined(before, after, user_id) is none
}

fn lets_in_no_latecomer(before: State, after: State) -> Bool {
  after.placements.all_changes(before.placements, (id, _, _) => is_in_time(before, after, id))
    and after.moves.all_changes(before.moves, (id, _, _) => is_in_time(before, after, id))
}

fn is_in_time(before: State, after: State, user_id: Str) -> Bool {
  round_id = after.open_round_id else return true
  team_id = team_joined(before, after, user_id) else return true
  not after.reports.has((round_id, team_id))
}

// Going back to the team that one left counts too.
fn team_joined(before: State, after: State, user_id: Str) -> Text? {
  if before.team_of(user_id) == after.team_of(user_id) { none } else { after.team_of(user_id) }
}

fn makes_waiting_moves(before: State, after: State) -> Bool {
  if before.open_round_id is none or after.open_round_id is not none { return true }
  before.moves.all().to_list().all(((id, move)) => after.placements.get(id) == move.team_id)
}

// ## Scores

// A round's drafts are also cleared away when it ends, and its reports if it's canceled.
fn is_by_the_visitors(before: State, after: State, user_id: Str) -> Bool {
  drafts_allowed = after.drafts.all_changes(before.drafts, (key, _, new_draft) => {
    before.may_write(user_id, key) or (new_draft is none and after.open_round_id != key.0)
  })

  drafts_allowed and after.reports.all_changes(before.reports, (key, _, new_report) => {
    before.may_write(user_id, key) or (new_report is none and not after.rounds.has(key.0))
  })
}

fn State.may_write(self, user_id: Str, key: VisitKey) -> Bool {
  (round_id, team_id) = key
  @open_round_id == round_id
    and @team_of(user_id) == team_id
    and @rounds.get(round_id) is some(round)
    and round.rota.host_of(team_id) is not none
}

fn reports_are_whole(before: State, after: State) -> Bool {
  after.reports.all_changes(before.reports, (key, _, new_report) => {
    stored = new_report else return not after.rounds.has(key.0)
    report = stored.read(private_rows.read_as(key.1)) else return false
    after.rounds.get(key.0)?.checklist.size == report.ratings.size
  })
}

// This isn't true of every saved sheet, since older ones needed no remarks.
fn low_marks_have_remarks(before: State, after: State) -> Bool {
  after.reports.all_changes(before.reports, (key, _, new_report) => {
    stored = new_report else return true
    report = stored.read(private_rows.read_as(key.1)) else return false
    report.ratings.all(it => it.mark > 2 or not it.remark.is_blank())
  })
}

fn waits_for_sheets(before: State, after: State, today: Date) -> Bool {
  id = before.open_round_id else return true
  round = after.rounds.get(id) else return true  // It was canceled.
  after.open_round_id == id or before.may_close(id, round, today)
}

fn stays_closed(before: State, after: State) -> Bool {
  is_reopened = after.open_round_id is some(open_id)
    and before.open_round_id != open_id
    and before.rounds.has(open_id)
  not is_reopened and after.rounds.all_changes(before.rounds, (id, old_round, _) => {
    old_round is none or before.open_round_id == id
  })
}

fn adjusts_at_close(before: State, after: State) -> Bool {
  after.allowances.all_changes(before.allowances, (key, _, _) => {
    before.open_round_id == key.0 and after.open_round_id != key.0
  })
}

// ## Ideas

fn is_by_the_borrowers(before: State, after: State, user_id: Str) -> Bool {
  after.borrowings.all_changes(before.borrowings, (key, _, _) => {
    (_, host_id, team_id) = key
    before.team_of(user_id) == team_id and team_id != host_id
  })
}
