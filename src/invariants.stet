// How the saved rows agree with one another. `is_valid` says it for proofs to rest on. The other
// functions check it, for the rules in rules.stet.
part of state

pub spec fn State.is_valid(self) -> Bool {
  is_short(@checklist)
    and @has_no_loose_ends()
    and @has_valid_rounds()
    and @has_rounds_in_order()
    and @has_valid_sheets()
    and @has_valid_borrowings()
    and @has_valid_fixes()
}

spec fn State.has_valid_rounds(self) -> Bool {
  every id: Text {
    if @rounds.row(id) is some(round) { @is_valid_round(id, round) }
  }
}

spec fn State.has_rounds_in_order(self) -> Bool {
  every id: Text {
    every later_id: Text {
      if id < later_id and @rounds.row(id) is some(round) and @rounds.row(later_id) is some(later) {
        round.month < later.month
      }
    }
  }
}

spec fn State.has_valid_sheets(self) -> Bool {
  every key: VisitKey {
    (if @drafts.has(key) { @open_round_id == key.0 })
      and (if @reports.row(key) is some(stored) { @fits_its_round(key, stored) })
  }
}

spec fn State.has_valid_borrowings(self) -> Bool {
  every key: BorrowingKey {
    if @borrowings.has(key) { @has_published_idea(key.0, key.1) }
  }
}

spec fn State.has_valid_fixes(self) -> Bool {
  (every key: FixKey { @has_owner_on_team(key, @fixes.row(key)) }) and every key: ConfirmedKey {
    if @confirmed_fixes.has(key) { @is_closed(key.0) }
  }
}

pub proof fn new_state_is_valid() { claim State {}.is_valid() }

// The other checks here only look at what a change has touched. This one walks every row.
fn State.has_valid_rows(self) -> Bool {
  claim if result { @is_valid() }

  is_short(@checklist)
    and @has_no_loose_ends()
    and @rounds.all().to_map().all((id, round) => @is_valid_round(id, round))
    and @ids_follow_months()
    and @drafts.all().keys().all(key => @open_round_id == key.0)
    and @reports.all().to_map().all((key, stored) => @fits_its_round(key, stored))
    and @borrowings.all().keys().all(key => @has_published_idea(key.0, key.1))
    and @fixes.all().to_map().all((key, fix) => @has_owner_on_team(key, fix))
    and @confirmed_fixes.all().keys().all(key => @rounds.has(key.0) and @open_round_id != key.0)
}

// ## Rounds

fn State.is_valid_round(self, id: Str, round: Round) -> Bool {
  is_short(round.checklist) and round.rota.teams.all(team => {
    @teams.has(team) and (@open_round_id == id or @allowances.has((id, team)))
  })
}

fn is_short(checklist: [Criterion]) -> Bool { 1 <= checklist.size <= 10 }

fn checklists_are_short(before: State, after: State) -> Bool {
  is_short(after.checklist)
    and after.rounds.all_new_values(before.rounds, round => round.checklist, it => is_short(it))
}

fn State.has_no_loose_ends(self) -> Bool {
  if @open_round_id is some(id) { @rounds.has(id) } else { @moves.size() == 0 }
}

fn rounds_name_real_teams(before: State, after: State) -> Bool {
  after.rounds.all_new_values(
    before.rounds,
    round => round.rota,
    rota => rota.teams.all(team => after.teams.has(team)),
  )
}

fn State.ids_follow_months(self) -> Bool {
  claim if result { @has_rounds_in_order() }

  rounds = @rounds.all().to_map()
  rounds.all(
    (id, round) => rounds.all((later_id, later) => later_id <= id or round.month < later.month)
  )
}

fn closed_rounds_are_adjusted(before: State, after: State) -> Bool {
  (before.open_round_id is not some(last_id) or after.is_adjusted_if_closed(last_id))
    and after.rounds.all_changes(before.rounds, (id, _, _) => after.is_adjusted_if_closed(id))
}

fn State.is_adjusted_if_closed(self, round_id: Str) -> Bool {
  round = @rounds.get(round_id) else return true
  @open_round_id == round_id or round.rota.teams.all(team => @allowances.has((round_id, team)))
}

// ## Sheets

fn drafts_are_in_the_open_round(before: State, after: State) -> Bool {
  are_left_behind = before.open_round_id is some(id)
    and after.open_round_id != id
    and after.drafts.count_under(id) > 0

  not are_left_behind and after.drafts.all_changes(before.drafts, (key, _, draft) => {
    draft is none or after.open_round_id == key.0
  })
}

fn reports_fit_their_rounds(before: State, after: State) -> Bool {
  none_left_behind = after.rounds.all_changes(before.rounds, (id, _, round) => {
    round is not none or after.reports.count_under(id) == 0
  })

  none_left_behind and after.reports.all_changes(before.reports, (key, _, report) => {
    report is not some(stored) or after.fits_its_round(key, stored)
  })
}

fn State.fits_its_round(self, key: VisitKey, stored: Private<Report>) -> Bool {
  (round_id, visitor_id) = key
  @rounds.get(round_id) is some(round)
    and round.rota.teams.has(visitor_id)
    and stored.read(private_rows.read_as(visitor_id)) is some(report)
    and report.ratings.size == round.checklist.size
}

// ## Fixes

fn owners_are_on_their_teams(before: State, after: State) -> Bool {
  after.fixes.all_changes(before.fixes, (key, _, fix) => after.has_owner_on_team(key, fix))
    and after.placements.all_changes(
      before.placements,
      (id, _, _) => left_no_fix(before, after, id),
    )
    and after.moves.all_changes(before.moves, (id, _, _) => left_no_fix(before, after, id))
}

fn left_no_fix(before: State, after: State, user_id: Str) -> Bool {
  team_id = before.team_of(user_id) else return true
  after.fixes.keys_in(:under(team_id))
    .all(key => after.has_owner_on_team(key, after.fixes.get(key)))
}

// It's also true if there's no owner.
fn State.has_owner_on_team(self, key: FixKey, fix: Fix?) -> Bool {
  fix?.plan?.owner_id is not some(owner_id) or @team_of(owner_id) == key.0
}

// ## Ideas

fn borrowed_ideas_are_published(before: State, after: State) -> Bool {
  after.borrowings.all_changes(before.borrowings, (key, _, stage) => {
    stage is none or after.has_published_idea(key.0, key.1)
  })
}

fn State.has_published_idea(self, round_id: Str, host_id: Str) -> Bool {
  @open_round_id != round_id
    and @rounds.get(round_id)?.rota.visitor_of(host_id) is some(visitor_id)
    and @reports.has((round_id, visitor_id))
}
