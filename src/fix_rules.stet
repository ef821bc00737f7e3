// The functions that check the rules about fixes in rules.stet. They share no code with
// settling.stet, or a mistake there would change the rule too.
part of state

// The round that this change closes, and its id.
fn round_closed(before: State, after: State) -> (Text, Round)? {
  id = try before.open_round_id
  if after.open_round_id == id { return none }
  (id, try after.rounds.get(id))
}

// The team that visited an area, and the sheet that it handed in.
fn State.sheet_about(self, round_id: Str, round: Round, area_id: Str) -> (Text, Report)? {
  visitor_id = try round.rota.visitor_of(area_id)
  stored = try @reports.get((round_id, visitor_id))
  (visitor_id, try stored.read(private_rows.read_as(visitor_id)))
}

fn State.finding_given(self, closed: (Text, Round)?, key: FixKey) -> Finding? {
  (round_id, round) = try closed
  (visitor_id, report) = try @sheet_about(round_id, round, key.0)
  position = try round.checklist.find_where(item => item.id == key.1)
  Rating { mark, remark } = try report.ratings.get(position)
  if mark > 2 { return none }
  Finding { round_id, month: round.month, visitor_id, mark, remark }
}

fn State.verdict_given(self, closed: (Text, Round)?, key: FixKey) -> Verdict? {
  (round_id, round) = try closed
  (_, report) = try @sheet_about(round_id, round, key.0)
  report.verdicts.get(key.1)
}

// What's left of a fix for this change to work on, once any verdict has taken effect.
fn State.judged(self, closed: (Text, Round)?, key: FixKey) -> Fix? {
  var fix = try @fixes.get(key)
  verdict = @verdict_given(closed, key) else return fix
  if verdict is :fixed { return none }
  fix.failed_checks += 1
  if edit fix.plan is some(plan) { plan.is_done = false }
  fix
}

// ## Findings

fn findings_of(fix: Fix?) -> List<Finding> { fix?.findings else [] }

fn keeps_its_findings(before: State, after: State) -> Bool {
  closed = round_closed(before, after)
  after.fixes.all_changes(before.fixes, (key, _, new_fix) => {
    var expected = findings_of(before.judged(closed, key))
    if before.finding_given(closed, key) is some(finding) { expected.push(finding) }
    findings_of(new_fix) == expected
  })
}

fn misses_no_low_mark(before: State, after: State) -> Bool {
  closed = round_closed(before, after)
  (_, round) = closed else return true
  round.rota.teams.all(area_id => round.checklist.all(item => {
    finding = before.finding_given(closed, (area_id, item.id)) else return true
    after.fixes.get((area_id, item.id))?.findings.last() == finding
  }))
}

// ## Verdicts

fn judges_every_fix(before: State, after: State) -> Bool {
  after.reports.all_changes(before.reports, (key, _, new_report) => {
    stored = new_report else return true
    report = stored.read(private_rows.read_as(key.1)) else return false
    area_id = after.rounds.get(key.0)?.rota.host_of(key.1) else return false
    after.fixes.keys_in(:under(area_id)).all(fix_key => report.verdicts.has(fix_key.1))
      and report.verdicts.all((item_id, _) => after.fixes.has((area_id, item_id)))
  })
}

fn is_confirmed_by_visitors(before: State, after: State) -> Bool {
  closed = round_closed(before, after)
  after.confirmed_fixes.all_changes(before.confirmed_fixes, (key, _, new_row) => {
    (some(confirmed), some((round_id, round))) = (new_row, closed) else return new_row is none
    (confirmed_in, area_id, item_id) = key
    confirmed_in == round_id
      and confirmed.month == round.month
      and confirmed.visitor_id == round.rota.visitor_of(area_id)
      and confirmed.visitor_id != area_id
      and before.verdict_given(closed, (area_id, item_id)) is some(:fixed)
      and confirmed.fix == before.fixes.get((area_id, item_id))
  })
}

fn misses_no_verdict(before: State, after: State) -> Bool {
  closed = round_closed(before, after)
  (round_id, _) = closed else return true
  before.fixes.all().keys().all(key => {
    verdict = before.verdict_given(closed, key) else return true
    new_fix = after.fixes.get(key)
    match verdict {
      :fixed => after.confirmed_fixes.has((round_id, key.0, key.1))
        and new_fix?.findings.first() == before.finding_given(closed, key)
      :not_fixed => new_fix?.failed_checks == before.judged(closed, key)?.failed_checks
    }
  })
}

fn counts_failed_checks(before: State, after: State) -> Bool {
  closed = round_closed(before, after)
  after.fixes.all_changes(before.fixes, (key, _, new_fix) => {
    (new_fix?.failed_checks else 0) == (before.judged(closed, key)?.failed_checks else 0)
  })
}

// ## Names

fn keeps_last_titles(before: State, after: State) -> Bool {
  removed = before.checklist.filter(item => after.checklist.all(it => it.id != item.id))
  removed.all(item => after.removed_items.get(item.id) == item.title)
    and after.removed_items.all_changes(before.removed_items, (id, _, _) => {
      removed.any(item => item.id == id)
    })
}

// ## Plans

fn is_by_the_area(before: State, after: State, user_id: Str) -> Bool {
  closed = round_closed(before, after)
  after.fixes.all_changes(before.fixes, (key, _, new_fix) => {
    old_fix = before.judged(closed, key)
    new_fix?.plan == old_fix?.plan
      or before.team_of(user_id) == key.0
      or (old_fix?.plan is some(plan)
        and not after.has_owner_on_team(key, old_fix)
        and new_fix?.plan == FixPlan { ..plan, owner_id: none })
  })
}

fn chooses_near_dates(before: State, after: State, today: Date) -> Bool {
  after.fixes.all_changes(before.fixes, (_, old_fix, new_fix) => {
    due = new_fix?.plan?.due else return true
    old_fix?.plan?.due == due or 0 <= time.days_between(today, due) <= 365
  })
}
