// These tests break each rule in rules.stet on purpose. The mutations never do, so nothing else
// would notice if a rule were weakened or removed.

fn team_called(name: TeamName) -> Team { Team { name, area: "Hall 1" } }

const all_three: List<Text> = ["press", "weld", "paint"]

fn round_for(month: time.Month, teams: List<Text> = all_three) -> Round {
  Round {
    month: YearMonth { year: 2027, month },
    due: Date { year: 2027, month, day: 20 },
    rota: Rota { teams },
    checklist: criteria.five_s,
  }
}

fn open(edit db: State, id: Str, round: Round) {
  db.rounds.insert(id, round)
  db.open_round_id = id
}

// Aki is on Press and Ben is on Weld. February's round has closed, and Weld missed its visit.
fn factory() -> State {
  var db = State {}
  for id in all_three { db.teams.insert(id, team_called(id)) }
  db.names.insert("aki", "Aki")
  db.placements.insert("aki", "press")
  db.placements.insert("ben", "weld")
  db.rounds.insert("feb", round_for(2))
  for id in ["press", "paint"] { hand_in(edit db, "feb", id, idea: "Floor tape") }
  adjust(edit db, "feb")
  db
}

// In March's round, Press visits Weld.
fn in_march() -> State {
  var db = factory()
  open(edit db, "mar", round_for(3))
  db
}

// Aki has been taken off Press, and will be on this team afterwards.
fn after_aki_left(next_team_id: Text?) -> State {
  var db = in_march()
  db.moves.put("aki", Move { team_id: next_team_id })
  db
}

fn adjust(edit db: State, round_id: Str) {
  for id in all_three {
    db.allowances.put((round_id, id), Allowance { strictness: 0, comparisons: 0 })
  }
}

fn close(edit db: State) {
  adjust(edit db, "mar")
  db.open_round_id = none
}

fn cancel(edit db: State) {
  db.rounds.remove("mar")
  db.open_round_id = none
}

// The first moment after March's due date, in Japan.
fn overdue() -> Moment { round_for(3).due.start_of_day() + 15h }

// Returns the first rule that `user_id` breaks by this edit, or "". Only "boss" is a coordinator.
fn broken_rule(
  before: State,
  user_id: Str,
  make_edit: fn(edit State),
  now: Moment = Moment.epoch(),
) -> Text {
  role = if user_id == "boss" { Role.coordinator } else { Role.member }
  var after = copy before, tx = saved_state.fake_tx(user_id, now, role.rank())
  make_edit(edit after)
  saved_state.run_rules(before, after, edit tx)
  tx.broken_rule.map(rule => "{rule.text()}") else ""
}

fn allows(
  before: State,
  user_id: Str,
  make_edit: fn(edit State),
  now: Moment = Moment.epoch(),
) -> Bool {
  broken_rule(before, user_id, make_edit, now: now) == ""
}

test "only a coordinator can set someone else's name" {
  expect allows(factory(), each("aki", "boss"), db => db.names.put("aki", "Akiko"))
  expect not allows(factory(), "ben", db => db.names.put("aki", "Akiko"))
}

test "an invitation is put down to the coordinator who sends it, until it's withdrawn" {
  (user_id, inviter_id) = (each("ben", "boss"), each("ben", "boss"))
  expect allows(factory(), user_id, db => db.inviters.put("aki", inviter_id))
    == (user_id == "boss" and inviter_id == "boss")
  var invited = factory()
  invited.inviters.put("aki", "boss")
  expect not allows(invited, user_id, db => db.inviters.remove("aki"))
  expect allows(invited, "boss", db => {
    db.inviters.remove("aki")
    db.names.remove("aki")
  })
}

test "only a coordinator changes a team, and none is removed" {
  id = each("press", "new")
  expect allows(factory(), "boss", db => db.teams.put(id, team_called("Stamping")))
  expect not allows(factory(), "aki", db => db.teams.put(id, team_called("Stamping")))
  expect not allows(factory(), "boss", db => db.teams.remove("press"))
}

test "a team isn't given another's name, in any case or width" {
  (id, name) = (each("press", "weld", "new"), each("ｐｒｅｓｓ", "ＰＲＥＳＳ", "Ｐress"))
  expect allows(factory(), "boss", db => db.teams.put(id, team_called(name))) == (id == "press")
}

test "only a coordinator says who is on a team" {
  expect allows(factory(), "boss", db => db.placements.put("new", "press"))
  expect not allows(factory(), "new", db => db.placements.put("new", "press"))
  expect not allows(factory(), "aki", db => db.placements.remove("aki"))
  expect not allows(factory(), "aki", db => db.moves.put("aki", Move { team_id: "weld" }))
}

fn set_checklist(edit db: State, items: List<Criterion>) {
  for item in criteria.five_s.filter(it => items.all(kept => kept.id != it.id)) {
    db.removed_items.put(item.id, item.title)
  }

  db.checklist = items
}

test "only a coordinator changes the checklist" {
  shorter = criteria.five_s.filter(criterion => criterion.id != 1)
  expect allows(factory(), "boss", db => set_checklist(edit db, shorter))
  expect not allows(factory(), "aki", db => set_checklist(edit db, shorter))
}

test "only a coordinator opens, changes or closes a round" {
  expect allows(factory(), "boss", db => open(edit db, "mar", round_for(3)))
  expect not allows(factory(), "aki", db => open(edit db, "mar", round_for(3)))
  expect not allows(in_march(), "aki", close, now: overdue())
}

test "rounds open one at a time, each for a later month" {
  rule = "rounds open one at a time, each for a later month"
  expect broken_rule(in_march(), "boss", db => open(edit db, "apr", round_for(4))) == rule
  expect broken_rule(factory(), "boss", db => open(edit db, "again", round_for(each(1, 2)))) == rule
  expect broken_rule(factory(), "boss", db => db.rounds.insert("mar", round_for(3))) == rule
}

test "a round has every team that isn't resting" {
  expect not allows(factory(), "boss", db => open(edit db, "mar", round_for(3, ["press", "weld"])))
  one_too_many = round_for(3, ["press", "weld", "paint", "x"])
  expect broken_rule(factory(), "boss", db => open(edit db, "mar", one_too_many))
    == "a round has every team that isn't resting"
  expect not allows(factory(), "boss", db => open(edit db, "mar", round_for(3, [
    "press", "weld", "x",
  ])))
}

test "a round opens with the factory's checklist" {
  reordered = Round { ..round_for(3), checklist: criteria.five_s.reversed() }
  expect not allows(factory(), "boss", db => open(edit db, "mar", reordered))
}

test "a round keeps its month, its visits and its checklist" {
  march = round_for(3)
  expect allows(in_march(), "boss", db => db.rounds.put("mar", Round {
    ..march,
    due: round_for(4).due,
  }))

  altered = each(
    round_for(4),
    round_for(3, all_three.reversed()),
    Round { ..march, checklist: [] },
    Round { ..march, chosen_visitors: ["press"] },
  )
  expect not allows(in_march(), "boss", db => db.rounds.put("mar", altered))
}

fn hand_in(
  edit db: State,
  round_id: Str,
  team_id: Str,
  mark_count: Int = 5,
  idea: Idea = "Shadow boards",
) {
  ratings = List.filled(mark_count, Rating { mark: 3, remark: "" })
  report = Report { ratings, idea, author_id: "aki" }
  db.reports.put((round_id, team_id), Private(team_id, report))
}

fn save_draft(edit db: State, round_id: Str, team_id: Str) {
  db.drafts.put((round_id, team_id), Private(team_id, ReportDraft {}))
}

test "only the visiting team writes its sheet, while the round is open" {
  (user_id, round_id) = (each("aki", "ben", "boss"), each("feb", "mar"))
  is_theirs = user_id == "aki" and round_id == "mar"
  expect allows(in_march(), user_id, db => hand_in(edit db, round_id, "press")) == is_theirs
  expect allows(in_march(), user_id, db => save_draft(edit db, round_id, "press")) == is_theirs
}

// Earlier releases saved just these rows for someone who was still on their old team.
test "someone with a move waiting is on no team" {
  expect in_march().team_of("aki") == "press"
  expect after_aki_left(each(none, some("press"), some("weld"))).team_of("aki") is none
}

test "someone who has left a team, or is waiting for one, doesn't act for it" {
  waiting = after_aki_left(each(none, some("press"), some("paint")))
  team_id = each("press", "paint")
  expect not allows(waiting, "aki", db => hand_in(edit db, "mar", team_id))
  expect not allows(waiting, "aki", db => save_draft(edit db, "mar", team_id))
  expect not allows(waiting, "aki", db => db.borrowings.put(("feb", "weld", team_id), :trying))
}

test "a sheet that's handed in stays in, with a mark for every item" {
  expect broken_rule(in_march(), "aki", db => hand_in(edit db, "mar", "press", each(0, 4, 6)))
    == "a sheet that's handed in stays in, with a mark for every item"
  var handed_in = in_march()
  hand_in(edit handed_in, "mar", "press")
  expect not allows(handed_in, each("aki", "boss"), db => db.reports.remove(("mar", "press")))
}

test "a sheet is handed in with a remark on each 1 or 2" {
  (mark, remark) = (each(1, 2, 3), each("", " ", "Oil"))
  report = Report {
    ratings: List.filled(5, Rating { mark, remark }),
    idea: "Tape",
    author_id: "aki",
  }

  expect allows(in_march(), "aki", db => db.reports.put(("mar", "press"), Private("press", report)))
    == (mark == 3 or remark == "Oil")
}

test "a closed round never changes or reopens" {
  expect not allows(factory(), "boss", db => { db.open_round_id = "feb" })
  expect broken_rule(factory(), "boss", db => db.rounds.remove("feb"))
    == "a closed round never changes or reopens"
  expect not allows(factory(), "boss", db => db.rounds.put("feb", Round {
    ..round_for(2),
    due: round_for(3).due,
  }))
}

test "a due date isn't set in the past" {
  expect allows(factory(), "boss", db => open(edit db, "mar", round_for(3)), now: overdue() - 1s)
  expect not allows(factory(), "boss", db => open(edit db, "mar", round_for(3)), now: overdue())
}

test "a round closes only when every sheet is in, or it's overdue" {
  var db = in_march()
  for team_id in ["press", "weld"] { hand_in(edit db, "mar", team_id) }
  expect not allows(db, "boss", close, now: overdue() - 1s)
  expect allows(db, "boss", close, now: overdue())
  hand_in(edit db, "mar", "paint")
  expect allows(db, "boss", close)
}

test "nobody is on two teams in one round" {
  expect allows(factory(), "boss", db => db.placements.put("aki", "weld"))
  expect allows(in_march(), "boss", db => db.placements.put("new", "weld"))
  expect not allows(in_march(), "boss", db => db.placements.put("aki", "weld"))
  expect not allows(in_march(), "boss", db => db.placements.remove("aki"))
  expect broken_rule(after_aki_left(each(none, some("weld"))), "boss", db => {
    db.moves.remove("aki")
    db.placements.put("aki", "weld")
  }) == "nobody is on two teams in one round"
}

test "nobody puts themselves on a team while a round is open" {
  expect allows(factory(), "boss", db => db.placements.put("boss", "press"))
  expect not allows(in_march(), "boss", db => db.placements.put("boss", "press"))
}

test "a coordinator can leave their team while a round is open, but not go back" {
  var db = in_march()
  db.placements.put("boss", "press")
  expect allows(db, "boss", it => it.moves.put("boss", Move { team_id: none }))
  db.moves.put("boss", Move { team_id: none })
  expect broken_rule(db, "boss", it => it.moves.remove("boss"))
    == "nobody puts themselves on a team while a round is open"
}

test "someone is only put back on their team while its sheet is still to come" {
  var db = after_aki_left(none)
  expect allows(db, "boss", it => it.moves.remove("aki"))
  expect not allows(db, "aki", it => it.moves.remove("aki"))
  hand_in(edit db, "mar", "press")
  expect broken_rule(db, "boss", it => it.moves.remove("aki"))
    == "nobody joins a team whose sheet is in, until the round ends"
}

test "nobody joins a team whose sheet is in, until the round ends" {
  (team_id, is_closing) = (each("press", "weld"), each(false, true))
  var handed_in = in_march()
  hand_in(edit handed_in, "mar", "press")
  is_allowed = allows(handed_in, "boss", db => {
    db.placements.put("new", team_id)
    if is_closing { close(edit db) }
  }, now: overdue())

  expect is_allowed == (team_id == "weld" or is_closing)
}

test "when a round ends, each waiting move is made" {
  (wanted, given) = (each(some("weld"), none), each(some("press"), some("weld"), none))
  is_canceled = each(false, true)
  var waiting = in_march()
  waiting.moves.put("aki", Move { team_id: wanted })
  is_allowed = allows(waiting, "boss", db => {
    if is_canceled { cancel(edit db) } else { close(edit db) }
    db.moves.remove("aki")
    if given is some(id) { db.placements.put("aki", id) } else { db.placements.remove("aki") }
  }, now: overdue())

  expect is_allowed == (given == wanted)
}

test "a round's adjustments are set only as it closes" {
  (round_id, is_closing) = (each("feb", "mar"), each(false, true))
  is_allowed = allows(in_march(), "boss", db => {
    db.allowances.put((round_id, "press"), Allowance { strictness: 50, comparisons: 1 })
    if is_closing { close(edit db) }
  }, now: overdue())

  expect is_allowed == (round_id == "mar" and is_closing)
}

test "only a team's members say that it's borrowing another's idea" {
  (user_id, host_id) = (each("aki", "ben", "boss"), each("press", "weld"))
  is_allowed =
    allows(factory(), user_id, db => db.borrowings.put(("feb", host_id, "press"), :trying))
  expect is_allowed == (user_id == "aki" and host_id == "weld")
}

// ## Fixes

const oil = Finding {
  round_id: "mar",
  month: YearMonth { year: 2027, month: 3 },
  visitor_id: "press",
  mark: 2,
  remark: "Oil",
}

const last_months_oil = Finding {
  ..oil,
  round_id: "feb",
  month: YearMonth { year: 2027, month: 2 },
}

const welds_shine: FixKey = ("weld", 3)

// Press has handed in this mark for Weld's Shine.
fn with_shine_marked(take db: State, mark: Mark) -> State {
  var ratings = List.filled(5, Rating { mark: 3, remark: "" })
  ratings[2] = Rating { mark, remark: "Oil" }
  report = Report { ratings, idea: "Tape", author_id: "aki" }
  db.reports.put(("mar", "press"), Private("press", report))
  db
}

// Weld has a fix for Shine, and March's round is open.
fn with_a_fix() -> State {
  var db = in_march()
  db.fixes.put(welds_shine, Fix { findings: [last_months_oil] })
  db
}

fn broken_by_close(before: State, settle: fn(edit State)) -> Text {
  broken_rule(before, "boss", db => {
    close(edit db)
    settle(edit db)
  }, now: overdue())
}

test "as a round closes, each 1 or 2 goes to a fix" {
  db = with_shine_marked(each(in_march(), with_a_fix()), 2)
  expect broken_by_close(db, _ => {}) == "as a round closes, each 1 or 2 goes to a fix"
  findings = findings_of(db.fixes.get(welds_shine)) + [oil]
  expect broken_by_close(db, it => it.fixes.put(welds_shine, Fix { findings })) == ""
}

test "a fix only gains findings, and only its own 1 or 2 as a round closes" {
  rule = "a fix only gains findings, and only its own 1 or 2 as a round closes"
  (db, grown) = (with_shine_marked(with_a_fix(), 2), Fix { findings: [last_months_oil, oil] })
  expect broken_rule(db, "boss", it => it.fixes.put(welds_shine, grown)) == rule
  expect broken_rule(db, each("ben", "boss"), it => it.fixes.remove(welds_shine)) == rule
  for wrong in [Fix { findings: [oil] }, Fix { findings: [last_months_oil, oil, oil] }] {
    expect broken_by_close(db, it => it.fixes.put(welds_shine, wrong)) == rule
  }

  expect broken_by_close(db, it => {
    it.fixes.put(welds_shine, grown)
    it.fixes.put(each(("weld", 1), ("paint", 3)), Fix { findings: [oil] })
  }) == rule

  fair = Fix { findings: [last_months_oil, Finding { ..oil, mark: 3 }] }
  expect broken_by_close(with_shine_marked(with_a_fix(), 3), it => it.fixes.put(welds_shine, fair))
    == rule
}

test "a sheet is handed in with a verdict on each of the area's unconfirmed fixes" {
  choices: List<List<Int>> = [[], [3], [1], [1, 3]]
  for item_ids in choices {
    report = Report {
      ratings: List.filled(5, Rating { mark: 3, remark: "" }),
      idea: "Tape",
      author_id: "aki",
      verdicts: Map.of(item_ids, id => (id, Verdict.fixed)),
    }

    expect allows(
      with_a_fix(),
      "aki",
      db => db.reports.put(("mar", "press"), Private("press", report)),
    ) == (item_ids == [3])
  }
}

// Press has handed in this verdict on Weld's Shine.
fn with_verdict(verdict: Verdict) -> State {
  var db = with_a_fix()
  ratings = List.filled(5, Rating { mark: 3, remark: "" })
  report = Report {
    ratings,
    idea: "Tape",
    author_id: "aki",
    verdicts: Map.of([3], id => (id, verdict)),
  }

  db.reports.put(("mar", "press"), Private("press", report))
  db
}

const confirmed_by_press = ConfirmedFix {
  fix: Fix { findings: [last_months_oil] },
  month: oil.month,
  visitor_id: "press",
  owner_name: none,
}

fn confirm(edit db: State, confirmed: ConfirmedFix = confirmed_by_press) {
  db.fixes.remove(welds_shine)
  db.confirmed_fixes.put(("mar", "weld", 3), confirmed)
}

fn count_a_failure(edit db: State) {
  _ = db.fixes.update(welds_shine, fix => { fix.failed_checks += 1 })
}

test "a fix is confirmed only by another team's Fixed, as that round closes" {
  rule = "a fix is confirmed only by another team's Fixed, as that round closes"
  expect broken_by_close(with_verdict(:fixed), db => confirm(edit db)) == ""
  expect broken_by_close(each(with_a_fix(), with_verdict(:not_fixed)), db => confirm(edit db)) != ""
  expect broken_rule(with_verdict(:fixed), each("aki", "boss"), db => {
    db.confirmed_fixes.put(("mar", "weld", 3), confirmed_by_press)
  }) == rule

  for altered in [
    ConfirmedFix { ..confirmed_by_press, visitor_id: "weld" },
    ConfirmedFix { ..confirmed_by_press, month: last_months_oil.month },
    ConfirmedFix { ..confirmed_by_press, fix: Fix { findings: [oil] } },
  ] {
    expect broken_by_close(with_verdict(:fixed), db => confirm(edit db, confirmed: altered)) == rule
  }
}

test "as a round closes, each verdict takes effect" {
  rule = "as a round closes, each verdict takes effect"
  expect broken_by_close(with_verdict(each(Verdict.fixed, :not_fixed)), _ => {}) == rule
  expect broken_by_close(with_verdict(:fixed), db => db.fixes.remove(welds_shine)) == rule
  expect broken_by_close(with_verdict(:fixed), db => {
    db.confirmed_fixes.put(("mar", "weld", 3), confirmed_by_press)
  }) == rule
}

test "a failed check is counted only for a Not fixed, as that round closes" {
  rule = "a failed check is counted only for a Not fixed, as that round closes"
  expect broken_by_close(with_verdict(:not_fixed), count_a_failure) == ""
  expect broken_by_close(with_a_fix(), count_a_failure) == rule
  expect broken_rule(with_verdict(:not_fixed), each("aki", "ben"), count_a_failure) == rule
}

test "a confirmed fix never changes or disappears" {
  var db = with_verdict(:fixed)
  close(edit db)
  confirm(edit db)
  expect broken_rule(db, each("ben", "boss"), it => it.confirmed_fixes.remove(("mar", "weld", 3)))
    == "a confirmed fix never changes or disappears"
  renamed = ConfirmedFix { ..confirmed_by_press, owner_name: "Ben" }
  expect not allows(db, "boss", it => confirm(edit it, confirmed: renamed))
}

test "an item's last name is saved just when it's removed" {
  (rule, without_sort) =
    ("an item's last name is saved just when it's removed", criteria.five_s[1..])
  expect broken_rule(factory(), "boss", db => { db.checklist = without_sort }) == rule
  expect broken_rule(factory(), "boss", db => db.removed_items.put(1, "Sort (seiri)")) == rule
  var db = factory()
  set_checklist(edit db, without_sort)
  expect broken_rule(db, "boss", it => it.removed_items.remove(1)) == rule
  expect broken_rule(each(factory(), copy db), "boss", it => {
    set_checklist(edit it, without_sort)
    it.removed_items.put(1, "Clutter")
  }) == rule
}

fn bens_plan() -> FixPlan {
  FixPlan { action: "New seal", owner_id: "ben", due: time.date(Moment.epoch()), is_done: false }
}

fn set_plan(edit db: State, plan: FixPlan?) {
  _ = db.fixes.update(welds_shine, fix => { fix.plan = plan })
}

test "only an area's own members plan its fixes, or say that they're done" {
  (user_id, plan) = (each("aki", "ben", "boss"), bens_plan())
  var db = with_a_fix()
  expect allows(db, user_id, it => set_plan(edit it, plan)) == (user_id == "ben")
  set_plan(edit db, plan)
  changed = each(FixPlan { ..plan, is_done: true }, FixPlan { ..plan, action: "Mop it" })
  expect allows(db, user_id, it => set_plan(edit it, changed)) == (user_id == "ben")
}

test "a fix's new due date is from today to 365 days ahead" {
  days = each(-1, 0, 365, 366)
  plan = FixPlan { ..bens_plan(), due: time.date(overdue() + 9h + 24h * days) }
  expect allows(with_a_fix(), "ben", db => set_plan(edit db, plan), now: overdue())
    == (days is 0 | 365)
}

test "an unconfirmed fix's owner is on its team" {
  rule = "an unconfirmed fix's owner is on its team"
  (akis, ownerless) =
    (FixPlan { ..bens_plan(), owner_id: "aki" }, FixPlan { ..bens_plan(), owner_id: none })
  var db = with_a_fix()
  expect broken_rule(db, "ben", it => set_plan(edit it, akis)) == rule
  set_plan(edit db, bens_plan())
  expect broken_rule(db, "boss", it => it.moves.put("ben", Move { team_id: none })) == rule
  expect not allows(db, "boss", it => set_plan(edit it, ownerless))
  for plan in [ownerless, FixPlan { ..ownerless, is_done: true }] {
    expect allows(db, "boss", it => {
      it.moves.put("ben", Move { team_id: none })
      set_plan(edit it, plan)
    }) == not plan.is_done
  }

  close(edit db)
  expect broken_rule(db, "boss", it => it.placements.put("ben", "paint")) == rule
}

// ## How rows agree with one another

test "a checklist has 1 to 10 items" {
  size = each(0, 1, 10, 11)
  items = List.filled_by(size, id => Criterion { id, title: "Safety", hint: "" })
  expect allows(factory(), "boss", db => set_checklist(edit db, items)) == (size is 1 | 10)
}

test "the open round exists, and no move waits without one" {
  expect not allows(factory(), "boss", db => { db.open_round_id = "mar" })
  expect not allows(in_march(), "boss", db => db.rounds.remove("mar"))
  expect allows(in_march(), "boss", db => db.moves.put("aki", Move { team_id: "weld" }))
  expect not allows(factory(), "boss", db => db.moves.put("aki", Move { team_id: "weld" }))
}

test "the rounds' ids are in the order of their months" {
  expect broken_rule(factory(), "boss", db => open(edit db, "apr", round_for(4)))
    == "the rounds' ids are in the order of their months"
}

test "a closed round has an adjustment for every team" {
  expect broken_rule(in_march(), "boss", db => {
    close(edit db)
    db.allowances.remove(("mar", each("press", "weld", "paint")))
  }, now: overdue()) == "a closed round has an adjustment for every team"
}

test "a draft doesn't outlast its round" {
  (is_canceled, is_cleared) = (each(false, true), each(false, true))
  var drafting = in_march()
  save_draft(edit drafting, "mar", "press")
  is_allowed = allows(drafting, "boss", db => {
    if is_canceled { cancel(edit db) } else { close(edit db) }
    if is_cleared { db.drafts.remove(("mar", "press")) }
  }, now: overdue())

  expect is_allowed == is_cleared
}

test "a canceled round leaves no sheet behind" {
  var handed_in = in_march()
  hand_in(edit handed_in, "mar", "press")
  expect not allows(handed_in, "boss", cancel)
  expect allows(handed_in, "boss", db => {
    cancel(edit db)
    db.reports.remove(("mar", "press"))
  })
}

test "only a closed round's idea is borrowed" {
  (round_id, host_id) = (each("jan", "feb", "mar"), each("weld", "paint", "x"))
  var handed_in = in_march()
  hand_in(edit handed_in, "mar", "press")
  is_allowed =
    allows(handed_in, "aki", db => db.borrowings.put((round_id, host_id, "press"), :trying))
  expect is_allowed == (round_id == "feb" and host_id == "weld")
}

type Damage =
  | empty_checklist
  | lost_open_round
  | lost_team
  | lost_adjustment
  | round_out_of_order
  | old_draft
  | short_report
  | borrowed_early
  | outside_owner
  | confirmed_early

test "a release doesn't start on rows that disagree" {
  var db = in_march()
  hand_in(edit db, "mar", "press")
  expect db.has_valid_rows()
  match Damage.all[each(0..Damage.all.size)] {
    :empty_checklist => db.checklist = []
    :lost_open_round => db.rounds.remove("mar")
    :lost_team => db.teams.remove("paint")
    :lost_adjustment => db.allowances.remove(("feb", "weld"))
    :round_out_of_order => db.rounds.put("feb", round_for(4))
    :old_draft => save_draft(edit db, "feb", "weld")
    :short_report => hand_in(edit db, "feb", "weld", 4)
    :borrowed_early => db.borrowings.put(("mar", "weld", "paint"), :trying)
    :confirmed_early => confirm(edit db)
    :outside_owner =>
      db.fixes.put(("press", 3), Fix { findings: [last_months_oil], plan: bens_plan() })
  }

  expect not db.has_valid_rows()
}
