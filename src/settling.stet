// What closing a round does to the areas' fixes. The rules that this has to keep are in rules.stet,
// and the claims here are steps toward their proofs.
import ../share/scoring
import ./access { Viewer }
import ./criteria { Criterion }
import ./fix_names
import ./history { Inspection }
import ./plans
import ./state {
  ConfirmedFix, ConfirmedKey, Rating, Fix, FixKey, FixPlan, Finding, Round, State, Verdict,
}

// For a round that has just closed.
pub fn settle(edit db: State, viewer: Viewer, round_id: Str, round: Round) {
  proved require db.open_round_id is none
  claim changes_only_fixes(old db, db)
  claim every key: FixKey {
    is_settled(old db, db, round_id, round, key, handed_in(old db, round_id, round, key.0))
  }

  claim keeps_earlier_confirmations(old db, db, round_id)

  for done, area_id in round.rota.teams {
    invariant changes_only_fixes(old db, db) and keeps_earlier_confirmations(old db, db, round_id)
    invariant every key: FixKey {
      is_reached = round.rota.teams[..done].has(key.0)
      applied = if is_reached { handed_in(old db, round_id, round, key.0) } else { none }
      is_settled(old db, db, round_id, round, key, applied)
    }

    inspection = history.inspection_of(db, viewer, round_id, round, area_id) else continue
    settle_area(edit db, viewer, round, inspection)
  }
}

fn settle_area(edit db: State, viewer: Viewer, round: Round, inspection: Inspection) {
  spec round_id = inspection.round_id
  claim changes_only_fixes(old db, db) and keeps_earlier_confirmations(old db, db, round_id)
  claim every key: FixKey {
    is_here = key.0 == inspection.host_id
    is_settled(old db, db, round_id, round, key, if is_here { inspection } else { none })
  }

  // A verdict may be on an item that's no longer on the checklist.
  item_ids = Set.of(round.checklist.map(item => item.id) + inspection.report.verdicts.keys())
  for item_id in item_ids {
    invariant changes_only_fixes(old db, db) and keeps_earlier_confirmations(old db, db, round_id)
    invariant every key: FixKey {
      is_reached = key.0 == inspection.host_id and not _rest.has(key.1)
      is_settled(old db, db, round_id, round, key, if is_reached { inspection } else { none })
    }

    settle_item(edit db, viewer, round, inspection, item_id)
  }
}

fn settle_item(edit db: State, viewer: Viewer, round: Round, inspection: Inspection, item_id: Int) {
  claim changes_only_fixes(old db, db)
    and keeps_earlier_confirmations(old db, db, inspection.round_id)
  claim every key: FixKey {
    is_it = key.0 == inspection.host_id and key.1 == item_id
    is_settled(old db, db, inspection.round_id, round, key, if is_it { inspection } else { none })
  }

  Inspection { round_id, month, visitor_id, host_id, report } = inspection
  key = (host_id, item_id)
  (saved, verdict) = (db.fixes.get(key), report.verdicts.get(item_id))
  if saved is some(fix) and verdict is some(:fixed) {
    owner_name = plans.owner_name(db, fix)
    item_title = fix_names.latest_saved(db, viewer, item_id)
    confirmed = ConfirmedFix { fix, month, visitor_id, owner_name, item_title }
    db.confirmed_fixes.put((round_id, host_id, item_id), confirmed)
  }

  // The verdict comes first, so "Fixed" with a new low mark raises another fix.
  finding = finding_on(inspection, round.checklist, item_id)
  match with_finding(after_verdict(saved, verdict), finding) {
    some(fix) => db.fixes.put(key, fix)
    none => db.fixes.remove(key)
  }
}

// What's still unconfirmed.
fn after_verdict(saved: Fix?, verdict: Verdict?) -> Fix? {
  fix = try saved
  match verdict {
    none => fix
    some(:fixed) => none
    some(:not_fixed) => Fix {
      ..fix,
      plan: fix.plan.map(it => FixPlan { ..it, is_done: false }),
      failed_checks: fix.failed_checks + 1,
    }
  }
}

fn with_finding(unconfirmed: Fix?, found: Finding?) -> Fix? {
  finding = found else return unconfirmed
  fix = unconfirmed else return Fix { findings: [finding] }
  Fix { ..fix, findings: fix.findings + [finding] }
}

fn finding_on(inspection: Inspection, checklist: [Criterion], item_id: Int) -> Finding? {
  Inspection { round_id, month, visitor_id, host_id: _, report } = inspection
  Rating { mark, remark } = report.ratings[try checklist.find_where(item => item.id == item_id)]
  if scoring.is_low(mark) { Finding { round_id, month, visitor_id, mark, remark } } else { none }
}

// ## For the proofs

spec fn changes_only_fixes(before: State, after: State) -> Bool {
  identical(after, State { ..before, fixes: after.fixes, confirmed_fixes: after.confirmed_fixes })
}

spec fn keeps_earlier_confirmations(before: State, after: State, round_id: Str) -> Bool {
  every key: ConfirmedKey {
    key.0 == round_id or identical(after.confirmed_fixes.row(key), before.confirmed_fixes.row(key))
  }
}

spec fn handed_in(db: State, round_id: Str, round: Round, host_id: Str) -> Inspection? {
  visitor_id = try round.rota.visitor_of(host_id)
  report = try db.saved_report(round_id, visitor_id)
  Inspection { round_id, month: round.month, visitor_id, host_id, report }
}

// With no inspection, this says that nothing has happened to the fix.
spec fn is_settled(
  before: State,
  after: State,
  round_id: Str,
  round: Round,
  key: FixKey,
  inspection: Inspection?,
) -> Bool {
  (saved, confirmed_key) = (before.fixes.row(key), (round_id, key.0, key.1))
  confirmed = after.confirmed_fixes.row(confirmed_key)
  is_as_it_was = identical(confirmed, before.confirmed_fixes.row(confirmed_key))
  made = inspection else return is_as_it_was and identical(after.fixes.row(key), saved)
  (verdict, finding) = (made.report.verdicts.get(key.1), finding_on(made, round.checklist, key.1))
  identical(after.fixes.row(key), with_finding(after_verdict(saved, verdict), finding))
    and (finding is none or after.fixes.row(key)?.findings.last() == finding)
    and if saved is some(fix) and verdict is some(:fixed) {
      confirmed is some(it)
        and identical(it.fix, fix)
        and it.month == made.month
        and it.visitor_id == made.visitor_id
    } else {
      is_as_it_was
    }
}
