// What closing a round does to the areas' fixes.
import ../share/scoring
import ./account
import ./criteria { Criterion }
import ./history { Inspection }
import ./state { ConfirmedFix, Finding, Fix, FixKey, FixPlan, LowMark, State }

pub fn settle_area(edit db: State, inspection: Inspection, checklist: [Criterion]) {
  // A verdict may be on an item that's no longer on the checklist.
  for item_id in Set.of(checklist.map(item => item.id) + inspection.report.verdicts.keys()) {
    follow_verdict(edit db, inspection, item_id)
    if low_mark_on(inspection, checklist, item_id) is some(low_mark) {
      add_finding(edit db, (inspection.host_id, item_id), low_mark)
    }
  }
}

fn follow_verdict(edit db: State, inspection: Inspection, item_id: Int) {
  Inspection { round_id, month, visitor_id, host_id, report } = inspection
  key = (host_id, item_id)
  (some(fix), some(verdict)) = (db.fixes.get(key), report.verdicts.get(item_id)) else return
  match verdict {
    :fixed => {
      owner_name = fix.plan?.owner_id.map(id => account.name_of(db, id))
      db.confirmed_fixes.put((round_id, host_id, item_id), ConfirmedFix {
        fix,
        month,
        visitor_id,
        owner_name,
      })

      db.fixes.remove(key)
    }
    :not_fixed => {
      plan = fix.plan.map(it => FixPlan { ..it, is_done: false })
      db.fixes.put(key, Fix { ..fix, plan, failed_checks: fix.failed_checks + 1 })
    }
  }
}

fn add_finding(edit db: State, key: FixKey, low_mark: LowMark) {
  if not db.fixes.update(key, fix => fix.findings.push(low_mark)) {
    db.fixes.put(key, Fix { findings: [low_mark] })
  }
}

fn low_mark_on(inspection: Inspection, checklist: [Criterion], item_id: Int) -> LowMark? {
  Inspection { round_id, month, visitor_id, host_id: _, report } = inspection
  Finding { mark, remark } = report.findings[try checklist.find_where(item => item.id == item_id)]
  if scoring.is_low(mark) { LowMark { round_id, month, visitor_id, mark, remark } } else { none }
}
