// What closing a round does to the areas' fixes.
import ../share/scoring
import ./criteria { Criterion }
import ./history { Inspection }
import ./state { Finding, Fix, LowMark, State }

pub fn settle_area(edit db: State, inspection: Inspection, checklist: [Criterion]) {
  for item_id in Set.of(checklist.map(item => item.id)) {
    low_mark = low_mark_on(inspection, checklist, item_id) else continue
    key = (inspection.host_id, item_id)
    if not db.fixes.update(key, fix => fix.findings.push(low_mark)) {
      db.fixes.put(key, Fix { findings: [low_mark] })
    }
  }
}

fn low_mark_on(inspection: Inspection, checklist: [Criterion], item_id: Int) -> LowMark? {
  Inspection { round_id, month, visitor_id, host_id: _, report } = inspection
  Finding { mark, remark } = report.findings[try checklist.find_where(item => item.id == item_id)]
  if scoring.is_low(mark) { LowMark { round_id, month, visitor_id, mark, remark } } else { none }
}
