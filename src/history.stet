// What closed rounds found, for the screens that show it and for estimating strictness.
import time { YearMonth }
import ../share/scoring { Score }
import ./access { Viewer }
import ./estimate { Comparison, Observation }
import ./state { Report, Round, State }

// A visit whose sheet was handed in.
pub data Inspection {
  round_id: Text,
  month: YearMonth,
  visitor_id: Text,
  host_id: Text,
  report: Report,
}

pub fn Inspection.score(self) -> Score { scoring.score_of(@report.findings.map(it => it.mark)) }

pub fn inspection_of(
  db: State,
  viewer: Viewer,
  round_id: Str,
  round: Round,
  host_id: Str,
) -> Inspection? {
  visitor_id = try round.ring.visitor_of(host_id)
  report = try access.report(db, viewer, round_id, visitor_id)
  Inspection { round_id, month: round.month, visitor_id, host_id, report }
}

pub fn inspections(db: State, viewer: Viewer, round_id: Str, round: Round) -> List<Inspection> {
  round.ring.teams.filter_map(host_id => inspection_of(db, viewer, round_id, round, host_id))
}

// The latest closed rounds, oldest first.
fn remembered_round_ids(db: State, viewer: Viewer) -> List<Text> {
  claim result.size <= 12 and every id in result { db.is_closed(id) }

  // A closed round is only left out for twelve that are for later months.
  claim every id: Text {
    if db.is_valid() and db.is_closed(id) and not result.has(id) {
      result.size == 12 and every kept in result { db.is_earlier(id, kept) }
    }
  }

  claim if db.is_valid() { db.is_oldest_first(result) }

  closed = access.closed_round_ids(db, viewer)
  closed[max(0, closed.size - scoring.rounds_remembered)..]
}

// The evidence of each team's strictness, oldest first.
pub fn comparisons(db: State, viewer: Viewer) -> List<Comparison> {
  recent = remembered_round_ids(db, viewer)
  found = recent.flat_map(id => inspections(db, viewer, id, access.round(db, viewer, id)))
  estimate.compare(found.map(it => Observation {
    month: it.month,
    visitor: it.visitor_id,
    host: it.host_id,
    score: it.score(),
  }))
}
