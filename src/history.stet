// What closed rounds found, for the screens that show it and for estimating strictness.
import time { YearMonth }
import ../share/scoring { Score }
import ./access { Viewer }
import ./estimate { Comparison, Observation }
import ./state { Report, Round, State }

// A visit whose sheet was handed in.
pub data Inspection {
  round_id: Text,
  month: YearMonth,
  visitor_id: Text,
  host_id: Text,
  report: Report,
}

pub fn Inspection.score(self) -> Score { scoring.score_of(@report.findings.map(it => it.mark)) }

pub fn inspections(db: State, viewer: Viewer, round_id: Str, round: Round) -> List<Inspection> {
  round.ring.visits().filter_map(visit => Inspection {
    round_id,
    month: round.month,
    visitor_id: visit.visitor,
    host_id: visit.host,
    report: try access.report(db, viewer, round_id, visit.visitor),
  })
}

// Teams change their people and their habits, so strictness goes by about a year's rounds.
pub const rounds_remembered = 12

// The evidence of each team's strictness, oldest first.
pub fn comparisons(db: State, viewer: Viewer) -> List<Comparison> {
  closed = access.closed_round_ids(db, viewer)
  recent = closed[max(0, closed.size - rounds_remembered)..]
  found = recent.flat_map(id => inspections(db, viewer, id, access.round(db, viewer, id)))
  estimate.compare(found.map(it => Observation {
    month: it.month,
    visitor: it.visitor_id,
    host: it.host_id,
    score: it.score(),
  }))
}
