// What closed rounds found, for the screens that show it and for estimating strictness.
import time { YearMonth }
import ../share/scoring { Score }
import ./access { Viewer }
import ./estimate { Comparison, Observation }
import ./state { Report, Round, State }

// A visit whose sheet was handed in.
pub data Inspection {
  round_id: Text,
  month: YearMonth,
  visitor_id: Text,
  host_id: Text,
  report: Report,
}

pub fn Inspection.score(self) -> Score { scoring.score_of(@report.ratings.map(it => it.mark)) }

pub fn inspection_of(
  db: State,
  viewer: Viewer,
  round_id: Str,
  round: Round,
  host_id: Str,
) -> Inspection? {
  with_sheet(db, viewer, try assigned(round_id, round, host_id))
}

// A visit that a round asked for, whether or not it was made.
pub data AssignedVisit { round_id: Text, month: YearMonth, visitor_id: Text, host_id: Text }

fn assigned(round_id: Str, round: Round, host_id: Str) -> AssignedVisit? {
  AssignedVisit {
    round_id,
    month: round.month,
    visitor_id: try round.rota.visitor_of(host_id),
    host_id,
  }
}

fn with_sheet(db: State, viewer: Viewer, visit: AssignedVisit) -> Inspection? {
  AssignedVisit { round_id, month, visitor_id, host_id } = visit
  report = try access.report(db, viewer, round_id, visitor_id)
  Inspection { round_id, month, visitor_id, host_id, report }
}

// ## Lists of sheets
// These read them by `map`, since the proofs in privacy.stet can't follow a loop or a filter that
// does.

// What came of the visit to an area. One that was missed has no inspection.
pub data VisitResult { host_id: Text, inspection: Inspection? }

pub fn visit_results(db: State, viewer: Viewer, round_id: Str, round: Round) -> List<VisitResult> {
  claim result.map(it => it.host_id) == round.rota.teams

  round.rota.teams.map(host_id => VisitResult {
    host_id,
    inspection: inspection_of(db, viewer, round_id, round, host_id),
  })
}

// Leaves out the visits that were missed.
pub fn inspected(db: State, viewer: Viewer, visits: [AssignedVisit]) -> List<Inspection> {
  claim every found in result {
    any visit in visits {
      found.round_id == visit.round_id and found.visitor_id == visit.visitor_id
    }
  }

  visits.map(visit => with_sheet(db, viewer, visit)).filter_map(it => it)
}

// Round by round, in the order given.
pub fn inspections(db: State, viewer: Viewer, round_ids: [Text]) -> List<Inspection> {
  inspected(db, viewer, assigned_in_rounds(db, viewer, round_ids))
}

fn assigned_in_rounds(db: State, viewer: Viewer, round_ids: [Text]) -> List<AssignedVisit> {
  claim if succeeds {
    every visit in result {
      round_ids.has(visit.round_id)
        and db.rounds.row(visit.round_id) is some(round)
        and round.rota.teams.has(visit.visitor_id)
    }
  }

  round_ids.flat_map(id => assigned_in_round(id, access.round(db, viewer, id)))
}

fn assigned_in_round(round_id: Str, round: Round) -> List<AssignedVisit> {
  claim every visit in result {
    visit.round_id == round_id and round.rota.teams.has(visit.visitor_id)
  }

  round.rota.teams.filter_map(host_id => assigned(round_id, round, host_id))
}

// Those of one team's area, oldest first.
pub fn inspections_at(db: State, viewer: Viewer, host_id: Str) -> List<Inspection> {
  inspected(db, viewer, assigned_at(db, viewer, host_id))
}

fn assigned_at(db: State, viewer: Viewer, host_id: Str) -> List<AssignedVisit> {
  claim if succeeds {
    every visit in result { db.has_closed_visit(visit.round_id, visit.visitor_id) }
  }

  closed = access.closed_round_ids(db, viewer)
  closed.filter_map(id => assigned(id, access.round(db, viewer, id), host_id))
}

// ## The evidence of strictness

// The latest closed rounds, oldest first.
fn remembered_round_ids(db: State, viewer: Viewer) -> List<Text> {
  claim result.size <= 12 and every id in result { db.is_closed(id) }

  // A closed round is only left out for twelve that are for later months.
  claim every id: Text {
    if db.is_valid() and db.is_closed(id) and not result.has(id) {
      result.size == 12 and every kept in result { db.is_earlier(id, kept) }
    }
  }

  claim if db.is_valid() { db.is_oldest_first(result) }

  closed = access.closed_round_ids(db, viewer)
  closed[max(0, closed.size - scoring.rounds_remembered)..]
}

// The evidence of each team's strictness, oldest first.
pub fn comparisons(db: State, viewer: Viewer) -> List<Comparison> {
  compared(inspections(db, viewer, remembered_round_ids(db, viewer)))
}

fn compared(found: [Inspection]) -> List<Comparison> {
  estimate.compare(found.map(it => Observation {
    month: it.month,
    visitor: it.visitor_id,
    host: it.host_id,
    score: it.score(),
  }))
}
