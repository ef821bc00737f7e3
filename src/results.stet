// A closed round's results, with each adjusted score beside the original.
import time { YearMonth }
import server/backend { User }
import ../share/scoring { Score }
import ./access { Viewer }
import ./history { Inspection, VisitResult }
import ./state { Report, Round, State }
import ./teams { TeamLabel }

// `comparisons` is how many of the visitor's scores the adjustment rests on.
pub data Scores { original: Score, adjusted: Score, comparisons: Int }

pub fn scores_of(db: State, viewer: Viewer, inspection: Inspection) -> Scores {
  proved require db.has_closed_visit(inspection.round_id, inspection.visitor_id)

  allowance = access.allowance(db, viewer, inspection.round_id, inspection.visitor_id)
  original = inspection.score()
  adjusted = scoring.adjusted(original, allowance.strictness)
  Scores { original, adjusted, comparisons: allowance.comparisons }
}

// A missed visit has no scores and no rank. Equal adjusted scores share a rank.
pub data Standing { host: TeamLabel, visitor: TeamLabel, scores: Scores?, rank: Int? = none }

pub data ItemAverage { title: Text, mark: F64 }

pub data RoundResults {
  id: Text,
  month: YearMonth,
  standings: List<Standing>,  // best first
  item_averages: List<ItemAverage>,
}

pub data ClosedRound { key id: Text, month: YearMonth }

// Newest first.
export query closed_rounds(user: User, db: State) -> List<ClosedRound> {
  viewer = access.viewer(db, user)
  newest_first = access.closed_round_ids(db, viewer).reversed()
  newest_first.map(id => ClosedRound { id, month: access.round(db, viewer, id).month })
}

// With no id this gives the latest results, or none if no round has closed.
export query of_round(user: User, db: State, round_id: Text?) -> RoundResults? {
  // Nobody who may see the factory's records is refused a closed round's results.
  claim if db.is_valid() and access.may_view(db, user) {
    succeeds == (round_id is not some(id) or db.is_closed(id))
  }

  claim if succeeds and round_id is some(id) { result?.id == id }

  claim if succeeds and result is some(shown) {
    db.is_closed(shown.id) and lists_each_area_once(db, shown) and is_ranked(shown.standings)
  }

  claim if succeeds and result is some(shown) {
    every standing in shown.standings { is_true_to_its_sheet(db, shown.id, standing) }
  }

  // Asking for the latest results gives those of the latest month that has closed.
  claim every id: Text {
    if succeeds and round_id is none and db.is_valid() and db.is_closed(id) {
      result is some(shown) and (shown.id == id or db.is_earlier(id, shown.id))
    }
  }

  viewer = access.viewer(db, user)
  id = round_id else try access.closed_round_ids(db, viewer).last()
  round = access.closed_round(db, viewer, id)
  results_from(db, viewer, id, round, history.visit_results(db, viewer, id, round))
}

fn results_from(
  db: State,
  viewer: Viewer,
  id: Str,
  round: Round,
  visits: [VisitResult],
) -> RoundResults {
  proved require every visit in visits { is_as_saved(db, viewer, id, round, visit) }
  claim if succeeds {
    is_permutation(result.standings.map(it => it.host.id), visits.map(it => it.host_id))
  }

  RoundResults {
    id,
    month: round.month,
    standings: ranked(visits.map(visit => standing_of(db, viewer, id, round, visit))),
    item_averages: item_averages(round, visits.filter_map(it => it.inspection)),
  }
}

fn standing_of(
  db: State,
  viewer: Viewer,
  round_id: Str,
  round: Round,
  visit: VisitResult,
) -> Standing {
  proved require is_as_saved(db, viewer, round_id, round, visit)
  claim if succeeds {
    result.host.id == visit.host_id and is_true_to_its_sheet(db, round_id, result)
  }

  claim if db.is_valid() { succeeds }

  visitor_id = round.rota.visitor_of(visit.host_id) else panic("it's in the round")
  Standing {
    host: teams.label(db, viewer, visit.host_id),
    visitor: teams.label(db, viewer, visitor_id),
    scores: visit.inspection.map(it => scores_of(db, viewer, it)),
  }
}

spec fn is_as_saved(
  db: State,
  viewer: Viewer,
  round_id: Str,
  round: Round,
  visit: VisitResult,
) -> Bool {
  db.is_closed(round_id)
    and db.rounds.row(round_id) == round
    and visit.inspection == history.inspection_of(db, viewer, round_id, round, visit.host_id)
}

fn ranked(unranked: [Standing]) -> List<Standing> {
  claim is_ranked(result)
  claim is_permutation(result.map(it => it.host.id), unranked.map(it => it.host.id))
  claim every standing in result {
    any given in unranked { standing == Standing { ..given, rank: standing.rank } }
  }

  best_first = unranked.sorted_by(it => (-points(it), it.host.name[..]))
  best_first.map(standing => Standing {
    ..standing,
    rank: standing.scores.map(_ => 1 + best_first.count(other => points(other) > points(standing))),
  })
}

// A missed visit comes below every score.
fn points(standing: Standing) -> Int { standing.scores?.adjusted else -1 }

fn item_averages(round: Round, found: [Inspection]) -> List<ItemAverage> {
  if found.is_empty() { return [] }
  List.filled_by(round.checklist.size, i => ItemAverage {
    title: round.checklist[i].title,
    mark: F64(found.sum(it => Int(it.report.ratings[i].mark))) / F64(found.size),
  })
}

// ## What the results have to say
// These only describe them, for the claims above.

spec fn lists_each_area_once(db: State, shown: RoundResults) -> Bool {
  db.rounds.row(shown.id) is some(round)
    and shown.month == round.month
    and is_permutation(shown.standings.map(it => it.host.id), round.rota.teams)
}

// The area has the score that its own visitor gave, adjusted by that visitor's figure.
pub spec fn is_true_to_its_sheet(db: State, round_id: Str, standing: Standing) -> Bool {
  visitor_id = standing.visitor.id
  db.rounds.row(round_id)?.rota.host_of(visitor_id) == standing.host.id
    and match (db.saved_report(round_id, visitor_id), standing.scores) {
      (some(report), some(scores)) => are_scores_for(db, round_id, visitor_id, report, scores)
      (none, none) => true
      else => false
    }
}

spec fn are_scores_for(
  db: State,
  round_id: Str,
  visitor_id: Str,
  report: Report,
  scores: Scores,
) -> Bool {
  allowance = db.allowances.row((round_id, visitor_id)) else return false
  (count, total) = (report.ratings.size, report.ratings.sum(it => Int(it.mark)))
  2 * (scores.original * count - 200 * total).abs() <= count
    and scores.adjusted == max(0, min(1000, scores.original + allowance.strictness))
    and scores.comparisons == allowance.comparisons
}

// An area's rank is one more than the number that beat it. The best come first, and missed visits
// last.
spec fn is_ranked(standings: [Standing]) -> Bool {
  (every own in standings {
    if own.scores is none {
      own.rank is none
    } else {
      own.rank is some(rank) and rank == 1 + standings.count(other => beats(other, own))
    }
  })
    and every j in 0..standings.size {
      every i in 0..j {
        not beats(standings[j], standings[i])
          and (standings[i].scores is not none or standings[j].scores is none)
      }
    }
}

spec fn beats(one: Standing, other: Standing) -> Bool {
  one.scores is some(ours) and other.scores is some(theirs) and ours.adjusted > theirs.adjusted
}
