// A closed round's results, with each adjusted score beside the original.
import time { YearMonth }
import server/backend { User }
import ../share/scoring { Score }
import ./access { Viewer }
import ./history { Inspection }
import ./state { Round, State }
import ./teams { TeamLabel }

// `comparisons` is how many of the visitor's scores the adjustment rests on.
pub data Scores { original: Score, adjusted: Score, comparisons: Int }

pub fn scores_of(db: State, viewer: Viewer, inspection: Inspection) -> Scores {
  allowance = access.allowance(db, viewer, inspection.round_id, inspection.visitor_id)
  original = inspection.score()
  adjusted = scoring.adjusted(original, allowance.strictness)
  Scores { original, adjusted, comparisons: allowance.comparisons }
}

// A missed visit has no scores and no rank. Equal adjusted scores share a rank.
pub data Standing { host: TeamLabel, visitor: TeamLabel, scores: Scores?, rank: Int? = none }

pub data ItemAverage { title: Text, mark: F64 }

pub data RoundResults {
  id: Text,
  month: YearMonth,
  standings: List<Standing>,  // best first
  item_averages: List<ItemAverage>,
}

pub data ClosedRound { key id: Text, month: YearMonth }

// Newest first.
export query closed_rounds(user: User, db: State) -> List<ClosedRound> {
  viewer = access.viewer(db, user)
  newest_first = access.closed_round_ids(db, viewer).reversed()
  newest_first.map(id => ClosedRound { id, month: access.round(db, viewer, id).month })
}

// With no id this gives the latest results, or none if no round has closed.
export query of_round(user: User, db: State, round_id: Text?) -> RoundResults? {
  // Asking for the latest results gives those of the latest month that has closed.
  claim every id: Text {
    if succeeds and round_id is none and db.is_valid() and db.is_closed(id) {
      result is some(shown) and (shown.id == id or db.is_earlier(id, shown.id))
    }
  }

  viewer = access.viewer(db, user)
  id = round_id else try access.closed_round_ids(db, viewer).last()
  round = access.closed_round(db, viewer, id)
  found = history.inspections(db, viewer, id, round)
  RoundResults {
    id,
    month: round.month,
    standings: ranked(standings(db, viewer, round, found)),
    item_averages: item_averages(round, found),
  }
}

fn standings(db: State, viewer: Viewer, round: Round, found: [Inspection]) -> List<Standing> {
  round.ring.visits().map(visit => Standing {
    host: teams.label(db, viewer, visit.host),
    visitor: teams.label(db, viewer, visit.visitor),
    scores: found.first_where(it => it.host_id == visit.host).map(it => scores_of(db, viewer, it)),
  })
}

fn ranked(unranked: [Standing]) -> List<Standing> {
  everyones = unranked.filter_map(it => it.scores?.adjusted)
  with_ranks = unranked.map(standing => Standing {
    ..standing,
    rank: standing.scores.map(own => 1 + everyones.count(other => other > own.adjusted)),
  })

  with_ranks.sorted_by(it => (it.rank else Int.max_value(), it.host.name[..]))
}

fn item_averages(round: Round, found: [Inspection]) -> List<ItemAverage> {
  if found.is_empty() { return [] }
  List.filled_by(round.checklist.size, i => ItemAverage {
    title: round.checklist[i].title,
    mark: F64(found.sum(it => Int(it.report.findings[i].mark))) / F64(found.size),
  })
}
