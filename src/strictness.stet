// Each team's strictness, with the comparisons that it rests on, so that anyone can check the sum.
import time { YearMonth }
import server/backend { User }
import ./access { Viewer }
import ./estimate { Comparison }
import ./history
import ./state { State }
import ./teams { TeamLabel }

// The figures in this file are in tenths of a point.
pub data Evidence { month: YearMonth, host: Text, given: Int, expected: Int }
pub data TeamStrictness { team: TeamLabel, strictness: Int, evidence: List<Evidence> }

// Gives the strictest first, and leaves out a team that can't be compared with any other yet.
export query of_teams(user: User, db: State) -> List<TeamStrictness> {
  viewer = access.viewer(db, user)
  strictest_first(db, viewer, history.comparisons(db, viewer))
}

fn strictest_first(db: State, viewer: Viewer, comparisons: [Comparison]) -> List<TeamStrictness> {
  everyone = access.teams(db, viewer).keys().map(id => TeamStrictness {
    team: teams.label(db, viewer, id),
    strictness: estimate.strictness(comparisons, id),
    evidence: comparisons.filter(it => it.seen.visitor == id).map(it => shown(db, viewer, it)),
  })

  everyone.filter(it => not it.evidence.is_empty()).sorted_by(it => -it.strictness)
}

fn shown(db: State, viewer: Viewer, comparison: Comparison) -> Evidence {
  Evidence {
    month: comparison.seen.month,
    host: access.team(db, viewer, comparison.seen.host).name,
    given: comparison.seen.score,
    expected: comparison.expected,
  }
}
