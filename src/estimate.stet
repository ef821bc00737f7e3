// Estimates how strict each visiting team is, from the scores that different teams gave the same
// areas.
//
// A score is taken to be the area's usual level, plus how the whole factory did that month, less
// the visitor's strictness. Each of the three depends on the other two, so they're worked out in
// turn until they settle. That's a least-squares fit, and it doesn't mistake a team that happened
// to be sent to untidy areas for a strict one.
import time { YearMonth }
import ../share/scoring { Score }

pub data Observation { month: YearMonth, visitor: Text, host: Text, score: Score }

// `expected` is what an average visitor would have given, in tenths of a point.
pub data Comparison { seen: Observation, expected: Int }

// Each team is counted as having made one more visit, with no gap. So a single odd visit moves its
// strictness only a little, and the estimate grows bolder as the evidence does.
pub const benefit_of_the_doubt = 1

// In tenths of a point. It's positive for a team that gives less than others do, and 0 for one that
// has no comparisons.
pub fn strictness(comparisons: [Comparison], visitor: Str) -> Int {
  theirs = comparisons.filter(it => it.seen.visitor == visitor)
  total_gap = theirs.sum(it => it.expected - it.seen.score)
  nearest(F64(total_gap) / F64(theirs.size + benefit_of_the_doubt))
}

// Leaves out an area that only one team has scored, since that says nothing about the team.
pub fn compare(observations: [Observation]) -> List<Comparison> {
  shared = observations.filter(one => {
    observations.any(other => other.host == one.host and other.visitor != one.visitor)
  })

  expected = fit(shared)
  List.filled_by(shared.size, i => Comparison { seen: shared[i], expected: nearest(expected[i]) })
}

const most_passes = 5_000
const settled = 1e-7

// Returns each observation's expected score.
fn fit(observations: [Observation]) -> List<F64> {
  var unexplained = observations.map(it => F64(it.score))
  var areas = Factor(observations.map(it => it.host))
  var months = Factor(observations.map(it => "{it.month}"))
  var visitors = Factor(observations.map(it => it.visitor), doubt: F64(benefit_of_the_doubt))
  for _ in 0..most_passes {
    moved = areas.absorb(edit unexplained)
      + months.absorb(edit unexplained)
      + visitors.absorb(edit unexplained)
    if moved < settled { break }
  }

  List.filled_by(observations.size, i => areas.effects[i] + months.effects[i])
}

// One of the three things that explain a score. It sorts the observations into groups, such as one
// for each area, and adds the same effect to all the scores in a group.
type Factor {
  groups: List<List<Int>>,  // the positions of each group's observations
  effects: List<F64>,       // one for each observation
  doubt: F64,
}

fn Factor.new(labels: [Text], doubt: F64 = 0.0) -> Factor {
  var groups = Map<Text, List<Int>>()
  for i, label in labels { groups.get_or_insert(label, []).push(i) }
  Factor { groups: groups.values(), effects: List.filled(labels.size, 0.0), doubt }
}

// Gives each group the effect that best explains what the other factors don't. Returns how far the
// effects moved.
fn Factor.absorb(edit self, edit unexplained: List<F64>) -> F64 {
  var moved = 0.0
  for group in @groups {
    effect = group.sum(i => unexplained[i] + @effects[i]) / (F64(group.size) + @doubt)
    step = effect - @effects[group[0]]
    for i in group {
      unexplained[i] -= step
      @effects[i] = effect
    }

    moved += step.abs()
  }

  moved
}

fn nearest(value: F64) -> Int {
  value.round().to_int() else panic("scores are small and finite")
}
