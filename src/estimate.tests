import random
import ./rota { Rota }
import ./rotation

fn in_month(number: Int) -> YearMonth {
  YearMonth { year: 2027, month: 1 }.plus_months(number) else panic("that's soon")
}

fn saw(month: Int, visitor: Str, host: Str, score: Score) -> Observation {
  Observation { month: in_month(month), visitor, host, score }
}

fn estimates(observations: [Observation], teams: [Text]) -> List<Int> {
  comparisons = compare(observations)
  teams.map(team => strictness(comparisons, team))
}

// Plays the real rotation, with each score given by the month and the two teams' positions.
fn played(teams: [Text], months: Int, score: fn(Int, Int, Int) -> Score) -> List<Observation> {
  var rotas = List<Rota>(), observations = List<Observation>()
  for month in 0..months {
    rota = rotation.assign(teams, rotas) else panic("there are enough teams")
    for visit in rota.visits() {
      (some(visitor), some(host)) = (teams.find(visit.visitor), teams.find(visit.host)) else never
      observations.push(saw(month, visit.visitor, visit.host, score(month, visitor, host)))
    }

    rotas.push(rota)
  }

  observations
}

const three: List<Text> = ["a", "b", "c"]
const six: List<Text> = ["a", "b", "c", "d", "e", "f"]

test "nothing is adjusted until an area has had two different visitors" {
  expect estimates([], three) == [0, 0, 0]
  expect compare(played(three, 1, (_, visitor, _) => 400 + 200 * visitor)).is_empty()
  expect compare(played(["a", "b"], 5, (month, visitor, _) => 400 + 200 * visitor + month))
    .is_empty()
}

// Team a gives 12 points less than b, and c gives 12 more. By symmetry the estimates are s, 0 and
// -s. Team a shares one area with b and one with c, so its gaps are 6 + s/2 and 12. Their sum over
// three is s, which makes s 7.2.
test "three teams, worked out by hand" {
  observations =
    played(three, 2, (_, visitor, host) => [600, 800, 700][host] + [-120, 0, 120][visitor])
  expect estimates(observations, three) == [72, 0, -72]
}

test "teams that all score alike aren't adjusted, whatever the areas and months" (
  levels: [u8; 6],
  moods: [u8; 4],
) {
  observations = played(six, 4, (month, _, host) => 300 + Int(levels[host]) + Int(moods[month]))
  expect estimates(observations, six) == [0, 0, 0, 0, 0, 0]
}

test "a team that joins once the whole factory has improved isn't taken to be generous" {
  var observations = played(three, 4, (_, _, _) => 500)
  for (visitor, host) in [("new", "a"), ("a", "b"), ("b", "c"), ("c", "new")] {
    observations.push(saw(4, visitor, host, 900))
  }

  expect estimates(observations, ["a", "b", "c", "new"]) == [0, 0, 0, 0]
}

test "a year of noisy scores finds each team's strictness to within four points" {
  var noise = random.new(each(1..=10))
  truth = [120, -100, 0, 60, -80, 0]
  observations = played(six, 12, (month, visitor, host) => {
    [550, 750, 600, 700, 650, 500][host] + 8 * month - truth[visitor] + noise.below(81) - 40
  })

  for i, found in estimates(observations, six) { expect (found - truth[i]).abs() <= 40 }
}

test "with four teams, two that are both strict are told from the other two" {
  four: List<Text> = ["a", "b", "c", "d"]
  partner = each(1, 2, 3)
  found = estimates(
    played(four, 6, (_, visitor, _) => if visitor == 0 or visitor == partner { 600 } else { 800 }),
    four,
  )
  for i, estimate in found {
    expect if i == 0 or i == partner { estimate >= 70 } else { estimate <= -70 }
  }
}

test "six months after a factory doubles, its strict old teams are told from its generous new ones" {
  var rotas = List<Rota>(), last_year = List<Observation>()
  for month in 0..30 {
    teams = if month < 24 { three } else { six }
    rota = rotation.assign(teams, rotas) else panic("there are enough teams")
    for visit in rota.visits() {
      score = if three.has(visit.visitor) { 600 } else { 800 }
      if month >= 18 { last_year.push(saw(month, visit.visitor, visit.host, score)) }
    }

    rotas.push(rota)
  }

  found = estimates(last_year, six)
  expect found[..3].all(it => it >= 70) and found[3..].all(it => it <= -70)
}

// In a least-squares fit, what's left unexplained comes to nothing in each area and each month.
test "any scores give a settled fit that takes as much as it gives, in any order" (
  drawn: List<(u8, u8, u8, u8)>,
) {
  observations = drawn.map(((month, visitor, host, score)) => {
    saw(Int(month % 12), six[visitor % 6], six[host % 6], 200 + 3 * Int(score))
  })

  (comparisons, found) = (compare(observations), estimates(observations, six))
  expect found.sum().abs() <= six.size
  for i, again in estimates(observations.reversed(), six) { expect (again - found[i]).abs() <= 1 }
  for one in comparisons {
    expect is_explained(comparisons, it => it.host == one.seen.host)
    expect is_explained(comparisons, it => it.month == one.seen.month)
  }
}

// Rounding can leave a tenth or two for each score.
fn is_explained(comparisons: [Comparison], is_in_group: fn(Observation) -> Bool) -> Bool {
  group = comparisons.filter(it => is_in_group(it.seen))
  left = group.sum(it => it.expected - strictness(comparisons, it.seen.visitor) - it.seen.score)
  left.abs() <= 2 * group.size
}
