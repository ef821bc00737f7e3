// Chooses each round's rota, so that over the months every area is seen by many different teams.
// That's what lets their strictness be compared.
//
// Moving everyone along by a fixed step wouldn't do. With four teams, a step of two makes pairs
// inspect each other, and without it two of the teams never see an area that the other two do.
import ./rota { Rota }

// `earlier` has the rotas of past rounds, oldest first. Returns none for fewer than two teams.
pub fn plan(teams: [Text], earlier: [Rota]) -> Rota? {
  claim if result is some(rota) { is_permutation(rota.teams, teams) } else { teams.size < 2 }

  if teams.size < 2 { return none }

  // The search only says how to sort the teams, so no mistake in it could lose or repeat one.
  order = freshest_order(teams, earlier)
  Rota { teams: teams.sorted_by(team => order.find(team) else order.size) }
}

fn freshest_order(teams: [Text], earlier: [Rota]) -> List<Text> {
  require teams.size >= 2

  staleness = Staleness(teams, earlier)

  // Up to 20 teams, the search starts from each. A start takes much longer as the ring grows, so
  // larger factories get fewer.
  starts = (20 * 20 / teams.size).clamp(1, teams.size)
  orders = List.filled_by(starts, first => staleness.improve(staleness.start_from(first)))
  best = orders.min_by(order => staleness.total(order)) else return []
  best.map(position => teams[position])
}

// How much better it would be to avoid each visit, by the visitor's position and then the host's.
type Staleness { costs: List<List<Int>> }

// A visit costs more for each time that it has been made, and a little more if that was lately.
// Last month's visits are costly, but not ruled out. With four teams only the reversed ring avoids
// them all, so two rings would alternate for good.
const repeat_cost = 10_000
const last_month_cost = 29_000

fn Staleness.new(teams: [Text], earlier: [Rota]) -> Staleness {
  var costs = List.filled(teams.size, List.filled(teams.size, 0))
  for age, rota in earlier {
    cost = if age == earlier.size - 1 { last_month_cost } else { repeat_cost + age }
    for visit in rota.visits() {
      visitor = teams.find(visit.visitor) else continue
      host = teams.find(visit.host) else continue
      costs[visitor][host] += cost
    }

    // A visit only counts beyond its fair share of the rounds that both teams were in. Otherwise a
    // new team would have years to catch up on, and the others wouldn't meet until it had.
    fair_share = (repeat_cost + age) / (rota.teams.size - 1)
    present = rota.teams.filter_map(team => teams.find(team))
    for visitor in present {
      for host in present { costs[visitor][host] -= fair_share }
    }
  }

  Staleness { costs }
}

fn Staleness.total(self, order: [Int]) -> Int {
  List.filled_by(order.size, i => @costs[order[i]][order[(i + 1) % order.size]]).sum()
}

// Goes from each team to the freshest host that's left.
fn Staleness.start_from(self, first: Int) -> List<Int> {
  var order: List<Int> = [first]
  var left = List.filled_by(@costs.size, i => i).filter(team => team != first)
  while left.min_by(host => @costs[order[order.size - 1]][host]) is some(found) {
    next = copy found
    left.retain(team => team != next)
    order.push(next)
  }

  order
}

// Exchanges neighboring stretches of the ring for as long as that lowers its cost.
fn Staleness.improve(self, take order: List<Int>) -> List<Int> {
  while @better_cuts(order) is some((a, b, c)) {
    order = order[..a] + order[b..c] + order[a..b] + order[c..]
  }

  order
}

// Finds stretches a..b and b..c that are worth exchanging. That changes only three visits.
fn Staleness.better_cuts(self, order: [Int]) -> (Int, Int, Int)? {
  for a in 1..order.size {
    for b in a + 1..order.size {
      for c in b + 1..=order.size {
        (from_a, from_b, from_c) =
          (@costs[order[a - 1]], @costs[order[b - 1]], @costs[order[c - 1]])
        (to_a, to_b, to_c) = (order[a], order[b], order[c % order.size])
        now = from_a[to_a] + from_b[to_b] + from_c[to_c]
        if from_a[to_b] + from_c[to_a] + from_b[to_c] < now { return (a, b, c) }
      }
    }
  }

  none
}
