// Chooses each round's rota, so that over the months every area is seen by many different teams.
// That's what lets their strictness be compared.
//
// Moving everyone along by a fixed step wouldn't do. With four teams, a step of two makes pairs
// inspect each other, and without it two of the teams never see an area that the other two do.
import ./choices { Choices, Run, Runs }
import ./rota { Rota }

// `earlier` has the rotas of past rounds, oldest first. Returns none for fewer than two teams.
pub fn plan(teams: [Text], earlier: [Rota]) -> Rota? {
  claim if result is some(rota) { is_permutation(rota.teams, teams) } else { teams.size < 2 }

  if teams.size < 2 { return none }
  rota_of(teams, [Staleness(teams, earlier).freshest_ring().map(position => teams[position])])
}

// The same, with some visits already chosen. Fails with a Clash if no rota could have them all.
pub fn plan_around(teams: [Text], earlier: [Rota], chosen: Choices) -> Rota? {
  claim if chosen.is_empty() { succeeds and result == plan(teams, earlier) }
  claim if succeeds {
    if result is some(rota) {
      is_permutation(rota.teams, teams)
        and every visitor, host in chosen { rota.host_of(visitor) == host }
    } else {
      teams.size < 2
    }
  }

  if chosen.is_empty() { return plan(teams, earlier) }
  rota = rota_of(teams, rings_around(teams, earlier, chosen))
  if not chosen.all((visitor, host) => rota.host_of(visitor) == host) {
    panic("the search only gives hosts to teams that have none")
  }

  rota
}

// A search only says how to sort the teams, so no mistake in it could lose or repeat one.
fn rota_of(teams: [Text], rings: [Run]) -> Rota {
  order = rings.flat_map(ring => ring)
  Rota {
    teams: teams.sorted_by(team => order.find(team) else order.size),
    breaks: List.filled_by(rings.size - 1, i => rings[..i + 1].sum(ring => ring.size)),
  }
}

// Finds the last team of each chain a host, which is the first team of a chain.
fn rings_around(teams: [Text], earlier: [Rota], chosen: Choices) -> List<Run> {
  Runs { rings, chains } = choices.runs(teams, chosen)
  if chains.is_empty() { return rings }

  staleness = Staleness(teams, earlier).between(chains, teams)
  var hosts = copy chosen
  for from, to in freshest_links(staleness, chains.map(chain => chain.size)) {
    hosts[chains[from][chains[from].size - 1]] = chains[to][0]
  }

  choices.runs(teams, hosts).rings catch _ { panic("the search makes no ring that's too small") }
}

// How much better it would be to avoid each visit, by the visitor's position and then the host's.
// One that has never been made costs nothing, and any repeat costs more.
type Staleness { costs: List<List<Int>> }

// A visit costs more for each time that it has been made, and a little more if that was lately.
// Last month's visits are costly, but not ruled out. With four teams only the reversed ring avoids
// them all, so two rings would alternate for good.
const repeat_cost = 10_000
const last_month_cost = 29_000

fn Staleness.new(teams: [Text], earlier: [Rota]) -> Staleness {
  var costs = List.filled(teams.size, List.filled(teams.size, 0))
  var shares = copy costs, all_shares = 0
  for age, rota in earlier {
    cost = if age == earlier.size - 1 { last_month_cost } else { repeat_cost + age }
    for visit in rota.visits() {
      visitor = teams.find(visit.visitor) else continue
      host = teams.find(visit.host) else continue
      costs[visitor][host] += cost
    }

    fair_share = (repeat_cost + age) / (rota.teams.size - 1)
    all_shares += fair_share
    present = rota.teams.filter_map(team => teams.find(team))
    for visitor in present {
      for host in present { shares[visitor][host] += fair_share }
    }
  }

  // A repeat is also charged its fair share of the rounds that either team wasn't in. Otherwise a
  // new team would have years to catch up on, and the others wouldn't meet until it had.
  for visitor, edit row in costs {
    for host, edit cost in row {
      if cost > 0 { cost += all_shares - shares[visitor][host] }
    }
  }

  Staleness { costs }
}

// The same for going from the end of one chain to the start of another, by the chains' positions.
fn Staleness.between(self, chains: [Run], teams: [Text]) -> Staleness {
  positions = Map.of(List.filled_by(teams.size, i => i), i => (teams[i], i))
  firsts = chains.map(chain => positions[chain[0]])
  lasts = chains.map(chain => positions[chain[chain.size - 1]])
  Staleness { costs: lasts.map(visitor => firsts.map(host => @costs[visitor][host])) }
}

// Puts every position in one ring.
fn Staleness.freshest_ring(self) -> List<Int> {
  // Up to 20 teams, the search starts from each. A start takes much longer as the ring grows, so
  // larger factories get fewer.
  starts = (20 * 20 / @costs.size).clamp(1, @costs.size)
  orders = List.filled_by(starts, first => @improve(@start_from(first)))
  best = orders.min_by(order => @total(order)) else []
  if @total(best) == 0 or best.size > most_to_try_every_ring { return best }
  @ring_with_no_repeat(best[..1], best[1..]) else best
}

// Ten teams have 362,880 rings, and each further team multiplies that by ten or more.
const most_to_try_every_ring = 10

// Tries every way of going on from `path` through all that are `left`, and back to its start.
fn Staleness.ring_with_no_repeat(self, path: [Int], left: [Int]) -> List<Int>? {
  costs = @costs[path[path.size - 1]]
  if left.is_empty() and costs[path[0]] == 0 { return path }
  for next in left {
    if costs[next] > 0 { continue }

    // allow(may-not-terminate): each level has one fewer left, of at most ten.
    ring = @ring_with_no_repeat(path + [next], left.filter(it => it != next))
    if ring is not none { return ring }
  }

  none
}

fn Staleness.total(self, order: [Int]) -> Int {
  List.filled_by(order.size, i => @costs[order[i]][order[(i + 1) % order.size]]).sum()
}

// Goes from each team to the freshest host that's left.
fn Staleness.start_from(self, first: Int) -> List<Int> {
  var order: List<Int> = [first]
  var left = List.filled_by(@costs.size, i => i).filter(team => team != first)
  while left.min_by(host => @costs[order[order.size - 1]][host]) is some(found) {
    next = copy found
    left.retain(team => team != next)
    order.push(next)
  }

  order
}

// Exchanges neighboring stretches of the ring for as long as that lowers its cost.
fn Staleness.improve(self, take order: List<Int>) -> List<Int> {
  while @better_cuts(order) is some((a, b, c)) {
    order = order[..a] + order[b..c] + order[a..b] + order[c..]
  }

  order
}

// Finds stretches a..b and b..c that are worth exchanging. That changes only three visits.
fn Staleness.better_cuts(self, order: [Int]) -> (Int, Int, Int)? {
  for a in 1..order.size {
    for b in a + 1..order.size {
      for c in b + 1..=order.size {
        (from_a, from_b, from_c) =
          (@costs[order[a - 1]], @costs[order[b - 1]], @costs[order[c - 1]])
        (to_a, to_b, to_c) = (order[a], order[b], order[c % order.size])
        now = from_a[to_a] + from_b[to_b] + from_c[to_c]
        if from_a[to_b] + from_c[to_a] + from_b[to_c] < now { return (a, b, c) }
      }
    }
  }

  none
}

// ## Linking chains
// Choices can leave one ring no way to avoid a repeat that two rings would. So this starts from
// the freshest single ring, and tries the other ways of linking the chains for a fresher one.

// Trying every way for ten chains takes less than this. With more, the search may stop early.
const most_work = 20_000_000

type Linking {
  staleness: Staleness,
  sizes: List<Int>,       // how many teams each chain has
  links: List<Int> = [],  // the chain that each goes on to, as far as the search has got
  best: List<Int>,
  best_cost: Int,
  work: Int = 0,
}

// For each chain, the one that it goes on to, which may be itself.
fn freshest_links(take staleness: Staleness, take sizes: List<Int>) -> List<Int> {
  ring = staleness.freshest_ring()
  var best = List.filled(ring.size, 0)
  for i, chain in ring { best[chain] = ring[(i + 1) % ring.size] }

  var linking = Linking { best, best_cost: staleness.total(ring), staleness, sizes }
  linking.go_on(List.filled_by(ring.size, i => i), 0)
  linking.best
}

// `free` has the chains that no link leads to yet, and `cost` is that of the links so far.
fn Linking.go_on(edit self, free: [Int], cost: Int) {
  if @work > most_work { return }
  @work += free.size * free.size

  from = @links.size
  var least = cost
  for later in from..@sizes.size {
    allowed = free.filter(to => @allows(later, to))
    least += allowed.map(to => @staleness.costs[later][to]).min() else return
  }

  if least >= @best_cost { return }
  if free.is_empty() { (@best, @best_cost) = (@links, cost) }
  for to in free.filter(it => @allows(from, it)).sorted_by(it => @staleness.costs[from][it]) {
    @links.push(to)

    // allow(may-not-terminate): each level has a chain fewer, and `most_work` keeps it shallow.
    @go_on(free.filter(it => it != to), cost + @staleness.costs[from][to])
    @links.truncate(from)
  }
}

// A link mustn't close a ring of fewer than three teams.
fn Linking.allows(self, from: Int, to: Int) -> Bool {
  if to == from { return @sizes[from] >= 3 }
  @links.get(to) != from or @sizes[from] + @sizes[to] >= 3
}
