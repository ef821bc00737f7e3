// Finds a cheap ring by making a quick guess and improving it. That suits any number of chains, but
// can miss the cheapest.
import ./chains { Chain, Chains, Ring }

pub fn cheap_ring(chains: Chains) -> Ring {
  // Up to 20 chains, the search starts from each. A start takes much longer as the ring grows, so
  // larger factories get fewer.
  starts = (20 * 20 / chains.count()).clamp(1, chains.count())
  rings = List.filled_by(starts, first => improved(chains, guess_from(chains, first)))
  rings.min_by(ring => chains.cost_of(ring.links())) else panic("there's at least one start")
}

// Goes from each chain to the cheapest that's left.
fn guess_from(chains: Chains, first: Chain) -> Ring {
  var ring = Ring { order: [first] }, left = chains.all().filter(chain => chain != first)
  while left.min_by(to => chains.link_costs[ring.order[ring.order.size - 1]][to]) is some(found) {
    next = copy found
    left.retain(chain => chain != next)
    ring.order.push(next)
  }

  ring
}

// Exchanges neighboring stretches of the ring for as long as that lowers its cost.
fn improved(chains: Chains, take ring: Ring) -> Ring {
  while better_cuts(chains, ring) is some((a, b, c)) {
    ring.order = ring.order[..a] + ring.order[b..c] + ring.order[a..b] + ring.order[c..]
  }

  ring
}

// Finds stretches a..b and b..c that are worth exchanging. That changes only three links.
fn better_cuts(chains: Chains, ring: Ring) -> (Int, Int, Int)? {
  costs = chains.link_costs
  order = ring.order
  for a in 1..order.size {
    for b in a + 1..order.size {
      for c in b + 1..=order.size {
        (from_a, from_b, from_c) = (costs[order[a - 1]], costs[order[b - 1]], costs[order[c - 1]])
        (to_a, to_b, to_c) = (order[a], order[b], order[c % order.size])
        now = from_a[to_a] + from_b[to_b] + from_c[to_c]
        if from_a[to_b] + from_c[to_a] + from_b[to_c] < now { return (a, b, c) }
      }
    }
  }

  none
}
