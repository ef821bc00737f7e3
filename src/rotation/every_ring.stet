// Tries every ring of a few chains, for one that repeats no visit.
import ./chains { Chain, Chains, Ring }

// Ten chains have 362,880 rings, and each further one multiplies that by ten or more.
const most_chains = 10

// Tries `guess` first, and then the rings that begin most like it. Returns none if every ring
// repeats a visit, or if there are too many to try.
pub fn with_no_repeat(chains: Chains, guess: Ring) -> Ring? {
  if chains.count() > most_chains { return none }
  finished(chains, UnfinishedRing { placed: guess.order[..1], left: guess.order[1..] })
}

// The links between the chains that have been placed repeat nothing.
data UnfinishedRing { placed: List<Chain>, left: List<Chain> }

fn UnfinishedRing.then(self, next: Chain) -> UnfinishedRing {
  UnfinishedRing { placed: @placed + [next], left: @left.filter(chain => chain != next) }
}

fn finished(chains: Chains, begun: UnfinishedRing) -> Ring? {
  UnfinishedRing { placed, left } = begun
  costs = chains.link_costs[placed[placed.size - 1]]
  if left.is_empty() and costs[placed[0]] == 0 { return Ring { order: placed } }
  for next in left {
    // allow(may-not-terminate): each level has one fewer left, of at most ten.
    if costs[next] == 0 and finished(chains, begun.then(next)) is some(ring) { return ring }
  }

  none
}
