// Choices can leave one ring no way to avoid a repeat that two rings would. So this tries the other
// ways of linking the chains, for one that's cheaper than the best single ring.
import ./chains { Chain, Chains, Links, Ring }

// Trying every way for ten chains takes less than this. With more, the search may stop early.
const most_work = 20_000_000

type Search {
  chains: Chains,
  begun: Links = Links { next: [] },  // from the first few chains, as far as the search has got
  best: Links,
  best_cost: Int,
  work: Int = 0,
}

// A chain may be linked to itself.
pub fn cheapest_links(take chains: Chains, to_beat: Ring) -> Links {
  (best, free) = (to_beat.links(), chains.all())
  var search = Search { best_cost: chains.cost_of(best), best, chains }
  search.go_on(free, 0)
  search.best
}

// `free` has the chains that no link leads to yet, and `cost` is that of the links so far.
fn Search.go_on(edit self, free: [Chain], cost: Int) {
  if @work > most_work { return }
  @work += free.size * free.size

  from = @begun.next.size
  var least = cost
  for later in from..@chains.count() {
    allowed = free.filter(to => @allows(later, to))
    least += allowed.map(to => @chains.link_costs[later][to]).min() else return
  }

  if least >= @best_cost { return }
  if free.is_empty() { (@best, @best_cost) = (@begun, cost) }
  for to in free.filter(it => @allows(from, it)).sorted_by(it => @chains.link_costs[from][it]) {
    @begun.next.push(to)

    // allow(may-not-terminate): each level has a chain fewer, and `most_work` keeps it shallow.
    @go_on(free.filter(it => it != to), cost + @chains.link_costs[from][to])
    @begun.next.truncate(from)
  }
}

// A link mustn't close a ring of fewer than three teams.
fn Search.allows(self, from: Chain, to: Chain) -> Bool {
  if to == from { return @chains.sizes[from] >= 3 }
  @begun.next.get(to) != from or @chains.sizes[from] + @chains.sizes[to] >= 3
}
