// What the searches work on. A chain is some teams that chosen visits have joined, or one team that
// no choice names. Linking it to a chain sends its last team to visit that one's first.
import ../choices { Run }
import ./staleness { Staleness }

// A chain's position in the list that the Chains were made from.
pub type Chain = Int

pub type Chains {
  pub readonly sizes: List<Int>,             // how many teams each has
  pub readonly link_costs: List<List<Int>>,  // by the chain that's linked from, and then to
}

pub fn Chains.new(runs: [Run], staleness: Staleness) -> Chains {
  firsts = runs.map(run => staleness.number_of(run[0]))
  lasts = runs.map(run => staleness.number_of(run[run.size - 1]))
  Chains {
    sizes: runs.map(run => run.size),
    link_costs: lasts.map(visitor => firsts.map(host => staleness.cost_of(visitor, host))),
  }
}

pub fn Chains.count(self) -> Int { @sizes.size }

pub fn Chains.all(self) -> List<Chain> { List.filled_by(@sizes.size, chain => chain) }

// Has every chain once. Each is linked to the next, and the last to the first.
pub data Ring { order: List<Chain> }

// Links that may make several rings. `next` is by the chain that's linked from.
pub data Links { next: List<Chain> }

pub fn Ring.links(self) -> Links {
  var next = List.filled(@order.size, 0)
  for i, chain in @order { next[chain] = @order[(i + 1) % @order.size] }
  Links { next }
}

pub fn Chains.cost_of(self, links: Links) -> Int {
  @all().sum(from => @link_costs[from][links.next[from]])
}
