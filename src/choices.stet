// The visits that a coordinator has chosen for a round, and whether any rota could have them all.

// The host's id, by the visitor's.
pub type Choices = Map<Text, Text>

// Why no rota could. Each case has the ids of the teams at fault.
pub type Clash =
  | not_taking_part(List<Text>)
  | own_area(Text)
  | same_host(one: Text, other: Text, host: Text)
  | each_other(Text, Text)
  | left_over(List<Text>)  // The rest are in closed rings, and these are too few for another.

// Some teams, each of which was chosen to visit the next.
pub type Run = List<Text>

// Every team is in just one run. The last team of a ring was chosen to visit its first. The last
// of a chain has no host yet, and the first has no visitor. A team that no choice names is a chain.
pub data Runs { rings: List<Run>, chains: List<Run> }

// Each ring starts from whichever of its teams is first in `teams`.
pub fn runs(teams: [Text], chosen: Choices) -> Runs {
  check_each_visit(teams, chosen)
  hosts = Set.of(chosen.values())
  chains = teams.filter(team => not hosts.has(team)).map(first => run_from(first, chosen))
  in_chains = chains.flat_map(chain => chain)

  var rings = List<Run>(), placed = Set.of(in_chains)
  for team in teams {
    if placed.has(team) { continue }
    ring = run_from(team, chosen)
    for member in ring { placed.add(member) }
    rings.push(ring)
  }

  if not rings.is_empty() and in_chains.size is 1 | 2 { fail Clash.left_over(in_chains) }
  Runs { rings, chains }
}

fn check_each_visit(teams: [Text], chosen: Choices) {
  absent = Set.of(chosen.keys() + chosen.values()).into_list().filter(team => not teams.has(team))
  if not absent.is_empty() { fail Clash.not_taking_part(absent) }

  var visitors = Map<Text, Text>()  // by host
  for visitor, host in chosen {
    if host == visitor { fail Clash.own_area(visitor) }
    if visitors.get(host) is some(one) { fail Clash.same_host(one, visitor, host) }
    if teams.size >= 3 and chosen.get(host) == visitor { fail Clash.each_other(visitor, host) }
    visitors[host] = visitor
  }
}

// No two teams have the same host, so the only one that this can come back to is the first.
fn run_from(first: Str, chosen: Choices) -> Run {
  var run: Run = [first]
  while chosen.get(run[run.size - 1]) is some(host) and host != first { run.push(host) }
  run
}
