// What it costs to repeat a visit. The searches look for the round whose visits cost least.
import ../rota { Rota }

// A visit costs more for each time that it has been made, and a little more if that was lately.
// Last month's visits are costly, but not ruled out. With four teams only the reversed ring avoids
// them all, so two rings would alternate for good.
const older_cost = 10_000
const last_month_cost = 29_000

// One of the new round's teams. Looking these up is much quicker than comparing ids.
pub type TeamNumber = Int

// What the new round's teams did in the earlier ones.
pub type Staleness { numbers: Map<Text, TeamNumber>, past: List<PastRound> }

// `earlier` has the rotas of past rounds, oldest first.
pub fn Staleness.new(teams: [Text], earlier: [Rota]) -> Staleness {
  numbers = Map.of(List.filled_by(teams.size, i => i), i => (teams[i], i))
  Staleness { numbers, past: List.filled_by(earlier.size, i => PastRound(earlier, i, numbers)) }
}

pub fn Staleness.number_of(self, team_id: Str) -> TeamNumber { @numbers[team_id] }

// A visit that has never been made costs nothing, and any repeat costs more.
pub fn Staleness.cost_of(self, visitor: TeamNumber, host: TeamNumber) -> Int {
  repeats = @past.sum(round => if round.hosts[visitor] == host { round.repeat_cost } else { 0 })
  if repeats == 0 { 0 } else { repeats + @missed_shares(visitor, host) }
}

// A repeat is also charged its fair share of the rounds that either team wasn't in. Otherwise a new
// team would have years to catch up on, and the others wouldn't meet until it had.
fn Staleness.missed_shares(self, visitor: TeamNumber, host: TeamNumber) -> Int {
  @past.sum(round => if round.has[visitor] and round.has[host] { 0 } else { round.fair_share })
}

data PastRound {
  has: List<Bool>,           // by team
  hosts: List<TeamNumber?>,  // by visitor, and none unless both teams are in the new round
  repeat_cost: Int,          // of making one of its visits again
  fair_share: Int,           // an older visit's cost, spread over every host that it could have had
}

fn PastRound.new(earlier: [Rota], position: Int, numbers: Map<Text, TeamNumber>) -> PastRound {
  rota = earlier[position]
  var has = List.filled(numbers.size, false)
  var hosts: List<TeamNumber?> = List.filled(numbers.size, none)
  for visit in rota.visits() {
    visitor = numbers.get(visit.visitor) else continue
    has[visitor] = true
    hosts[visitor] = numbers.get(visit.host)
  }

  cost = older_cost + position
  PastRound {
    has,
    hosts,
    repeat_cost: if position == earlier.size - 1 { last_month_cost } else { cost },
    fair_share: cost / (rota.teams.size - 1),
  }
}
