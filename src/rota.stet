// Who visits whom in a round. The teams stand in a ring, and each visits the next. Chosen visits
// may call for several rings, and then each has at least three teams. The rules about visits all
// follow from that shape, so no way of choosing the rings can break them.

// `teams` goes ring by ring, and `breaks` has the position at which each begins, after the first.
pub data Rota { teams: List<Text>, breaks: List<Int> = [] }
  where @teams.size >= 2 and has_no_repeats(@teams) and leaves_no_small_ring(@breaks, @teams.size)

fn leaves_no_small_ring(breaks: [Int], team_count: Size) -> Bool {
  breaks.all(at => 3 <= at <= team_count - 3)
    and breaks.all(at => breaks.all(later => later <= at or later - at >= 3))
}

fn has_no_repeats(teams: [Text]) -> Bool {
  claim result == every i in 0..teams.size {
    every j in 0..i { teams[i] != teams[j] }
  }

  for i, team in teams {
    if teams[..i].has(team) { return false }
  }

  true
}

// Where the ring that has this position starts, and where the next would.
fn Rota.ring_around(self, position: Int) -> (Int, Int) {
  start = @breaks.filter(at => at <= position).max() else 0
  end = @breaks.filter(at => at > position).min() else @teams.size
  (start, end)
}

// The team that `visitor` inspects, or none if it isn't in the round.
pub fn Rota.host_of(self, visitor: Str) -> Text? {
  position = try @teams.find_where(team => team == visitor)
  (start, end) = @ring_around(position)
  @teams[if position == end - 1 { start } else { position + 1 }]
}

// The team that inspects `host`, or none if it isn't in the round.
pub fn Rota.visitor_of(self, host: Str) -> Text? {
  position = try @teams.find_where(team => team == host)
  (start, end) = @ring_around(position)
  @teams[if position == start { end - 1 } else { position - 1 }]
}

pub data Visit { visitor: Text, host: Text }

pub fn Rota.visits(self) -> List<Visit> {
  claim result.size == @teams.size
  claim every i in 0..result.size {
    result[i].visitor == @teams[i] and @host_of(@teams[i]) == result[i].host
  }

  @teams.map(visitor => Visit { visitor, host: @host_of(visitor) else panic("it's in the round") })
}

// ## The brief's rules, for every rota

pub proof fn nobody_inspects_their_own_area(rota: Rota, team: Text) {
  claim rota.host_of(team) != team
}

pub proof fn no_two_inspect_each_other(rota: Rota, one: Text, other: Text) {
  claim if rota.teams.size >= 3 and rota.host_of(one) == other { rota.host_of(other) != one }
}

pub proof fn every_team_makes_one_visit(rota: Rota, team: Text) {
  claim rota.teams.has(team) == (rota.host_of(team) is some(host) and rota.teams.has(host))
}

pub proof fn every_team_receives_one_visit(rota: Rota, team: Text, other: Text) {
  claim rota.teams.has(team) == (rota.visitor_of(team) is not none)
  claim (rota.host_of(other) == team) == (rota.visitor_of(team) == other)
}
