// Who visits whom in a round. The teams stand in a ring, and each visits the next. The rules about
// visits all follow from that shape, so no way of choosing a ring can break them.

pub data Rota { teams: List<Text> } where @teams.size >= 2 and has_no_repeats(@teams)

fn has_no_repeats(teams: [Text]) -> Bool {
  claim result == every i in 0..teams.size {
    every j in 0..i { teams[i] != teams[j] }
  }

  for i, team in teams {
    if teams[..i].has(team) { return false }
  }

  true
}

// The team that `visitor` inspects, or none if it isn't in the round.
pub fn Rota.host_of(self, visitor: Str) -> Text? {
  position = try @teams.find_where(team => team == visitor)
  @teams[if position == @teams.size - 1 { 0 } else { position + 1 }]
}

// The team that inspects `host`, or none if it isn't in the round.
pub fn Rota.visitor_of(self, host: Str) -> Text? {
  position = try @teams.find_where(team => team == host)
  @teams[if position == 0 { @teams.size - 1 } else { position - 1 }]
}

pub data Visit { visitor: Text, host: Text }

pub fn Rota.visits(self) -> List<Visit> {
  claim result.size == @teams.size
  claim every i in 0..result.size {
    result[i].visitor == @teams[i] and @host_of(@teams[i]) == result[i].host
  }

  @teams.map(visitor => Visit { visitor, host: @host_of(visitor) else panic("it's in the round") })
}

// ## The brief's rules, for every ring

pub proof fn nobody_inspects_their_own_area(rota: Rota, team: Text) {
  claim rota.host_of(team) != team
}

pub proof fn no_two_inspect_each_other(rota: Rota, one: Text, other: Text) {
  claim if rota.teams.size >= 3 and rota.host_of(one) == other { rota.host_of(other) != one }
}

pub proof fn every_team_makes_one_visit(rota: Rota, team: Text) {
  claim rota.teams.has(team) == (rota.host_of(team) is some(host) and rota.teams.has(host))
}

pub proof fn every_team_receives_one_visit(rota: Rota, team: Text, other: Text) {
  claim rota.teams.has(team) == (rota.visitor_of(team) is not none)
  claim (rota.host_of(other) == team) == (rota.visitor_of(team) == other)
}
