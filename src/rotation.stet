// Chooses each round's rota, so that over the months every area is seen by many different teams.
// That's what lets their strictness be compared.
//
// Moving everyone along by a fixed step wouldn't do. With four teams, a step of two makes pairs
// inspect each other, and without it two of the teams never see an area that the other two do.
// Instead, rotation/staleness.stet says what each visit costs, and the searches in that folder look
// for a cheap round.
import ./choices { Choices, Run }
import ./rota { Rota }
import ./rotation/chains { Chains, Links, Ring }
import ./rotation/every_ring
import ./rotation/improving
import ./rotation/linking
import ./rotation/staleness { Staleness }

// `earlier` has the rotas of past rounds, oldest first. Returns none for fewer than two teams.
pub fn assign(teams: [Text], earlier: [Rota]) -> Rota? {
  claim if result is some(rota) { is_permutation(rota.teams, teams) } else { teams.size < 2 }

  if teams.size < 2 { return none }
  rota_of(teams, [one_ring(teams, earlier)])
}

// The same, with some visits already chosen. Fails with a Clash if no rota could have them all.
pub fn assign_around(teams: [Text], earlier: [Rota], chosen: Choices) -> Rota? {
  claim if chosen.is_empty() { succeeds and result == assign(teams, earlier) }
  claim if succeeds {
    if result is some(rota) {
      is_permutation(rota.teams, teams)
        and every visitor, host in chosen { rota.host_of(visitor) == host }
    } else {
      teams.size < 2
    }
  }

  if chosen.is_empty() { return assign(teams, earlier) }
  rota = rota_of(teams, rings_around(teams, earlier, chosen))
  if not chosen.all((visitor, host) => rota.host_of(visitor) == host) {
    panic("the search only gives hosts to teams that have none")
  }

  rota
}

// A search only says how to sort the teams, so no mistake in it could lose or repeat one.
fn rota_of(teams: [Text], rings: [Run]) -> Rota {
  order = rings.flat_map(ring => ring)
  Rota {
    teams: teams.sorted_by(team => order.find(team) else order.size),
    breaks: List.filled_by(rings.size - 1, i => rings[..i + 1].sum(ring => ring.size)),
  }
}

// With no choices, each team is a chain by itself.
fn one_ring(teams: [Text], earlier: [Rota]) -> Run {
  chains = Chains(teams.map(team => [team]), Staleness(teams, earlier))
  best_ring(chains).order.map(chain => teams[chain])
}

// Keeps the rings that the choices close, and links up the chains that they leave.
fn rings_around(teams: [Text], earlier: [Rota], chosen: Choices) -> List<Run> {
  runs = choices.runs(teams, chosen)
  if runs.chains.is_empty() { return runs.rings }

  chains = Chains(runs.chains, Staleness(teams, earlier))
  ring = best_ring(chains)
  every_visit = with_links(chosen, runs.chains, linking.cheapest_links(chains, ring))
  choices.runs(teams, every_visit).rings catch _ { panic("no link makes a ring that's too small") }
}

// A ring that repeats nothing, if trying every one finds that, or else a cheap one.
fn best_ring(chains: Chains) -> Ring {
  cheap = improving.cheap_ring(chains)
  every_ring.with_no_repeat(chains, cheap) else cheap
}

// The choices that there would be if the visit that each link stands for had been chosen too.
fn with_links(take chosen: Choices, chains: [Run], links: Links) -> Choices {
  for from, to in links.next { chosen[chains[from][chains[from].size - 1]] = chains[to][0] }
  chosen
}
