import ./choices { teams_called }

fn teams_of(count: Int) -> List<Text> { List.filled_by(count, number => "team {number}") }

fn rotas_for(teams: [Text], months: Int) -> List<Rota> {
  var rotas = List<Rota>()
  for _ in 0..months {
    rotas.push(plan(teams, rotas) else panic("there are enough teams"))
  }

  rotas
}

expect plan([], []) is none and plan(["press"], []) is none

test "two teams visit each other" {
  expect rotas_for(["a", "b"], 2).all(rota => rota.host_of("a") == "b" and rota.host_of("b") == "a")
}

// The most teams that have the same host as they did the month before, in two years of rounds.
fn most_repeats(teams: [Text]) -> Int {
  rotas = rotas_for(teams, 24)
  var most = 0
  for month in 1..rotas.size {
    most = max(most, rotas[month].visits().count(visit => rotas[month - 1].visits().has(visit)))
  }

  most
}

test "no team has the same host two months running, apart from one team in four" {
  count = each(3..=12)
  expect most_repeats(teams_of(count)) == if count == 4 { 1 } else { 0 }
}

test "every team has seen every other's area within two months more than there are teams" {
  teams = teams_of(each(3..=12))
  pairs = rotas_for(teams, teams.size + 2).flat_map(rota => rota.visits())
  expect Set.of(pairs).size == teams.size * (teams.size - 1)
}

test "in a large factory, no visit is repeated within a year" {
  teams = teams_of(each(21, 30, 60))
  expect Set.of(rotas_for(teams, 12).flat_map(rota => rota.visits())).size == 12 * teams.size
}

test "teams may join and leave between rounds" (months: List<[Bool; 7]>) {
  var rotas = List<Rota>()
  for takes_part in months {
    teams = teams_among(takes_part)
    planned = plan(teams, rotas)
    expect planned?.teams.sorted() == if teams.size >= 2 { some(teams) } else { none }
    if planned is some(rota) { rotas.push(rota) }
  }
}

// Some months in which the same teams take part.
type Months = Int where 1 <= it <= 36
data Spell { takes_part: [Bool; 7], months: Months }
type Past = List<Spell> where it.size <= 4

fn teams_among(takes_part: [Bool]) -> List<Text> {
  List.filled_by(takes_part.size, i => i).filter(i => takes_part[i]).map(i => "team {i}")
}

test "whichever teams took part before, each soon sees every other's area" (
  past: Past,
  takes_part: [Bool; 7],
) {
  var rotas = List<Rota>()
  for spell in past {
    for _ in 0..spell.months {
      if plan(teams_among(spell.takes_part), rotas) is some(rota) { rotas.push(rota) }
    }
  }

  (teams, since) = (teams_among(takes_part), rotas.size)
  for _ in 0..3 * teams.size {
    if plan(teams, rotas) is some(rota) { rotas.push(rota) }
  }

  pairs = rotas[since..].flat_map(rota => rota.visits())
  expect Set.of(pairs).size == teams.size * (teams.size - 1)
}

// The last release in which no visit could be chosen planned these in turn. Each letter is a team.
const rings_before_choices: List<Text> = [
  "abcd", "adcb", "acdb", "abdc", "adbcef", "acbfed", "aebdfc", "acfde", "ab", "afbecdghi",
  "adcheifgb", "egfhdabci", "bgcehfd", "bdfaec", "debfca", "acfbed", "eaibhcgdjklmnopqrstuvwxf",
  "ageficdhbknljmoqprtsuwvx", "dcbihgafjxmpnqorusvtwkel",
]

test "with no choices, the visits are those that the release before choices would have planned" {
  var rotas = List<Rota>()
  for letters in rings_before_choices {
    expected = Rota { teams: teams_called(letters) }
    expect plan(expected.teams.sorted(), rotas) == expected
    rotas.push(expected)
  }
}
