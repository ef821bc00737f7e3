import random
import ./choices { all_allowed, choosing, has_all, teams_called }
import ./rota { Visit }

fn teams_of(count: Int) -> List<Text> { List.filled_by(count, number => "team {number}") }

fn rotas_for(teams: [Text], months: Int) -> List<Rota> {
  var rotas = List<Rota>()
  for _ in 0..months {
    rotas.push(assign(teams, rotas) else panic("there are enough teams"))
  }

  rotas
}

expect assign([], []) is none and assign(["press"], []) is none

test "two teams visit each other" {
  expect rotas_for(["a", "b"], 2).all(rota => rota.host_of("a") == "b" and rota.host_of("b") == "a")
}

// The most teams that have the same host as they did the month before, in two years of rounds.
fn most_repeats(teams: [Text]) -> Int {
  rotas = rotas_for(teams, 24)
  var most = 0
  for month in 1..rotas.size {
    most = max(most, rotas[month].visits().count(visit => rotas[month - 1].visits().has(visit)))
  }

  most
}

test "no team has the same host two months running, apart from one team in four" {
  count = each(3..=12)
  expect most_repeats(teams_of(count)) == if count == 4 { 1 } else { 0 }
}

test "every team has seen every other's area within two months more than there are teams" {
  teams = teams_of(each(3..=12))
  pairs = rotas_for(teams, teams.size + 2).flat_map(rota => rota.visits())
  expect Set.of(pairs).size == teams.size * (teams.size - 1)
}

test "in a large factory, no visit is repeated within a year" {
  teams = teams_of(each(21, 30, 60))
  expect Set.of(rotas_for(teams, 12).flat_map(rota => rota.visits())).size == 12 * teams.size
}

test "teams may join and leave between rounds" (months: List<[Bool; 7]>) {
  var rotas = List<Rota>()
  for takes_part in months {
    teams = teams_among(takes_part)
    assigned = assign(teams, rotas)
    expect assigned?.teams.sorted() == if teams.size >= 2 { some(teams) } else { none }
    if assigned is some(rota) { rotas.push(rota) }
  }
}

// Some months in which the same teams take part.
type Months = Int where 1 <= it <= 36
data Spell { takes_part: [Bool; 7], months: Months }
type Past = List<Spell> where it.size <= 4

fn teams_among(takes_part: [Bool]) -> List<Text> {
  List.filled_by(takes_part.size, i => i).filter(i => takes_part[i]).map(i => "team {i}")
}

test "whichever teams took part before, each soon sees every other's area" (
  past: Past,
  takes_part: [Bool; 7],
) {
  var rotas = List<Rota>()
  for spell in past {
    for _ in 0..spell.months {
      if assign(teams_among(spell.takes_part), rotas) is some(rota) { rotas.push(rota) }
    }
  }

  (teams, since) = (teams_among(takes_part), rotas.size)
  for _ in 0..3 * teams.size {
    if assign(teams, rotas) is some(rota) { rotas.push(rota) }
  }

  pairs = rotas[since..].flat_map(rota => rota.visits())
  expect Set.of(pairs).size == teams.size * (teams.size - 1)
}

// Earlier releases assigned each of these lists in turn, for teams that never changed. Each letter
// is a team.
const steady_rings: List<List<Text>> = [
  ["abc", "acb", "abc", "acb", "abc"],
  ["abcd", "adcb", "acdb", "abdc", "adbc", "acbd"],
  [
    "abcde", "acbed", "adceb", "bdeca", "acdbe", "aedcb",
    "adebc",
  ],
  [
    "abcdef", "acbdfe", "aecfdb", "dcafbe", "aebfcd", "adbcef",
    "acbdfe", "abfdec",
  ],
  [
    "abcdefg", "adfegcb", "acebdgf", "aecfbgd", "afdcgbe", "agedbfc",
    "abcdefg", "adfegcb", "acebdgf",
  ],
  [
    "abcdefgh", "afegcbhd", "acebdfhg", "adhbgecf", "ahedgbfc", "agdchfbe",
    "aehcgfdb", "abcdefgh", "afegcbhd", "acebdfhg",
  ],
  [
    "abcdefghi", "acbdfegih", "afbhgdiec", "adbehcfig", "ahdgfceib", "agbifdche",
    "bfaicgedh", "aebgcidfh", "bhfgiecda", "fbdeghiac", "afeihgdbc",
  ],
  [
    "abcdefghij", "adfegihjcb", "afhciebdjg", "acedbfigjh", "ajecgdhfbi", "bheagcjfdi",
    "ahbejidgfc", "aicfjbgehd", "aegbjdchif", "abcdfeihgj", "adefgijhcb", "bdjcghafie",
  ],
  [
    "abcdefghijk", "afegihjcbkd", "aebdfhgjikc", "adbfigkhcej", "ahedkibjgcf", "acjhdifkgbe",
    "aicgekfjdhb", "bidgajehfck", "agfdjbhkeci", "akjiefbgdch", "abcdeihjfgk", "bkdafeghijc",
    "aebdfhgikcj",
  ],
  [
    "abcdefghijklmnopqrstuvwx", "acbdfegihjlkmonprqsutvxw", "afbhgjiknlompsqtruwvdxec",
    "ahcfibgkjmlnqorptsvuxdwe", "adbehfcglimjnkoqpurtwsxv", "akfdgchmiljosnrvpwquetxb",
  ],
]

test "while every round has the same teams and no choices, the visits are as in earlier releases" {
  expected = steady_rings[each(0..steady_rings.size)].map(letters => in_one_ring(letters))
  for month, rota in expected {
    expect assign_around(rota.teams.sorted(), expected[..month], Map()) == rota
  }
}

// ## Chosen visits

fn in_one_ring(letters: Str) -> Rota { Rota { teams: teams_called(letters) } }

fn assigned_around(letters: Str, earlier: [Rota], pairs: Str) -> Text {
  rota =
    assign_around(teams_called(letters), earlier, choosing(pairs)) else panic("there are enough")
  rota.visits().map(visit => "{visit.visitor}{visit.host}").join(" ")
}

test "a chosen visit may repeat last month's, and the others avoid it" {
  expect assigned_around("abcd", [in_one_ring("abcd")], "ab") == "ab bd dc ca"
}

test "two teams can be chosen to visit each other" {
  expect assigned_around("ab", [], each("ab", "ba", "ba ab")) == "ab ba"
}

test "choices may close a ring, and the other teams then get one of their own" {
  expect assigned_around("abcdef", [in_one_ring("abcdef")], "ac ce ea") == "ac ce ea bd df fb"
  expect assigned_around("abcdef", [], "fe ed df cb ba ac") == "ac cb ba df fe ed"
}

test "the app makes separate rings only if that repeats less" {
  expect assigned_around("abcdef", [], "ab bc de ef") == "ab bc cd de ef fa"
  expect assigned_around("abcdef", [in_one_ring("abcdef")], "ab bc de ef") == "ab bc ca de ef fd"
}

// What the visits repeat, when the same teams have been in every round. One of last month's counts
// as nearly three older ones.
fn repeats(way: Choices, past: [Choices]) -> Int {
  var total = 0
  for month, earlier in past {
    weight = if month == past.size - 1 { 29 } else { 10 }
    total += weight * way.count((visitor, host) => earlier.get(visitor) == host)
  }

  total
}

// A month's choices are some of the visits of one allowed round.
data Picks { way: u16, is_chosen: [Bool; 7] }
type Year = List<Picks> where it.size <= 12

test "around any choices, no allowed round would have repeated less" (year: Year) {
  set_time_limit(2m)
  teams = teams_of(each(3..=7))
  ways = all_allowed(teams)
  var rotas = List<Rota>(), past = List<Choices>()
  for picks in year {
    var chosen = copy ways[Int(picks.way) % ways.size]
    chosen.retain((visitor, _) => picks.is_chosen[teams.find(visitor) else never])
    rota = assign_around(teams, rotas, chosen) else panic("there are enough teams")
    assigned = Map.of(rota.visits(), visit => (visit.visitor, visit.host))
    candidates = ways.filter(way => has_all(way, chosen))
    expect candidates.has(assigned)
    if not chosen.is_empty() {
      expect repeats(assigned, past) == candidates.map(way => repeats(way, past)).min()
    }

    rotas.push(rota)
    past.push(assigned)
  }
}

test "in a large factory, only the chosen visit is repeated within a year" {
  teams = teams_of(each(21, 30, 60))
  chosen = Map.of([teams[5]], visitor => (visitor, teams[2]))
  var rotas = List<Rota>()
  for _ in 0..12 {
    rotas.push(assign_around(teams, rotas, chosen) else panic("there are enough"))
  }

  expect Set.of(rotas.flat_map(rota => rota.visits())).size == 12 * (teams.size - 1) + 1
}

// ## Needless repeats

// The visits that the app assigned, and that had been made before.
fn repeated_in(rota: Rota, earlier: [Rota], chosen: Choices) -> List<Visit> {
  rota.visits().filter(visit => {
    not chosen.has(visit.visitor) and earlier.any(it => it.host_of(visit.visitor) == visit.host)
  })
}

// This draws an allowed round first, and then a past with any teams and visits but the ones that
// the app would have to assign. A long past leaves that round as the only one with no repeat.
test "with up to ten teams, nothing is repeated if some allowed round repeats nothing" (seed: u32) {
  set_time_limit(2m)
  (teams, has_choices) = (teams_of(each(2..=10)), each(false, true))
  var rng = random.new(seed), order = copy teams, chosen = Choices()
  rng.shuffle(edit order)
  is_split = has_choices and teams.size >= 6 and rng.below(2) == 0
  allowed = Rota {
    teams: order,
    breaks: if is_split { [3 + rng.below(teams.size - 5)] } else { [] },
  }

  for i, visit in allowed.visits() {
    if has_choices and (i == 0 or rng.below(4) == 0) { chosen[visit.visitor] = visit.host }
  }

  var earlier = List<Rota>(), everyone = teams_of(teams.size + 2)
  for _ in 0..rng.below(15 * teams.size) {
    rng.shuffle(edit everyone)
    past = Rota { teams: everyone[..2 + rng.below(everyone.size - 1)] }
    if repeated_in(allowed, [past], chosen).is_empty() { earlier.push(past) }
  }

  rota = assign_around(teams, earlier, chosen) else panic("there are enough teams")
  expect repeated_in(rota, earlier, chosen) == []
  expect has_choices or rota.breaks.is_empty()
}

test "a large factory that doubles in size repeats nothing" {
  count = each(6, 10, 30)
  (teams, earlier) = (teams_of(2 * count), rotas_for(teams_of(count), count + 3))
  chosen = Map.of(teams[..each(0, 1)], visitor => (visitor, teams[1]))
  rota = assign_around(teams, earlier, chosen) else panic("there are enough teams")
  expect repeated_in(rota, earlier, chosen) == []
}
