// Each letter is a team.
pub fn teams_called(letters: Str) -> List<Text> {
  List.filled_by(letters.size, i => "{Char(letters[i])}")
}

// In "ab cd", a visits b and c visits d.
pub fn choosing(pairs: Str) -> Choices {
  Map.of(pairs.words().list().map(teams_called), pair => (pair[0], pair[1]))
}

test "choices join teams into closed rings and open chains" {
  expect runs(teams_called("abcdefgh"), choosing("fd hc db bf ce")) == Runs {
    rings: [teams_called("bfd")],
    chains: [teams_called("a"), teams_called("g"), teams_called("hce")],
  }
}

test "two teams may be chosen to visit each other only if there are no more" {
  expect runs(teams_called("ab"), choosing("ab ba")).rings == [teams_called("ab")]
  expect runs(teams_called(each("abc", "abcde")), choosing("ab ba")) fails Clash.each_other(
    "a",
    "b",
  )
}

test "a clash names the teams at fault" {
  (four, five) = (teams_called("abcd"), teams_called("abcde"))
  expect runs(four, choosing("xa by cx")) fails e and e == :not_taking_part(teams_called("xy"))
  expect runs(four, choosing("ab cc")) fails Clash.own_area("c")
  expect runs(four, choosing("ad bc cd")) fails Clash.same_host("a", "c", "d")
  expect runs(four, choosing("ab bc ca")) fails e and e == :left_over(teams_called("d"))
  expect runs(five, choosing(each("ab bc ca", "ab bc ca de"))) fails e
    and e == :left_over(teams_called("de"))
}

// ## A plain model, which knows nothing of rings

// Every way of sending each team somewhere that SPEC.md allows.
pub fn all_allowed(teams: [Text]) -> List<Choices> {
  var ways: List<Choices> = [Map()]
  for visitor in teams {
    var longer = List<Choices>()
    for way in ways {
      for host in teams {
        is_mutual = teams.size >= 3 and way.get(host) == visitor
        if host == visitor or way.values().has(host) or is_mutual { continue }
        var added = copy way
        added[visitor] = host
        longer.push(added)
      }
    }

    ways = longer
  }

  ways
}

pub fn has_all(way: Choices, chosen: Choices) -> Bool {
  chosen.all((visitor, host) => way.get(visitor) == host)
}

// Each digit of `number` gives a team its host, or none.
pub fn numbered_choices(teams: [Text], number: Int) -> Choices {
  var chosen = Choices(), rest = number
  for visitor in teams {
    if teams.get(rest % (teams.size + 1)) is some(host) { chosen[visitor] = host }
    rest /= teams.size + 1
  }

  chosen
}

test "with up to six teams, choices clash just when no allowed round has them all" {
  set_time_limit(2m)
  teams = teams_called("abcdef"[..each(2..=6)])
  ways = all_allowed(teams)
  for number in 0..(teams.size + 1).pow(teams.size) {
    chosen = numbered_choices(teams, number)
    found = some(runs(teams, chosen)) catch _ { none }
    expect (found is not none) == ways.any(way => has_all(way, chosen))
  }
}
