import ../choices { teams_called }

// Team d joined last month.
fn cost(visitor: Str, host: Str) -> Int {
  earlier = ["abc", "abc", "acb", "abcd"].map(letters => Rota { teams: teams_called(letters) })
  staleness = Staleness(teams_called("abcd"), earlier)
  staleness.cost_of(staleness.number_of(visitor), staleness.number_of(host))
}

test "a visit that has never been made costs nothing, however new its teams are" {
  expect cost("d", "b") == 0 and cost("a", "d") == 0
}

test "a repeat costs something for each time that it was made, and most for last month" {
  expect cost("a", "c") == 10_002
  expect cost("a", "b") == 10_000 + 10_001 + 29_000
}

test "a new team's repeat is also charged a share of each round that it missed" {
  expect cost("c", "d") == 29_000 + 10_000 / 2 + 10_001 / 2 + 10_002 / 2
}
