expect has_no_repeats(["a", "b"]) and not has_no_repeats(["a", "b", "a"])

test "each team visits the next, and the last visits the first" {
  rota = Rota { teams: ["a", "b", "c"] }
  expect rota.visits().map(visit => "{visit.visitor}{visit.host}") == ["ab", "bc", "ca"]
  expect rota.visitor_of("a") == "c" and rota.host_of("d") is none
}

test "with several rings, the last of each visits its first" {
  rota = Rota { teams: ["a", "b", "c", "d", "e", "f", "g", "h", "i", "j"], breaks: [3, 7] }
  expect rota.visits().map(visit => "{visit.visitor}{visit.host}")
    == ["ab", "bc", "ca", "de", "ef", "fg", "gd", "hi", "ij", "jh"]
  expect rota.visits().all(visit => rota.visitor_of(visit.host) == visit.visitor)
}

test "each of several rings has at least three teams" {
  expect leaves_no_small_ring([], 2) and leaves_no_small_ring([3, 6], 9)
  too_small: List<List<Int>> = [[0], [2], [7], [9], [3, 5], [5, 3]]
  expect too_small.all(breaks => not leaves_no_small_ring(breaks, 9))
}
