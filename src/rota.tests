expect has_no_repeats(["a", "b"]) and not has_no_repeats(["a", "b", "a"])

test "each team visits the next, and the last visits the first" {
  rota = Rota { teams: ["a", "b", "c"] }
  expect rota.visits().map(visit => "{visit.visitor}{visit.host}") == ["ab", "bc", "ca"]
  expect rota.visitor_of("a") == "c" and rota.host_of("d") is none
}
