expect has_no_repeats(["a", "b"]) and not has_no_repeats(["a", "b", "a"])

test "each team visits the next, and the last visits the first" {
  ring = Ring { teams: ["a", "b", "c"] }
  expect ring.visits().map(visit => "{visit.visitor}{visit.host}") == ["ab", "bc", "ca"]
  expect ring.visitor_of("a") == "c" and ring.host_of("d") is none
}
