// These tests break each rule in rules.stet on purpose. The mutations never do, so nothing else
// would notice if a rule were weakened or removed.

fn team_called(name: TeamName) -> Team { Team { name, area: "Hall 1" } }

fn factory() -> State {
  var sample = State {}
  sample.teams.insert("press", team_called("Press"))
  sample.placements.insert("aki", "press")
  sample
}

// Returns whether the rules let `user_id` make this edit. Only "boss" is a coordinator.
fn allows(before: State, user_id: Str, make_edit: fn(edit State)) -> Bool {
  role = if user_id == "boss" { Role.coordinator } else { Role.member }
  var after = copy before, tx = saved_state.fake_tx(user_id, Moment.epoch(), role.rank())
  make_edit(edit after)
  saved_state.run_rules(before, after, edit tx)
  tx.broken_rule is none
}

test "only a coordinator can set someone else's name" {
  expect allows(factory(), each("aki", "boss"), db => db.names.put("aki", "Aki"))
  expect not allows(factory(), "ben", db => db.names.put("aki", "Aki"))
}

test "only a coordinator changes a team, and none is removed" {
  id = each("press", "new")
  expect allows(factory(), "boss", db => db.teams.put(id, team_called("Stamping")))
  expect not allows(factory(), "aki", db => db.teams.put(id, team_called("Stamping")))
  expect not allows(factory(), "boss", db => db.teams.remove("press"))
}

test "only a coordinator says who is on a team" {
  expect allows(factory(), "boss", db => db.placements.put("new", "press"))
  expect not allows(factory(), "new", db => db.placements.put("new", "press"))
  expect not allows(factory(), "aki", db => db.placements.remove("aki"))
}

test "only a coordinator changes the checklist" {
  shorter = criteria.five_s.filter(criterion => criterion.id != 1)
  expect allows(factory(), "boss", db => { db.checklist = shorter })
  expect not allows(factory(), "aki", db => { db.checklist = shorter })
}
