import calls { Edit }
import server/access_test { Customer }
import server/scenarios { Reply, TestClient, anonymous }
import server/two_worlds
import ./account { joined, signed_in }
import ./closing
import ./factory { Factory, after_two_rounds, day, filled_in, with_teams }
import ./fixes
import ./fixing { new_seal, plan_and_do, send_done, send_plan, welds_work, work_for }
import ./ideas
import ./main { play }
import ./people { id_of, invited }
import ./sheets { Sheet, VerdictLine }
import ./reports
import ./rounds
import ./teams { TeamDetails }

// ## Roles

// Each list names what a kind of person may use, so a route that's added later is refused too.
const refused_to_strangers = """
  /_calls/* except /_calls/account/* /_calls/reset/* /_calls/session /_calls/sign_out
  """

const refused_while_waiting = """
  /_calls/* except /_calls/account/* /_calls/reset/* /_calls/session /_calls/sign_out
  /_calls/teams/list /_calls/checklist/current /_calls/rounds/this_month
  /_calls/download/* /_calls/ideas/board /_calls/strictness/* /_calls/results/* /_calls/reports/*
  /_calls/fixes/* /_calls/plans/owners
  """

const refused_to_members = """
  /_calls/* except /_calls/account/* /_calls/reset/* /_calls/session /_calls/sign_out
  /_calls/teams/list /_calls/checklist/current /_calls/rounds/this_month /_calls/sheets/*
  /_calls/download/* /_calls/ideas/* /_calls/strictness/* /_calls/results/* /_calls/reports/*
  /_calls/fixes/* /_calls/plans/*
  """

const refused_to_coordinators = """
  /_calls/people/* except /_calls/people/list /_calls/people/invite /_calls/people/withdraw
  /_calls/people/set_disabled /_calls/people/set_team /_calls/people/would_wait
  """

// This finds each export by itself. Everyone on a team works on the same records, so it tests the
// roles, and the tests of secrets below cover what teams can't see of each other.
test "each route refuses those who may not use it" with scenarios {
  set_time_limit(5m)
  access_test.run(play_during_a_round, set_up_users, [:shared("/*")])
}

fn play_during_a_round(scene: fn()) {
  play(() => {
    plant = with_teams()
    for month in ["2027-02", "2027-03"] {
      round_id = plant.open(month)
      for crew in plant.crews { plant.hand_in(round_id, crew.name, [2, 2, 3, 4, 5]) }
      plant.close(round_id)
    }

    _ = plant.open("2027-04")
    scene()
  })
}

// This is called for each of two users, on one server.
fn set_up_users(name: Str) -> Customer {
  (admin, stranger, signed_out) = (signed_in("admin"), joined("new-{name}"), joined("old-{name}"))
  expect signed_out.post("/_calls/sign_out", "").status() == 204
  round = admin.send(Server.rounds.this_month()).round else panic("one is open")
  team_id = round.visits[0].visitor.id
  (member, member_id) = invited(name, team_id: team_id)
  (clerk, _) = invited("clerk-{name}", :coordinator)
  (leaver, leaver_id) = invited("left-{name}", :coordinator, team_id)
  admin.send(Server.people.set_disabled(leaver_id, true))
  (dropped, dropped_id) = invited("dropped-{name}", team_id: team_id)
  _ = admin.send(Server.people.set_team(dropped_id, Edit.of(team_id, none)))
  (mover, mover_id) = invited("moved-{name}", team_id: team_id)
  _ = admin.send(Server.people.set_team(mover_id, Edit.of(team_id, round.visits[0].host.id)))

  saved = member.send(Server.sheets.ours(round.id)).sheet
  verdicts = saved.verdicts.map(line => VerdictLine { ..line, verdict: :fixed })
  change = Edit.of(saved, Sheet { ..filled_in([3; 5], "By {name}"), verdicts })
  _ = member.send(Server.sheets.save(round.id, change, :keep_draft))

  // The test can't make up a fix's id by itself.
  send_plan(member, work_for(member, team_id, "Sort"), new_seal(member_id))
  send_done(member, work_for(member, team_id, "Sort"))
  Customer {
    people: [copy member],
    staff: [admin, copy clerk],
    staff_only: [
      "/_calls/people/*", "/_calls/teams/add", "/_calls/teams/update", "/_calls/checklist/update",
      "/_calls/rounds/open", "/_calls/rounds/set_due", "/_calls/closing/*",
    ],
    refused: [
      (signed_out, "/_calls/account/me"),
      (leaver, refused_to_strangers),
      (stranger, refused_to_strangers),
      (dropped, refused_to_strangers),
      (mover, refused_while_waiting),
      (member, refused_to_members),
      (clerk, refused_to_coordinators),
    ],
  }
}

// ## Secrets
// Each of these plays a scene twice, changing only a secret, and fails if any route then sends an
// outsider something different.

test "no other team, and no coordinator, can tell what a sheet says while its round is open"
    with scenarios {
  set_time_limit(5m)
  intent = each(sheets.Intent.keep_draft, :hand_in)
  two_worlds.run(play, worlds => {
    plant = after_two_rounds()
    (round_id, press) = (plant.open("2027-04"), plant.member("Press"))
    expect press.send(Server.sheets.ours(round_id)).host.name == "Weld"
    blank = press.send(Server.sheets.ours(round_id)).sheet
    (harsh, kind) = (filled_in([1; 5], "Nothing much"), filled_in([5; 5], "Their shadow boards"))
    _ = worlds.secretly_either(
      owner: press,
      outsiders: [plant.member("Weld"), plant.member("Paint"), plant.admin, anonymous()],
      () => press.post_call(Server.sheets.save(round_id, Edit.of(blank, harsh), intent)),
      () => press.post_call(Server.sheets.save(round_id, Edit.of(blank, kind), intent)),
    )

    // The test can't find these calls by itself, and their replies are compared too.
    for outsider in [plant.member("Weld"), copy plant.admin] {
      _ = outsider.post_call(Server.reports.about(round_id, plant.crew("Weld").team_id))
      _ = outsider.post_call(Server.ideas.board("Nothing much", :everything, 30))
      _ = outsider.post_call(Server.sheets.save(round_id, Edit.of(harsh, kind), :hand_in))
      _ = outsider.post_call(Server.closing.close(round_id))
    }
  })
}

test "a coordinator on the inspected team can't tell what any sealed sheet says, or get onto its team"
    with scenarios {
  set_time_limit(5m)
  two_worlds.run(play, worlds => {
    plant = after_two_rounds()
    paint_id = plant.crew("Paint").team_id

    // This team's sheet stays out, so the round can't close.
    pack_id = plant.admin.send(Server.teams.add(TeamDetails { name: "Pack", area: "Pack shop" }))
    (chief, chief_id) = invited("chief", :coordinator, pack_id)
    chosen = Map.of([paint_id], id => (id, pack_id))
    round_id =
      plant.admin.send(Server.rounds.open(factory.month("2027-04"), day("2027-03-05"), chosen))
    expect plant.member("Paint").send(Server.sheets.ours(round_id)).host.name == "Pack"
    _ = worlds.secretly_either(
      owner: plant.member("Paint"),
      outsiders: [copy chief, copy plant.admin],
      () => hand_in_two(plant, round_id, filled_in([1; 5], "Nothing much")),
      () => hand_in_two(plant, round_id, filled_in([5; 5], "Their shadow boards")),
    )

    // Each tries to join the visitors. The admin is on no team.
    _ = chief.send(Server.people.set_team(chief_id, Edit.of(pack_id, paint_id)))
    _ = plant.admin.send(
      Server.people.set_team(id_of(plant.admin, "admin"), Edit.of(none, paint_id))
    )
    for outsider in [copy chief, copy plant.admin] {
      _ = outsider.post_call(Server.sheets.ours(round_id))
      _ = outsider.post_call(Server.ideas.board("Nothing much", :everything, 30))
      _ = outsider.post_call(Server.closing.close(round_id))
      _ = outsider.post_call(
        Server.rounds.set_due(round_id, Edit.of(day("2027-03-05"), day("2027-03-09")))
      )
      for crew in plant.crews {
        _ = outsider.post_call(Server.reports.about(round_id, crew.team_id))
        _ = outsider.post_call(Server.ideas.borrow(round_id, crew.team_id, :trying))
      }
    }
  })
}

test "nothing about fixes tells another team or a coordinator what a sealed sheet says"
    with scenarios {
  set_time_limit(5m)
  two_worlds.run(play, worlds => {
    plant = factory.after_january()
    (round_id, paint, weld) = (plant.open("2027-02"), plant.member("Paint"), plant.member("Weld"))
    plan_and_do(plant, "Shine")
    blank = paint.send(Server.sheets.ours(round_id)).sheet
    harsh = Sheet { ..filled_in([1; 5]), verdicts: plant.good_sheet(round_id, "Paint").verdicts }
    kind = plant.good_sheet(round_id, "Paint", verdict: :fixed)
    _ = worlds.secretly_either(
      owner: paint,
      outsiders: [copy weld, copy plant.admin],
      () => paint.post_call(Server.sheets.save(round_id, Edit.of(blank, harsh), :hand_in)),
      () => paint.post_call(Server.sheets.save(round_id, Edit.of(blank, kind), :hand_in)),
    )

    send_done(weld, welds_work(plant, "Shine"), is_done: false)
    plan_and_do(plant, "Sort")
    for outsider in [copy weld, copy plant.admin] {
      _ = outsider.post_call(Server.fixes.list(none, :everything, 0))
    }
  })
}

// Weld and Paint hand in the same sheet.
fn hand_in_two(plant: Factory, round_id: Str, sheet: Sheet) -> Reply {
  blank = plant.member("Paint").send(Server.sheets.ours(round_id)).sheet
  call = Server.sheets.save(round_id, Edit.of(blank, sheet), :hand_in)
  _ = plant.member("Weld").send(call)
  plant.member("Paint").post_call(call)
}

test "only a coordinator can tell what a member's email address is" with scenarios {
  set_time_limit(5m)
  two_worlds.run(play, worlds => {
    (admin, (bo, _)) = (signed_in("admin"), invited("bo"))
    _ = worlds.secretly_either(
      owner: admin,
      outsiders: [bo, anonymous()],
      () => admin.post_call(Server.people.invite("Ann", "ann@example.com", :member)),
      () => admin.post_call(Server.people.invite("Ann", "amy@example.com", :member)),
    )
  })
}
