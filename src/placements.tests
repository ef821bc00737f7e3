import calls { Edit }
import tasks
import test_tabs { css }
import server/scenarios { TestClient, becomes_true, kill, start, stored_rows, wait }
import ./account { joined, signed_in }
import ./factory { Factory, filled_in, with_teams }
import ./ideas
import ./main { play }
import ./people { id_of, invited }
import ./teams { TeamDetails }
import ./sheets
import ./reports
import ./results

with scenarios

fn add_press(admin: TestClient) -> Text {
  admin.send(Server.teams.add(TeamDetails { name: "Press", area: "Hall 1" }))
}

test "a newcomer sees nothing until a coordinator puts them on a team" with test_tabs {
  play(() => {
    admin = signed_in("admin")
    _ = add_press(admin)
    newcomer = joined("aki").open_tab("/teams")
    expect newcomer.is_visible("You aren't on a team yet. Ask the coordinator to put you on one.")

    office = admin.open_tab("/people")
    expect office.is_visible("Waiting for a team: aki")
    office.click("Manage aki@example.com")
    office.type("Their team", "Press")
    office.click("Save team")
    expect office.is_visible(css("td", text: "Press")) and office.count(css(".alert")) == 0
    expect becomes_true(20s, () => newcomer.is_visible("Your team"))
    expect newcomer.texts(css(".members")) == ["aki"]
  })
}

test "nobody puts themselves on a team, and nobody is put on one that doesn't exist" {
  play(() => {
    (admin, aki) = (signed_in("admin"), joined("aki"))
    (press, aki_id) = (add_press(admin), id_of(admin, "aki"))
    expect aki.send(Server.people.set_team(aki_id, Edit.of(none, some(press)))) fails e
      and e.kind is :forbidden
    expect admin.send(Server.people.set_team(aki_id, Edit.of(none, some("x")))) fails e
      and e.message == "There's no such team."
  })
}

test "someone who is disabled, or whose invitation is withdrawn, comes off their team" {
  play(() => {
    admin = signed_in("admin")
    press = add_press(admin)
    (_, aki_id) = invited("aki", team_id: press)
    admin.send(Server.people.invite("ben", "ben@example.com", :member, press))
    expect admin.send(Server.teams.list())[0].members == ["aki", "ben"]
    admin.send(Server.people.set_disabled(aki_id, true))
    admin.send(Server.people.withdraw(id_of(admin, "ben")))
    expect admin.send(Server.teams.list())[0].members.is_empty()
  })
}

test "a coordinator on the inspected team can't step across to read its sheet" with test_tabs {
  play(() => {
    plant = with_teams()
    (press, weld) = (plant.crew("Press").team_id, plant.crew("Weld").team_id)
    (boss, boss_id) = invited("boss", :coordinator, weld)
    round_id = plant.open()
    plant.hand_in(round_id, "Press", [1; 5])
    _ = boss.send(Server.people.set_team(boss_id, Edit.of(some(weld), none)))
    _ = boss.send(Server.people.set_team(boss_id, Edit.of(none, some(press))))
    expect has_no_sheet(boss, round_id)
    expect boss.open_tab("/people").is_visible("No team (Press after this round)")

    for name in ["Weld", "Paint"] { plant.hand_in(round_id, name, [3; 5]) }
    plant.close(round_id)
    expect boss.send(Server.teams.list())[0].members == ["boss", "press"]
  })
}

test "a coordinator on no team can't join the visitors to read their sheet" with test_tabs {
  play(() => {
    plant = with_teams()
    (press, admin_id) = (plant.crew("Press").team_id, id_of(plant.admin, "admin"))
    round_id = plant.open()
    plant.hand_in(round_id, "Press", [1; 5])
    plant.move(admin_id, "Press")
    expect plant.admin.send(
      Server.people.invite("Admin", "admin@example.com", :member, press)
    ) fails _
    expect plant.admin.send(Server.sheets.ours(round_id)) fails e
      and e.message == "You aren't on a team, so you have no sheet."
    expect plant.admin.open_tab("/people").is_visible("No team (Press after this round)")

    for name in ["Weld", "Paint"] { plant.hand_in(round_id, name, [3; 5]) }
    plant.close(round_id)
    expect plant.admin.send(Server.teams.list())[0].members == ["Admin", "press"]
  })
}

test "between rounds, a coordinator joins a team at once" {
  play(() => {
    admin = signed_in("admin")
    _ = admin.send(
      Server.people.set_team(id_of(admin, "admin"), Edit.of(none, some(add_press(admin))))
    )
    expect admin.send(Server.teams.list())[0].is_mine
  })
}

test "during a round, a waiting move can be called off, and an invitation withdrawn" {
  play(() => {
    plant = with_teams()
    (press, round_id) = (plant.crew("Press"), plant.open())
    for name in ["Weld", "Press"] { plant.move(press.user_id, name) }
    plant.admin.send(Server.people.invite("ben", "ben@example.com", :member, press.team_id))
    plant.admin.send(Server.people.withdraw(id_of(plant.admin, "ben")))
    for crew in plant.crews { plant.hand_in(round_id, crew.name, [3; 5]) }
    plant.close(round_id)
    expect plant.admin.send(Server.teams.list())[0].members == ["press"]
  })
}

test "an account that's put on a team after it has handed in can't read or rewrite its scores" {
  play(() => {
    plant = with_teams()
    (press, weld) = (plant.crew("Press").team_id, plant.crew("Weld").team_id)
    (boss, _) = invited("boss", :coordinator, weld)
    boss.send(Server.people.invite("ben", "ben@example.com", :member, weld))
    round_id = plant.open()
    plant.hand_in(round_id, "Press", [1; 5])

    // Weld's coordinator makes a second account, and Weld's Ben is invited afresh.
    second = joined("second")
    _ = boss.send(Server.people.set_team(id_of(boss, "second"), Edit.of(none, some(press))))
    boss.send(Server.people.withdraw(id_of(boss, "ben")))
    (ben, _) = invited("ben", team_id: press)
    kinder = Edit.of(filled_in([1; 5]), filled_in([5; 5]))
    for latecomer in [second, ben] {
      expect latecomer.send(Server.sheets.ours(round_id)) fails e and e.kind is :forbidden
      expect latecomer.send(Server.sheets.save(round_id, kinder, :hand_in)) fails e
        and e.kind is :forbidden
    }

    for name in ["Weld", "Paint"] { plant.hand_in(round_id, name, [3; 5]) }
    plant.close(round_id)
    expect boss.send(Server.reports.about(round_id, weld)).scores.original == 200
    expect boss.send(Server.teams.list())[0].members == ["ben", "press", "second"]
  })
}

test "a newcomer joins at once while the sheet is still to come, and otherwise is told to wait"
    with test_tabs {
  play(() => {
    plant = with_teams()
    round_id = plant.open()
    plant.hand_in(round_id, "Press", [3; 5])
    (early, _) = invited("early", team_id: plant.crew("Weld").team_id)
    (late, _) = invited("late", team_id: plant.crew("Press").team_id)
    expect early.send(Server.sheets.ours(round_id)).host.name == "Paint"
    expect late.open_tab("/")
      .is_visible("You'll join Press when this round ends. Until then you have no sheet.")
    office = plant.admin.open_tab("/people")
    expect office.is_visible("No team (Press after this round)")
    expect office.count(css(".alert")) == 0
  })
}

// ## Leaving a team during a round

// A factory in the middle of a round, with Ben as a second member of Press. Press visits Weld, Weld
// visits Paint, and Paint visits Press.
data RoundWithBen { plant: Factory, round_id: Text, ben: TestClient, ben_id: Text }

fn with_ben_on_press() -> RoundWithBen {
  plant = with_teams()
  (ben, ben_id) = invited("ben", team_id: plant.crew("Press").team_id)
  round_id = plant.open()
  RoundWithBen { plant, round_id, ben, ben_id }
}

fn members_of(plant: Factory, team_name: Str) -> List<Text> {
  all_teams = plant.admin.send(Server.teams.list())
  copy (all_teams.first_where(it => it.details.name == team_name) else panic("not listed")).members
}

fn has_no_sheet(person: TestClient, round_id: Str) -> Bool {
  change = Edit.of(filled_in([1; 5]), filled_in([5; 5]))
  person.post_call(Server.sheets.ours(round_id)).status() == 403
    and person.post_call(Server.sheets.save(round_id, change, :hand_in)).status() == 403
}

test "someone who is moved to the inspected team loses the sheet about it at once" with test_tabs {
  play(() => {
    RoundWithBen { plant, round_id, ben, ben_id } = with_ben_on_press()
    plant.hand_in(round_id, "Press", [1; 5])
    tab = ben.open_tab("/sheet/{round_id}")
    expect tab.is_visible("Visit to Weld")

    plant.move(ben_id, "Weld")
    expect has_no_sheet(ben, round_id)
    expect becomes_true(5s, () => tab.is_visible("You aren't on a team, so you have no sheet."))
    expect not tab.is_visible("Visit to Weld")
    expect plant.admin.open_tab("/people").is_visible("No team (Weld after this round)")
    expect members_of(plant, "Press") == ["press"] and members_of(plant, "Weld") == ["weld"]

    for name in ["Weld", "Paint"] { plant.hand_in(round_id, name, [3; 5]) }
    plant.close(round_id)
    report = plant.admin.send(Server.reports.about(round_id, plant.crew("Weld").team_id))
    expect report.scores.original == 200
    expect members_of(plant, "Weld") == ["ben", "weld"]
  })
}

test "someone who is disabled and enabled again is on no team, and has to wait for another" {
  play(() => {
    RoundWithBen { plant, round_id, ben: _, ben_id } = with_ben_on_press()
    for is_disabled in [true, false] {
      plant.admin.send(Server.people.set_disabled(ben_id, is_disabled))
    }

    ben = signed_in("ben")
    expect has_no_sheet(ben, round_id) and members_of(plant, "Press") == ["press"]
    expect ben.send(Server.teams.list()) fails e
      and e.message == "You aren't on a team yet. Ask the coordinator to put you on one."

    plant.move(ben_id, "Paint")
    expect has_no_sheet(ben, round_id) and members_of(plant, "Paint") == ["paint"]
    plant.cancel(round_id)
    expect members_of(plant, "Paint") == ["ben", "paint"]
  })
}

test "a screen that has fallen behind doesn't save the sheet, and Back doesn't show it"
    with test_tabs {
  play(() => {
    RoundWithBen { plant, round_id, ben, ben_id } = with_ben_on_press()
    plant.hand_in(round_id, "Press", [1; 5])
    (typing, elsewhere) = (ben.open_tab("/sheet/{round_id}"), ben.open_tab("/sheet/{round_id}"))
    elsewhere.click("Teams")
    typing.type("One idea worth borrowing", "Everything")
    typing.set_network(:late_request(5s))
    typing.click("Save corrections")
    plant.move(ben_id, "Weld")
    wait(30s)
    expect plant.member("Press").send(Server.sheets.ours(round_id)).sheet == filled_in([1; 5])
    elsewhere.back()
    for tab in [typing, elsewhere] {
      expect tab.is_visible("You aren't on a team, so you have no sheet.")
      expect not tab.is_visible("Visit to Weld")
    }
  })
}

test "a restart doesn't make a newcomer of someone who has left a team" {
  play(() => {
    RoundWithBen { plant, round_id, ben, ben_id } = with_ben_on_press()
    plant.move(ben_id, none)
    kill()
    start([])
    plant.move(ben_id, "Weld")
    (hire, _) = invited("hire", team_id: plant.crew("Weld").team_id)
    expect has_no_sheet(ben, round_id) and members_of(plant, "Weld") == ["hire", "weld"]
    expect hire.send(Server.sheets.ours(round_id)).host.name == "Paint"
  })
}

test "a second invitation only leads to another team if the first was withdrawn" {
  play(() => {
    plant = with_teams()
    (press, weld) = (plant.crew("Press").team_id, plant.crew("Weld").team_id)
    for name in ["aki", "ben"] {
      plant.admin.send(Server.people.invite(name, "{name}@example.com", :member, press))
    }

    round_id = plant.open()
    plant.admin.send(Server.people.withdraw(id_of(plant.admin, "aki")))
    ((aki, _), (ben, _)) = (invited("aki", team_id: weld), invited("ben", team_id: weld))
    expect aki.send(Server.sheets.ours(round_id)).host.name == "Paint"
    expect has_no_sheet(ben, round_id) and members_of(plant, "Press") == ["press"]
  })
}

test "a draft stays with the team, and someone who is put back in time has it again" {
  play(() => {
    RoundWithBen { plant, round_id, ben, ben_id } = with_ben_on_press()
    blank = ben.send(Server.sheets.ours(round_id)).sheet
    var begun = copy blank
    begun.lines[0].mark = 2
    _ = ben.send(Server.sheets.save(round_id, Edit.of(blank, begun), :keep_draft))
    plant.move(ben_id, "Paint")
    expect has_no_sheet(ben, round_id) and stored_rows("moves").size == 1
    expect plant.member("Press").send(Server.sheets.ours(round_id)).sheet == begun

    plant.move(ben_id, "Press")
    expect ben.send(Server.sheets.ours(round_id)).sheet == begun
    expect stored_rows("moves").is_empty()
  })
}

test "someone who is put back after the sheet is in has to wait, and stays its author"
    with test_tabs {
  play(() => {
    RoundWithBen { plant, round_id, ben, ben_id } = with_ben_on_press()
    change = Edit.of(ben.send(Server.sheets.ours(round_id)).sheet, filled_in([3; 5]))
    _ = ben.send(Server.sheets.save(round_id, change, :hand_in))
    for name in ["Paint", "Press"] { plant.move(ben_id, name) }
    expect has_no_sheet(ben, round_id)
    expect plant.admin.open_tab("/people").is_visible("No team (Press after this round)")

    for name in ["Weld", "Paint"] { plant.hand_in(round_id, name, [4; 5]) }
    plant.close(round_id)
    expect members_of(plant, "Press") == ["ben", "press"]
    report = ben.send(Server.reports.about(round_id, plant.crew("Weld").team_id))
    expect report.scores.original == 600 and report.author == "ben"
  })
}

test "a coordinator who leaves her own team loses its sheet, and can't put herself back" {
  play(() => {
    plant = with_teams()
    (press, weld) = (some(plant.crew("Press").team_id), some(plant.crew("Weld").team_id))
    (boss, boss_id) = invited("boss", :coordinator, press)
    round_id = plant.open()
    _ = boss.send(Server.people.set_team(boss_id, Edit.of(press, press)))  // This changes nothing.
    expect boss.send(Server.sheets.ours(round_id)).host.name == "Weld"
    for change in [Edit.of(press, weld), Edit.of(weld, press)] {
      _ = boss.send(Server.people.set_team(boss_id, change))
      expect has_no_sheet(boss, round_id)
    }

    for crew in plant.crews { plant.hand_in(round_id, crew.name, [3; 5]) }
    plant.close(round_id)
    expect members_of(plant, "Press") == ["boss", "press"]
  })
}

test "a team with nobody left on it still owes its visit" {
  play(() => {
    plant = with_teams()
    round_id = plant.open()
    plant.move(plant.crew("Press").user_id, none)
    for name in ["Weld", "Paint"] { plant.hand_in(round_id, name, [3; 5]) }
    expect members_of(plant, "Press").is_empty() and plant.open_round().visits.size == 3
    expect plant.close(round_id) fails e and e.message.starts_with("Some sheets aren't in")
  })
}

test "a correction that races a move is either in the results or refused" {
  play(() => {
    RoundWithBen { plant, round_id, ben, ben_id } = with_ben_on_press()
    (press, weld) = (plant.crew("Press").team_id, plant.crew("Weld").team_id)
    for crew in plant.crews { plant.hand_in(round_id, crew.name, [1; 5]) }
    kinder = Edit.of(filled_in([1; 5]), filled_in([5; 5]))
    replies = simulate(only: [], () => tasks.map_index(2, i => if i == 0 {
      plant.admin.post_call(Server.people.set_team(ben_id, Edit.of(some(press), some(weld))))
    } else {
      ben.post_call(Server.sheets.save(round_id, kinder, :hand_in))
    }))

    is_saved = replies[1].status() == 200
    expect replies[0].status() == 200 and (is_saved or replies[1].status() == 403)
    expect has_no_sheet(ben, round_id)
    plant.close(round_id)
    report = plant.admin.send(Server.reports.about(round_id, weld))
    expect report.scores.original == if is_saved { 1000 } else { 200 }
  })
}

// ## Waiting for a team

test "someone who is waiting for a team reads what every member may, and nothing more"
    with test_tabs {
  play(() => {
    RoundWithBen { plant, round_id: march, ben, ben_id } = with_ben_on_press()
    for crew in plant.crews { plant.hand_in(march, crew.name, [3; 5], "From {crew.name}") }
    plant.close(march)
    april = plant.open("2027-04")
    plant.move(ben_id, "Weld")

    tab = ben.open_tab("/")
    expect tab.texts(css(".alert"))
      == ["You'll join Weld when this round ends. Until then you have no sheet."]
    expect tab.texts(css(".visits li div span"))
      == ["Press visits Paint", "Paint visits Weld", "Weld visits Press"]
    expect tab.count(css(".our-visit")) == 0 and has_no_sheet(ben, april)

    published = ben.send(Server.results.of_round(march)) else panic("it has closed")
    expect published.standings.filter_map(it => it.scores?.original) == [600, 600, 600]
    expect ben.send(Server.results.of_round(april)) fails e
      and e.message == "The scores stay sealed until this round closes."

    tab.visit("/ideas")
    expect tab.texts(css("blockquote")).sorted() == ["From Paint", "From Press", "From Weld"]
    expect not tab.is_visible("Trying it")
    expect ben.send(Server.ideas.borrow(march, plant.crew("Paint").team_id, :trying)) fails e
      and e.kind is :forbidden

    plant.move(ben_id, none)
    expect ben.send(Server.results.of_round(march)) fails e and e.kind is :forbidden
  })
}

// ## The dialog

test "the dialog says what a change of team will do, and keeps up with the round" with test_tabs {
  play(() => {
    RoundWithBen { plant, round_id, ben: _, ben_id: _ } = with_ben_on_press()
    (office, note) = (plant.admin.open_tab("/people"), css(".consequences"))
    leaves = "They'll leave Press at once, and can no longer open its sheet."
    office.click("Manage ben@example.com")
    expect office.texts(note) == ["They'll stay on Press."]
    expect office.has_text(css("dialog"), "Disabling them leaves them with no team at once.")
    office.type("Their team", "No team")
    expect office.texts(note) == ["{leaves} They'll be on no team."]
    office.type("Their team", "Weld")
    expect office.texts(note)
      == ["{leaves} They'll join Weld when this round ends, and be on no team until then."]
    office.click("Save team")
    expect office.is_visible("No team (Weld after this round)")

    office.click("Manage ben@example.com")
    office.type("Their team", "Press")
    expect office.texts(note) == ["They'll join Press at once."]
    plant.hand_in(round_id, "Press", [3; 5])
    too_late = "They'll join Press when this round ends, and be on no team until then."
    expect becomes_true(5s, () => office.texts(note) == [too_late])
  })
}

test "with no round open, the dialog says that a move is made at once" with test_tabs {
  play(() => {
    plant = with_teams()
    office = plant.admin.open_tab("/people")
    office.click("Manage press@example.com")
    office.type("Their team", "Weld")
    expect office.has_text(css(".consequences"), "They'll join Weld at once.")
    office.click("Save team")
    expect members_of(plant, "Weld") == ["press", "weld"]
  })
}

test "another coordinator can let in one who is waiting because she placed herself" with test_tabs {
  play(() => {
    plant = with_teams()
    (boss, boss_id) = invited("boss", :coordinator)
    _ = plant.open()
    _ = boss.send(Server.people.set_team(boss_id, Edit.of(none, plant.crew("Press").team_id)))
    office = plant.admin.open_tab("/people")
    office.click("Manage boss@example.com")
    expect office.texts(css(".consequences")) == ["They'll join Press at once."]
    office.click("Save team")
    expect members_of(plant, "Press") == ["boss", "press"]
  })
}
