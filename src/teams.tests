import test_tabs { css }
import server/scenarios { TestClient }
import ./account { joined, signed_in }
import ./download
import ./factory
import ./fixing { fixes_seen_by }
import ./ideas
import ./main { play }
import ./older_data { before_width, play_from }
import ./results

with scenarios

test "a coordinator adds a team, renames it and rests it" with test_tabs {
  play(() => {
    tab = signed_in("admin").open_tab("/teams")
    expect tab.is_visible("There are no teams yet.")
    tab.type("New team", "Press")
    tab.type("Its area", "Hall 1")
    tab.click("Add team")
    expect tab.texts(css(".team h2")) == ["Press"] and tab.value("New team") == ""

    tab.click("Edit Press")
    tab.type("Name", "Stamping")
    tab.click("Leave it out of new rounds")
    tab.click("Save")
    expect tab.texts(css(".team h2")) == ["Stamping"] and tab.is_visible("Resting")
  })
}

test "a team that's renamed has its new name in closed rounds' results, fixes and ideas" {
  play(() => {
    plant = factory.with_teams()
    (admin, january) = (copy plant.admin, plant.open("2027-01"))
    plant.hand_in(january, "Press", [2, 4, 4, 4, 4], "Shadow boards")
    plant.finish(january)
    for (old_name, name) in [("Weld", "Robots"), ("Press", "Stamping")] {
      saved = TeamDetails { name: old_name, area: "{old_name} shop" }
      change = Edit.of(saved, TeamDetails { ..saved, name })
      _ = admin.send(Server.teams.update(plant.crew(old_name).team_id, change))
    }

    shown = admin.send(Server.results.of_round(january)) else panic("it has closed")
    expect shown.standings.first_where(it => it.host.name == "Robots")?.scores?.original == 720
    [fix] = fixes_seen_by(admin) else panic("there's one")
    expect fix.item == "Sort (seiri)" and fix.area.name == "Robots"
    expect fix.findings.map(it => it.visitor) == ["Stamping"]
    expect admin.send(Server.download.all_scores())
      .lines()
      .has("2027,1,Robots,Stamping,72.0,72.0,Shadow boards")

    expect ideas_found(admin, "robots") == ["Shadow boards at Robots"]
    expect ideas_found(admin, "stamping") == ["Tape at Stamping"]
    expect ideas_found(admin, "weld").is_empty()
  })
}

fn ideas_found(reader: TestClient, search: ideas.Search) -> List<Text> {
  board = reader.send(Server.ideas.board(search, :everything, 30))
  board.ideas.map(idea => "{idea.text} at {idea.host.name}")
}

test "a team's name can't be blank, or another team's" with test_tabs {
  play(() => {
    admin = signed_in("admin")
    _ = admin.send(Server.teams.add(TeamDetails { name: "Press", area: "Hall 1" }))
    tab = admin.open_tab("/teams")
    tab.type("Its area", "Hall 2")
    tab.type("New team", " PRESS")
    tab.click("Add team")
    expect tab.is_visible("There's already a team called Press.")
    tab.type("New team", "\u{3000}")  // A Japanese keyboard types this wide space.
    tab.click("Add team")
    expect tab.is_visible("Enter a name of up to 40 characters.")
  })
}

test "a name that differs from another team's only in width is taken" with test_tabs {
  play(() => {
    tab = factory.with_teams().admin.open_tab("/teams")
    for (name, refusal) in [
      ("ｐｒｅｓｓ", some("Press")), ("プレス", none), ("ﾌﾟﾚｽ", some("プレス")),
    ] {
      tab.type("New team", name)
      tab.type("Its area", "Hall 2")
      tab.click("Add team")
      expect tab.texts(css(".field-error"))
        == if refusal is some(other) { ["There's already a team called {other}."] } else { [] }
    }

    tab.click("Edit Weld")
    tab.type("Name", "ﾌﾟﾚｽ")
    tab.click("Save")
    expect tab.has_text(css("dialog"), "There's already a team called プレス.")
    tab.type("Name", "Ｗｅｌｄ")
    tab.click("Save")
    expect tab.texts(css(".team h2")) == ["Press", "Ｗｅｌｄ", "Paint", "プレス"]
  })
}

test "a member can't add or edit a team" {
  play(() => {
    (press, paint) =
      (TeamDetails { name: "Press", area: "Hall 1" }, TeamDetails { name: "Paint", area: "Hall 2" })
    (id, aki) = (signed_in("admin").send(Server.teams.add(press)), joined("aki"))
    expect aki.send(Server.teams.add(paint)) fails e and e.kind is :forbidden
    expect aki.send(Server.teams.update(id, Edit.of(press, paint))) fails e and e.kind is :forbidden
  })
}

test "a zero-width space is no name for a team or its area" {
  details = each(
    TeamDetails { name: "\u{200b}", area: "Hall 1" },
    TeamDetails { name: "Press", area: "\u{200b}" },
  )

  play(() => {
    expect signed_in("admin").send(Server.teams.add(details)) fails e and e.kind is :invalid
  })
}

test "two teams in older data whose names differ only in width both stay, and can be edited" {
  play_from(before_width, plant => {
    expect plant.crews.map(crew => crew.name) == ["Press", "Weld", "Paint", "Ｐｒｅｓｓ"]
    for name in ["Press", "Ｐｒｅｓｓ"] { plant.rest(name) }
    rested = plant.admin.send(Server.teams.list())[3]
    expect rested.details.name == "Ｐｒｅｓｓ" and rested.details.is_resting
    [taken, recased, renamed] = ["press", "ＰＲＥＳＳ", "Press 2"].map(name => TeamDetails {
      ..rested.details,
      name,
    }) else never

    expect plant.admin.send(Server.teams.update(rested.id, Edit.of(rested.details, taken))) fails e
      and e.message == "There's already a team called Press."
    _ = plant.admin.send(Server.teams.update(rested.id, Edit.of(rested.details, recased)))
    _ = plant.admin.send(Server.teams.update(rested.id, Edit.of(recased, renamed)))
    expect plant.admin.send(Server.teams.list()).map(team => team.details.name)
      == ["Press", "Weld", "Paint", "Press 2"]
  })
}
