import tasks
import test_tabs { BrowserTab, css }
import server/scenarios { kill, start, wait }
import ./factory { Factory, day, month, with_teams }
import ./fixing { fixes_seen_by }
import ./main { play }
import ./older_data { before_choices, play_from }
import ./people { invited }
import ./results
import ./sheets
import ./teams { TeamDetails }

with scenarios

test "a coordinator opens a round, and each team is told where to go" with test_tabs {
  play(() => {
    plant = with_teams()
    (office, floor) = (plant.admin.open_tab("/"), plant.member("Weld").open_tab("/"))
    expect floor.is_visible("No round is open") and not floor.is_visible("Open the round")
    expect office.is_visible("3 teams will take part: Press, Weld, and Paint.")
    office.click("Open the round")
    wait(2s)

    expect floor.texts(css("hgroup > *")) == ["March 2027 round", "Due Mar 31, in 30 days"]
    expect floor.texts(css(".our-visit h2")) == ["Paint"]
      and floor.has_text(css(".our-visit"), "Paint shop")
    expect floor.texts(css(".our-visitors h2")) == ["Press"]
    expect floor.texts(css(".visits div > span"))
      == ["Press visits Weld", "Weld visits Paint", "Paint visits Press"]
    expect floor.texts(css(".ring text")) == ["Press", "Weld", "Paint"]
    expect floor.texts(css(".ring .mine text")) == ["Weld"]
    expect office.count(css(".our-visit")) == 0
  })
}

test "a resting team is left out, and one team alone can't have a round" with test_tabs {
  play(() => {
    plant = with_teams(["Press"])
    stores = TeamDetails { name: "Stores", area: "Dock", is_resting: true }
    _ = plant.admin.send(Server.teams.add(stores))
    expect plant.open() fails e and e.message.contains("at least two teams")
    tab = plant.admin.open_tab("/")
    expect tab.is_visible("Add the teams")

    _ = plant.admin.send(Server.teams.add(TeamDetails { name: "Weld", area: "Hall 2" }))
    tab.reload()
    expect tab.has_text(css(".alert"), "Nobody is on Weld yet.")
    tab.click("Open the round")
    expect tab.texts(css(".visits div > span")) == ["Press visits Weld", "Weld visits Press"]
  })
}

test "a round isn't opened by a member, for a far-off month, or with a date that has passed in Japan" {
  play(() => {
    plant = with_teams()
    march = Server.rounds.open(month("2027-03"), day("2027-03-01"))
    expect plant.member("Press").send(march) fails e and e.kind is :forbidden
    expect plant.open(each("2027-05", "2026-02", "9999-12")) fails e
      and e.message == "Choose a month in the past year, or next month."
    wait(6h)  // It's now just after midnight in Japan, and still the 1st in UTC.
    expect plant.admin.send(march) fails e and e.message == "That date has already passed."
  })
}

test "of three people who open a round at once, one succeeds, and it outlasts a restart" {
  play(() => {
    simulate(only: [], () => {
      plant = with_teams()
      months = ["2027-02", "2027-03", "2027-04"]
      replies = tasks.map_index(
        3,
        i => plant.admin.post_call(Server.rounds.open(month(months[i]), day("2027-03-05"))),
      )
      expect replies.count(reply => reply.status() == 200) == 1
      expect replies.count(reply => reply.contains("A round is already open.")) == 2
      opened = plant.open_round()
      kill()
      start([])
      expect plant.open_round() == opened
    })
  })
}

test "a team that's added during a round is told that it has no visit" with test_tabs {
  play(() => {
    plant = with_teams()
    round_id = plant.open()
    stores = plant.admin.send(Server.teams.add(TeamDetails { name: "Stores", area: "Dock" }))
    (newcomer, _) = invited("stores", team_id: stores)
    notice = "Your team isn't in this round, so it has no visit to make."
    expect newcomer.open_tab("/").is_visible(notice)
    expect not plant.member("Press").open_tab("/").is_visible(notice)
    expect newcomer.send(Server.sheets.ours(round_id)) fails e
      and e.message == "Your team isn't in this round."
  })
}

test "the due date that's offered suits the month, unless one has been typed" with test_tabs {
  (chosen, typed, due) = each(
    ("February 2027", "", "2027-03-31"),
    ("April 2027", "", "2027-04-30"),
    ("April 2027", "2027-04-10", "2027-04-10"),
  )

  play(() => {
    plant = with_teams()
    tab = plant.admin.open_tab("/")
    if typed != "" { tab.type("Sheets due", typed) }
    tab.type("Month", chosen)
    tab.click("Open the round")
    expect tab.is_visible("{chosen} round") and plant.open_round().due == day(due)
  })
}

test "five teams that never change go round the same rings as in earlier releases" {
  play(() => {
    plant = with_teams(["Press", "Weld", "Paint", "Dock", "Stores"])
    expect hold_round(plant, "2026-11") == "Press > Weld > Paint > Dock > Stores"
    expect hold_round(plant, "2026-12") == "Press > Paint > Weld > Stores > Dock"
    expect hold_round(plant, "2027-01") == "Press > Dock > Paint > Stores > Weld"
  })
}

test "teams that join, rest and are chosen go round the same rings as in earlier releases" {
  play(() => {
    var plant = with_teams()
    expect hold_round(plant, "2026-09") == "Press > Weld > Paint"
    expect hold_round(plant, "2026-10") == "Press > Paint > Weld"
    for name in ["Dock", "Stores"] { plant.add_team(name) }
    expect hold_round(plant, "2026-11") == "Press > Dock > Weld > Stores > Paint"
    expect hold_round(plant, "2026-12") == "Press > Weld > Dock > Paint > Stores"
    plant.rest("Weld")
    expect hold_round(plant, "2027-01") == "Press > Stores > Paint > Dock"
    plant.rest("Weld", is_resting: false)
    expect hold_round(plant, "2027-02", chosen: ["Press > Weld"])
      == "Press > Weld > Stores > Dock > Paint"
    expect hold_round(plant, "2027-03") == "Press > Paint > Dock > Stores > Weld"
  })
}

// Opens and finishes a round that has to be one ring, and returns that ring.
fn hold_round(plant: Factory, for_month: Str, chosen: [Str] = []) -> Text {
  round_id = plant.open(for_month, chosen: chosen)
  visits = plant.open_round().visits
  for i, visit in visits { expect visit.host == visits[(i + 1) % visits.size].visitor }
  plant.finish(round_id)
  visits.map(visit => visit.visitor.name).join(" > ")
}

test "once next month's round has been held, the coordinator has no form to open another"
    with test_tabs {
  play(() => {
    plant = with_teams()
    plant.finish(plant.open("2027-04"))
    tab = plant.admin.open_tab("/")
    expect tab.count(css("main form")) == 0
    expect tab.is_visible(
      "Next month's round has already been held. You can open another from the 1st."
    )
  })
}

test "the ring is drawn for up to 16 teams, and every visit is listed with more" with test_tabs {
  names = List.filled_by(each(16, 17), i => "Line{i}")
  play(() => {
    var plant = with_teams([])
    for name in names { plant.add_team(name) }
    _ = plant.open()
    tab = plant.admin.open_tab("/")
    expect tab.count(css(".visits li")) == names.size
    if names.size == 16 {
      expect tab.texts(css(".ring text")) == names
    } else {
      expect tab.count(css(".ring")) == 0
    }
  })
}

// ## Chosen visits

const four_teams: [Str] = ["Press", "Weld", "Paint", "Dock"]

fn has_no_round(plant: Factory) -> Bool {
  plant.admin.send(Server.rounds.this_month()).round is none
}

test "everyone sees the label on just the chosen visit, also after a restart" with test_tabs {
  play(() => {
    plant = with_teams()
    january = plant.open("2027-01", chosen: ["Press > Paint"])
    for _ in 0..2 {
      for viewer in [plant.member("Weld"), copy plant.admin] {
        expect viewer.open_tab("/").texts(css(".visits li")) == [
          "Press visits Paint Paint shop Chosen by the coordinator Not yet",
          "Paint visits Weld Weld shop Not yet",
          "Weld visits Press Press shop Not yet",
        ]
      }

      kill()
      start([])
    }

    expect plant.member("Press").send(Server.sheets.ours(january)).host.name == "Paint"
  })
}

test "each of a round's rings is drawn by itself" with test_tabs {
  play(() => {
    plant = with_teams(["Press", "Weld", "Paint", "Dock", "Stores", "Pack", "Tools"])
    _ = plant.open(chosen: ["Press > Dock", "Dock > Pack", "Pack > Press"])
    tab = plant.admin.open_tab("/")
    expect tab.count(css(".ring")) == 2
    expect tab.texts(css(".ring:first-child text")) == ["Press", "Dock", "Pack"]
    expect tab.texts(css(".ring:last-child text")) == ["Weld", "Paint", "Stores", "Tools"]
  })
}

test "a team can be sent back to check its own findings, and the rotation counts that visit" {
  play(() => {
    plant = factory.after_january()
    february = plant.open("2027-02", chosen: ["Press > Weld"])
    expect plant.visits() == ["Press > Weld (chosen)", "Weld > Paint", "Paint > Press"]
    var sheet = plant.good_sheet(february, "Press", verdict: :not_fixed)
    sheet.verdicts[1].verdict = :fixed
    plant.save(february, "Press", sheet)
    plant.finish(february)

    [sort, shine] = fixes_seen_by(plant.admin) else never
    expect sort.item == "Sort (seiri)" and shine.item == "Shine (seiso)"
    expect shine.confirmation.map(it => "{it.visitor} in {it.month}") == "Press in 2027-02"
    expect sort.confirmation is none and sort.failed_checks == 1
    _ = plant.open("2027-03")
    expect plant.visits() == ["Press > Paint", "Paint > Weld", "Weld > Press"]
  })
}

test "a round from paper is entered with every visit chosen" {
  play(() => {
    plant = with_teams(["Press", "Weld", "Paint", "Dock", "Stores"])
    chosen: [Str] = [
      "Press > Paint", "Paint > Stores", "Stores > Weld", "Weld > Dock", "Dock > Press",
    ]
    june = plant.open("2026-06", chosen: chosen)
    expect plant.visits() == chosen.map(visit => "{visit} (chosen)")
    plant.hand_in(june, "Stores", [5, 4, 4, 3, 3])
    plant.finish(june)
    shown = plant.admin.send(Server.results.of_round(june)) else panic("it has closed")
    weld = shown.standings.first_where(it => it.host.name == "Weld") else panic("it's listed")
    expect weld.visitor.name == "Stores" and weld.scores?.original == 760
  })
}

test "the visits that aren't chosen avoid earlier chosen ones" {
  play(() => {
    plant = with_teams(four_teams)
    all_round: [Str] = ["Press > Weld", "Weld > Paint", "Paint > Dock", "Dock > Press"]
    plant.finish(plant.open("2027-01", chosen: all_round))
    _ = plant.open("2027-02", chosen: ["Press > Weld"])
    expect plant.visits()
      == ["Press > Weld (chosen)", "Weld > Dock", "Dock > Paint", "Paint > Press"]
  })
}

test "a round of two rings outlasts a restart, and each score and fix goes to the right area" {
  play(() => {
    plant = with_teams(["Press", "Weld", "Paint", "Dock", "Stores", "Pack"])
    january = plant.open("2027-01", chosen: ["Press > Weld", "Weld > Paint", "Paint > Press"])
    kill()
    start([])
    expect plant.visits()[3..] == ["Dock > Stores", "Stores > Pack", "Pack > Dock"]
    plant.hand_in(january, "Paint", [2, 4, 4, 4, 4])
    plant.hand_in(january, "Pack", [5, 5, 5, 5, 5])
    plant.finish(january)

    shown = plant.admin.send(Server.results.of_round(january)) else panic("it has closed")
    marked = shown.standings.filter(it => it.scores?.original != 800)
    expect marked.map(it => "{it.visitor.name} > {it.host.name}")
      == ["Pack > Dock", "Paint > Press"]
    raised = fixes_seen_by(plant.admin)
    expect raised.map(fix => "{fix.findings[0].visitor} > {fix.area.name}") == ["Paint > Press"]
  })
}

test "choices that no round could keep are refused, by the names of their teams" {
  play(() => {
    plant = with_teams(["Press", "Weld", "Paint", "Dock", "Stores"])
    triangle: [Str] = ["Press > Weld", "Weld > Paint", "Paint > Press"]
    expect plant.open(chosen: ["Press > Press"]) fails e
      and e.message == "Press can't visit its own area."
    expect plant.open(chosen: ["Press > Dock", "Weld > Dock"]) fails e
      and e.message == "Press and Weld can't both visit Dock."
    expect plant.open(chosen: ["Press > Weld", "Weld > Press"]) fails e
      and e.message == "Press and Weld can't visit each other in the same round."
    expect plant.open(chosen: triangle) fails e
      and e.message
        == "These choices leave Dock and Stores only each other to visit, which isn't allowed."

    plant.rest("Stores")
    expect plant.open(chosen: triangle) fails e
      and e.message == "These choices leave Dock no other area to visit."
    for name in ["Weld", "Paint", "Dock"] { plant.rest(name) }
    expect plant.open(chosen: ["Weld > Press", "Press > Dock"]) fails e
      and e.message == "Weld and Dock are resting, and can't be in a chosen visit."

    made_up = Map.of([plant.crew("Press").team_id], id => (id, "no {id}"))
    expect plant.admin.send(
      Server.rounds.open(month("2027-03"), day("2027-03-05"), made_up)
    ) fails e and e.kind is :not_found
    expect has_no_round(plant)
  })
}

test "a member can't open a round by choosing its visits" {
  play(() => {
    plant = with_teams()
    call = Server.rounds.open(month("2027-01"), day("2027-03-05"), plant.choices(["Press > Paint"]))
    expect plant.member("Press").send(call) fails e and e.kind is :forbidden
    expect has_no_round(plant)
  })
}

test "of two coordinators who choose at once, the round has just one's choices" {
  play(() => {
    simulate(only: [], () => {
      plant = with_teams()
      wanted: [Str] = ["Press > Paint", "Weld > Paint"]
      replies = tasks.map_index(
        2,
        i => plant.admin.post_call(
          Server.rounds.open(month("2027-03"), day("2027-03-05"), plant.choices([wanted[i]]))
        ),
      )

      expect replies.count(reply => reply.status() == 200) == 1
      winner = wanted[if replies[0].status() == 200 { 0 } else { 1 }]
      expect plant.visits().filter(it => it.ends_with("(chosen)")) == ["{winner} (chosen)"]
    })
  })
}

// ## Teams that join or come back

const old_teams: [Str] = ["Press", "Weld", "Paint"]
const new_teams: [Str] = ["Dock", "Stores", "Pack"]

// Every visit that the old teams could make to each other has been made in these tests.
fn repeats_in(plant: Factory) -> List<Text> {
  plant.open_round().visits
    .filter(
      it => not it.is_chosen and old_teams.has(it.visitor.name) and old_teams.has(it.host.name)
    )
    .map(it => "{it.visitor.name} > {it.host.name}")
}

test "no visit is repeated when teams have joined or come back, with a choice or with none" {
  were_resting = each(false, true)
  play(() => {
    var plant = with_teams()
    if were_resting {
      for name in new_teams {
        plant.add_team(name)
        plant.rest(name)
      }
    }

    for for_month in ["2026-10", "2026-11", "2026-12"] { plant.finish(plant.open(for_month)) }
    for name in new_teams {
      if were_resting { plant.rest(name, is_resting: false) } else { plant.add_team(name) }
    }

    january = plant.open("2027-01", chosen: ["Press > Paint"])
    expect plant.visits().size == 6 and repeats_in(plant) == []
    plant.cancel(january)

    _ = plant.open("2027-01")
    visits = plant.open_round().visits
    expect visits.size == 6
    for i, visit in visits {
      expect old_teams.has(visit.visitor.name) != old_teams.has(visit.host.name)
      expect visit.host == visits[(i + 1) % 6].visitor
    }
  })
}

test "a visit that's been made less than its share is still repeated only if it has to be" {
  play(() => {
    var plant = with_teams()
    for for_month in month("2026-06").through(month("2026-11")) {
      plant.finish(plant.open("{for_month}", chosen: ["Press > Weld"]))
    }

    plant.finish(plant.open("2026-12"))
    for name in new_teams { plant.add_team(name) }
    january = plant.open("2027-01", chosen: ["Press > Dock"])
    expect repeats_in(plant) == []
    plant.cancel(january)
    _ = plant.open("2027-01", chosen: ["Dock > Stores"])
    expect repeats_in(plant).size == 1
  })
}

// ## Choosing on the form

// What each team's select shows.
fn picks(tab: BrowserTab) -> List<Text> { tab.texts(css(".hosts option:checked")) }

const no_picks = List.filled_by(3, _ => Text("Let the app choose"))

test "a coordinator chooses a visit, and the form has none after that round is canceled"
    with test_tabs {
  play(() => {
    plant = with_teams()
    tab = plant.admin.open_tab("/")
    tab.type("Month", "January 2027")
    tab.click("Choose visits")
    expect picks(tab) == no_picks
    expect tab.texts(css(".hosts label:first-child option"))
      == ["Let the app choose", "Weld", "Paint"]
    tab.type("Press visits", "Paint")
    tab.type("Weld visits", "Paint")
    tab.type("Weld visits", "Let the app choose")
    tab.click("Open the round")
    expect tab.is_visible("January 2027 round")
    expect plant.visits() == ["Press > Paint (chosen)", "Paint > Weld", "Weld > Press"]

    tab.click("Cancel the round")
    tab.click("Throw it away")
    if each(false, true) { tab.reload() }
    tab.click("Choose visits")
    expect picks(tab) == no_picks
    tab.type("Month", "January 2027")
    tab.click("Open the round")
    expect plant.visits() == ["Press > Weld", "Weld > Paint", "Paint > Press"]
  })
}

test "choices that are folded away are counted, and still sent" with test_tabs {
  play(() => {
    plant = with_teams()
    tab = plant.admin.open_tab("/")
    tab.click(css("summary"))
    tab.type("Press visits", "Paint")
    tab.click(css("summary"))
    expect tab.texts(css(".visit-choices")) == ["Choose visits 1 chosen"]
    tab.click("Open the round")
    expect plant.visits()[0] == "Press > Paint (chosen)"
  })
}

test "choices that weren't sent don't come back for a later round" with test_tabs {
  play(() => {
    plant = with_teams()
    tab = plant.admin.open_tab("/")
    tab.click("Choose visits")
    tab.type("Press visits", "Paint")
    is_away = each(false, true)
    if is_away { tab.click("Teams") }
    round_id = plant.open()
    wait(2s)
    plant.cancel(round_id)
    wait(2s)
    if is_away { tab.back() }
    if each(false, true) { tab.reload() }
    tab.click("Choose visits")
    expect picks(tab) == no_picks
  })
}

test "a choice of a team that has just been rested is refused, and the others stay" with test_tabs {
  (visitor, host) = each(("Press", "Dock"), ("Dock", "Press"))
  play(() => {
    plant = with_teams(four_teams)
    tab = invited("clerk", :coordinator).0.open_tab("/")
    tab.click("Choose visits")
    tab.type("{visitor} visits", host)
    tab.type("Weld visits", "Paint")
    plant.rest("Dock")
    wait(each(0s, 5s))  // The page may have heard of it by now.
    tab.click("Open the round")
    expect tab.is_visible("Dock is resting, and can't be in a chosen visit.")
      and has_no_round(plant)

    wait(5s)
    if visitor == "Press" {
      expect picks(tab) == ["Dock (resting)", "Paint", "Let the app choose"]
      tab.type("Press visits", "Let the app choose")
    } else {
      expect picks(tab) == ["Let the app choose", "Paint", "Let the app choose", "Press"]
      tab.type("Dock (resting) visits", "Let the app choose")
    }

    expect not tab.has_text(css(".hosts"), "Dock")
    tab.click("Open the round")
    expect plant.visits() == ["Press > Weld", "Weld > Paint (chosen)", "Paint > Press"]
  })
}

// ## Older data

test "a round that an earlier release opened keeps its visits and its sheet, and closes as usual"
    with test_tabs {
  play_from(before_choices, plant => {
    (february, tab) = (plant.open_round().id, plant.member("Weld").open_tab("/"))
    expect tab.texts(css(".visits li")) == [
      "Press visits Paint Paint shop Not yet",
      "Paint visits Weld Weld shop Handed in",
      "Weld visits Press Press shop Not yet",
    ]

    expect plant.member("Paint").send(Server.sheets.ours(february)).sheet
      == plant.good_sheet(february, "Paint", verdict: :fixed)

    plant.finish(february)
    confirmed = fixes_seen_by(plant.admin, :confirmed)
    expect confirmed.filter_map(fix => fix.confirmation?.visitor) == ["Paint", "Paint"]
    _ = plant.open("2027-03")
    expect plant.visits() == ["Press > Weld", "Weld > Paint", "Paint > Press"]
  })
}
