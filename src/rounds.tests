import tasks
import test_tabs { css }
import server/scenarios { kill, start, wait }
import ./factory { day, month, with_teams }
import ./fixes
import ./main { play, play_on }
import ./people { invited }
import ./sheets
import ./teams { TeamDetails }

with scenarios

test "a coordinator opens a round, and each team is told where to go" with test_tabs {
  play(() => {
    plant = with_teams()
    (office, floor) = (plant.admin.open_tab("/"), plant.member("Weld").open_tab("/"))
    expect floor.is_visible("No round is open") and not floor.is_visible("Open the round")
    expect office.is_visible("3 teams will take part: Press, Weld, and Paint.")
    office.click("Open the round")
    wait(2s)

    expect floor.texts(css("hgroup > *")) == ["March 2027 round", "Due Mar 31, in 30 days"]
    expect floor.texts(css(".our-visit h2")) == ["Paint"]
      and floor.has_text(css(".our-visit"), "Paint shop")
    expect floor.texts(css(".our-visitors h2")) == ["Press"]
    expect floor.texts(css(".visits div > span"))
      == ["Press visits Weld", "Weld visits Paint", "Paint visits Press"]
    expect floor.texts(css(".ring text")) == ["Press", "Weld", "Paint"]
    expect floor.texts(css(".ring .mine text")) == ["Weld"]
    expect office.count(css(".our-visit")) == 0
  })
}

test "a resting team is left out, and one team alone can't have a round" with test_tabs {
  play(() => {
    plant = with_teams(["Press"])
    stores = TeamDetails { name: "Stores", area: "Dock", is_resting: true }
    _ = plant.admin.send(Server.teams.add(stores))
    expect plant.open() fails e and e.message.contains("at least two teams")
    tab = plant.admin.open_tab("/")
    expect tab.is_visible("Add the teams")

    _ = plant.admin.send(Server.teams.add(TeamDetails { name: "Weld", area: "Hall 2" }))
    tab.reload()
    expect tab.has_text(css(".alert"), "Nobody is on Weld yet.")
    tab.click("Open the round")
    expect tab.texts(css(".visits div > span")) == ["Press visits Weld", "Weld visits Press"]
  })
}

test "a round isn't opened by a member, for a far-off month, or with a date that has passed in Japan" {
  play(() => {
    plant = with_teams()
    march = Server.rounds.open(month("2027-03"), day("2027-03-01"))
    expect plant.member("Press").send(march) fails e and e.kind is :forbidden
    expect plant.open(each("2027-05", "2026-02", "9999-12")) fails e
      and e.message == "Choose a month in the past year, or next month."
    wait(6h)  // It's now just after midnight in Japan, and still the 1st in UTC.
    expect plant.admin.send(march) fails e and e.message == "That date has already passed."
  })
}

test "of three people who open a round at once, one succeeds, and it outlasts a restart" {
  play(() => {
    simulate(only: [], () => {
      plant = with_teams()
      months = ["2027-02", "2027-03", "2027-04"]
      replies = tasks.map_index(
        3,
        i => plant.admin.post_call(Server.rounds.open(month(months[i]), day("2027-03-05"))),
      )
      expect replies.count(reply => reply.status() == 200) == 1
      expect replies.count(reply => reply.contains("A round is already open.")) == 2
      opened = plant.open_round()
      kill()
      start([])
      expect plant.open_round() == opened
    })
  })
}

test "a team that's added during a round is told that it has no visit" with test_tabs {
  play(() => {
    plant = with_teams()
    round_id = plant.open()
    stores = plant.admin.send(Server.teams.add(TeamDetails { name: "Stores", area: "Dock" }))
    (newcomer, _) = invited("stores", team_id: stores)
    notice = "Your team isn't in this round, so it has no visit to make."
    expect newcomer.open_tab("/").is_visible(notice)
    expect not plant.member("Press").open_tab("/").is_visible(notice)
    expect newcomer.send(Server.sheets.ours(round_id)) fails e
      and e.message == "Your team isn't in this round."
  })
}

test "the due date that's offered suits the month, unless one has been typed" with test_tabs {
  (chosen, typed, due) = each(
    ("February 2027", "", "2027-03-31"),
    ("April 2027", "", "2027-04-30"),
    ("April 2027", "2027-04-10", "2027-04-10"),
  )

  play(() => {
    plant = with_teams()
    tab = plant.admin.open_tab("/")
    if typed != "" { tab.type("Sheets due", typed) }
    tab.type("Month", chosen)
    tab.click("Open the round")
    expect tab.is_visible("{chosen} round") and plant.open_round().due == day(due)
  })
}

// ## Older data

// A scene saved these with the last release in which no visit could be chosen. January is as in
// `after_january`. In February's round Paint has handed in 4s, with "Fixed" for both of Weld's
// fixes.
const old_log_0: [u8] = embed "../test/before_choices/state.0"
const old_log_1: [u8] = embed "../test/before_choices/state.1"
const old_log_end: [u8] = embed "../test/before_choices/state.end"

test "a round that an earlier release opened keeps its visits and its sheet, and closes as usual"
    with test_tabs {
  play_on(
    [("data/state.0", old_log_0), ("data/state.1", old_log_1), ("data/state.end", old_log_end)],
    () => {
      // Every scene uses the same idempotency keys, and the saved ones last a day.
      wait(25h)
      plant = factory.as_saved()
      (february, tab) = (plant.open_round().id, plant.member("Weld").open_tab("/"))
      expect tab.texts(css(".visits li")) == [
        "Press visits Paint Paint shop Not yet",
        "Paint visits Weld Weld shop Handed in",
        "Weld visits Press Press shop Not yet",
      ]

      expect plant.member("Paint").send(Server.sheets.ours(february)).sheet
        == plant.good_sheet(february, "Paint", verdict: :fixed)

      plant.finish(february)
      confirmed = plant.admin.send(Server.fixes.list(none, :confirmed, 0)).fixes
      expect confirmed.filter_map(fix => fix.confirmation?.visitor) == ["Paint", "Paint"]
      _ = plant.open("2027-03")
      expect plant.visits() == ["Press > Weld", "Weld > Paint", "Paint > Press"]
    },
  )
}
