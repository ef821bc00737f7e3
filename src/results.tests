import test_tabs { css }
import server/scenarios { kill, start, wait }
import ./factory { after_two_rounds, result_rows, with_teams }
import ./main { play }

with scenarios

test "adjusted scores are shown beside the originals, and decide the ranks" with test_tabs {
  play(() => {
    tab = after_two_rounds().member("Weld").open_tab("/results")
    expect tab.texts(css("h1")) == ["March 2027 results"]
    expect result_rows(tab) == [
      "Weld Visited by Paint 1 88.0 −7.2 80.8",
      "Paint Visited by Press 2 68.0 +7.2 75.2",
      "Press Visited by Weld 3 72.0 0.0 72.0",
    ]
    expect tab.texts(css(".stats dd")) == [
      "Weld",
      "80.8 adjusted",
      "80.8",
      "Rank 1 of 3, originally 88.0",
      "Read your report",
      "76.0",
      "3 of 3 areas scored",
    ]
    expect tab.texts(css(".averages .number")) == ["4.3", "4.3", "3.7", "3.3", "3.3"]
    expect tab.is_visible("60 to 100 points")
    winner = ".standings tr:has(.ours)"
    expect tab.attribute(css("{winner} .original"), "style") == "left: 70%;"
    expect tab.attribute(css("{winner} .adjusted"), "style") == "left: 52%;"
  })
}

test "an area that improves is partly put down to its visitors, and can be ranked last"
    with test_tabs {
  play(() => {
    plant = with_teams()
    january = plant.open("2027-01")
    plant.hand_in(january, "Press", [3; 5])
    plant.finish(january)
    february = plant.open("2027-02")
    plant.hand_in(february, "Paint", [5, 4, 4, 4, 4])
    plant.finish(february)

    tab = plant.admin.open_tab("/results")
    expect result_rows(tab) == [
      "Paint Visited by Press 1 80.0 +4.8 84.8",
      "Press Visited by Weld 2 80.0 0.0 80.0",
      "Weld Visited by Paint 3 84.0 −4.8 79.2",
    ]

    tab.type("Round", "January 2027")
    expect result_rows(tab).last() == "Weld Visited by Press 3 60.0 0.0 60.0"
  })
}

test "an adjusted score stops at 100, and shares its rank with another that's there"
    with test_tabs {
  play(() => {
    plant = with_teams()
    for for_month in ["2027-01", "2027-02"] {
      round_id = plant.open(for_month)
      for crew in plant.crews { plant.hand_in(round_id, crew.name, [5; 5]) }
      if for_month == "2027-01" { plant.hand_in(round_id, "Press", [3; 5]) }
      plant.close(round_id)
    }

    tab = plant.admin.open_tab("/strictness")
    expect tab.texts(css(".leaning .name b")) == ["Press", "Weld", "Paint"]
    expect tab.texts(css(".leaning .number")) == ["+8.0", "0.0", "−8.0"]
    tab.visit("/results")
    expect result_rows(tab) == [
      "Paint Visited by Press 1 100.0 0.0 100.0",
      "Press Visited by Weld 1 100.0 0.0 100.0",
      "Weld Visited by Paint 3 100.0 −8.0 92.0",
    ]
  })
}

test "a first round isn't adjusted, and stays as it was announced" with test_tabs {
  play(() => {
    plant = after_two_rounds()
    kill()
    start([])
    tab = plant.member("Weld").open_tab("/results")
    tab.type("Round", "February 2027")
    expect tab.has_text(css(".alert"), "Nothing is adjusted in this round.")
    expect result_rows(tab) == [
      "Press Visited by Paint 1 84.0 0.0 84.0",
      "Paint Visited by Weld 2 80.0 0.0 80.0",
      "Weld Visited by Press 3 64.0 0.0 64.0",
    ]
  })
}

test "equal scores share a rank, and a missed visit is named but not counted" with test_tabs {
  play(() => {
    plant = with_teams(["Press", "Weld", "Paint", "Stores"])
    round_id = plant.open()
    for name in ["Press", "Weld"] { plant.hand_in(round_id, name, [4; 5]) }
    plant.hand_in(round_id, "Paint", [1; 5])
    wait(120h)
    tab = plant.admin.open_tab("/")
    tab.click("Close the round")
    tab.click("Close and publish")
    expect result_rows(tab) == [
      "Paint Visited by Weld 1 80.0 0.0 80.0",
      "Weld Visited by Press 1 80.0 0.0 80.0",
      "Stores Visited by Paint 3 20.0 0.0 20.0",
      "Press Visited by Stores Missed",
    ]
    expect tab.texts(css(".stats dd"))
      == ["Paint and Weld", "80.0 adjusted", "60.0", "3 of 4 areas scored"]
    expect tab.texts(css(".averages .number"))[0] == "3.0"
    expect tab.attribute(css(".averages > :first-child .track > span"), "style") == "width: 60%;"
  })
}

test "up to three areas that tie for tidiest are named, and more are counted" with test_tabs {
  (count, tidiest) = each((3, "Paint, Press, and Weld"), (4, "4 teams tied"))
  play(() => {
    plant = with_teams(["Press", "Weld", "Paint", "Dock"][..count])
    plant.finish(plant.open())
    expect plant.admin.open_tab("/results").texts(css(".stats > :first-child > *"))
      == ["Tidiest area", tidiest, "80.0 adjusted"]
  })
}

test "an open round has no results, and a round with no sheets has no scores" with test_tabs {
  play(() => {
    plant = with_teams()
    round_id = plant.open()
    tab = plant.admin.open_tab("/results")
    expect tab.is_visible("There are no results yet. They appear here when a round closes.")
    expect plant.admin.send(Server.results.of_round(round_id)) fails e
      and e.message.contains("sealed")
    tab.close()  // The simulator can't keep a tab following changes for days.

    wait(120h)
    plant.close(round_id)
    later = plant.admin.open_tab("/results")
    expect result_rows(later) == [
      "Paint Visited by Weld Missed",
      "Press Visited by Paint Missed",
      "Weld Visited by Press Missed",
    ]
    expect later.count(css(".stats")) == 0
  })
}

test "the first screen sums up the latest closed round" with test_tabs {
  play(() => {
    tab = after_two_rounds().member("Paint").open_tab("/")
    expect tab.is_visible("How March 2027 went")
    expect tab.is_visible("75.2") and tab.is_visible("Rank 2 of 3, originally 68.0")
  })
}
