import test_tabs { css }
import server/scenarios { becomes_true, wait }
import ./factory { after_two_rounds, month, with_teams }
import ./main { play }

with scenarios

const lids = css(".idea", showing: "Dated lids")

test "the board lists closed rounds' ideas, newest first, and can be searched" with test_tabs {
  play(() => {
    plant = after_two_rounds()
    plant.hand_in(plant.open("2027-04"), "Press", [3; 5], "Still sealed")
    tab = plant.member("Weld").open_tab("/ideas?limit=3")
    march: List<Text> = [
      "A photo of the tidy bench",
      "Dated lids on the paint tins",
      "Shadow boards for clamps",
    ]
    expect tab.texts(css("blockquote")) == march
    expect tab.has_text(lids, "Seen at Paint by Press, March 2027")
    tab.click("Show older ideas")
    expect tab.count(css(".idea")) == 6 and not tab.is_visible("Show older ideas")

    tab.click("From our area")
    expect tab.texts(css("blockquote")) == ["Shadow boards for clamps", "Color-coded gas hoses"]
    expect tab.count(css(".idea button")) == 0
    tab.type("Search the ideas", "GAS ")
    expect becomes_true(2s, () => tab.texts(css("blockquote")) == ["Color-coded gas hoses"])
    tab.type("Search the ideas", "sealed")
    expect becomes_true(2s, () => tab.is_visible("No ideas match."))
  })
}

test "a search ignores the width of letters, and ideas are shown as they were typed"
    with test_tabs {
  play(() => {
    plant = with_teams()
    march = plant.open()
    plant.hand_in(march, "Press", [4; 5], "ｶﾞｲﾄﾞ rail")
    plant.hand_in(march, "Weld", [4; 5], "ガイド板")
    plant.hand_in(march, "Paint", [4; 5], "Shadow boards")
    plant.close(march)

    tab = plant.admin.open_tab("/ideas")
    for search in ["ガイド", "ｶﾞｲﾄﾞ"] {
      tab.type("Search the ideas", search)
      wait(2s)
      expect tab.texts(css("blockquote")) == ["ｶﾞｲﾄﾞ rail", "ガイド板"]
    }

    tab.type("Search the ideas", each("カイト", "ｶｲﾄ", "ｶﾞｲﾄ"))
    expect becomes_true(2s, () => tab.is_visible("No ideas match."))
  })
}

test "the board reaches ideas that are over a year old" {
  play(() => {
    plant = with_teams(["Press", "Weld"])
    for i, each_month in month("2026-03").through(month("2027-04")) {
      round_id = plant.open("{each_month}")
      for team in ["Press", "Weld"] { plant.hand_in(round_id, team, [3; 5], "Idea {i}.") }
      plant.close(round_id)
    }

    for limit in [23, 24, 25, 28, 29] {
      shown = plant.admin.send(Server.ideas.board("", :everything, limit))
      expect shown.ideas.map(it => it.text)
        == List.filled_by(min(limit, 28), i => "Idea {13 - i / 2}.")
      expect shown.has_more == (limit < 28)
    }

    expect plant.admin.send(Server.ideas.board("Idea 0.", :everything, 30)).ideas.size == 2
  })
}

test "a team tries an idea, adopts it and takes that back, and its source sees each step"
    with test_tabs {
  play(() => {
    plant = after_two_rounds()
    (weld, paint) = (
      plant.member("Weld").open_tab("/ideas?search=lids"),
      plant.member("Paint").open_tab("/ideas"),
    )
    weld.click("Trying it")
    expect becomes_true(5s, () => paint.has_text(lids, "Weld is trying it"))
    weld.click("Adopted")
    expect becomes_true(5s, () => paint.texts(css(".badge")) == ["Weld adopted it"])

    ours = Server.ideas.board("", :borrowed_by_us, 30)
    expect plant.member("Weld").send(ours).ideas.map(idea => idea.text)
      == ["Dated lids on the paint tins"]
    expect plant.member("Press").send(ours).ideas.is_empty()
    weld.click("Adopted")
    expect becomes_true(5s, () => paint.count(css(".badge")) == 0)
  })
}

test "nobody borrows their own area's idea, a sealed one, or one for a team that they aren't on" {
  play(() => {
    plant = after_two_rounds()
    idea = copy plant.admin.send(Server.ideas.board("lids", :everything, 1)).ideas[0]
    for outsider in [plant.member("Paint"), copy plant.admin] {
      expect outsider.send(Server.ideas.borrow(idea.round_id, idea.host.id, :trying)) fails e
        and e.message == "Only another team can borrow an area's idea."
    }

    (april, weld) = (plant.open("2027-04"), plant.member("Weld"))
    expect weld.send(Server.ideas.borrow(april, idea.host.id, :trying)) fails e
      and e.message.contains("sealed")
    expect weld.send(Server.ideas.borrow(idea.round_id, "x", :trying)) fails e
      and e.kind is :not_found
  })
}

test "a search can be as long as an idea, and no longer" with test_tabs {
  play(() => {
    weld = after_two_rounds().member("Weld")
    for (length, status) in [(500, 200), (501, 400), (30_000, 400)] {
      body = `{"selection": "everything", "limit": 30, "search": "` + "整".repeat(length) + `"}`
      expect weld.post("/_calls/ideas/board", body).status() == status
    }

    tab = weld.open_tab("/ideas")
    expect tab.attribute("Search the ideas", "maxlength") == "500"
    tab.type("Search the ideas", "整".repeat(500))
    expect becomes_true(2s, () => tab.is_visible("No ideas match."))
    tab.type("Search the ideas", "lids")
    expect becomes_true(2s, () => tab.count(css(".idea")) == 1)
  })
}
