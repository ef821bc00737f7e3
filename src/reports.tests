import calls { Edit }
import test_tabs { css }
import server/scenarios { wait }
import ./checklist
import ./factory { after_january, after_two_rounds, filled_in, month, with_teams }
import ./main { play }
import ./sheets

with scenarios

test "a report shows each mark, and how the score was adjusted" with test_tabs {
  play(() => {
    tab = after_two_rounds().member("Paint").open_tab("/results")
    tab.click(css(".standings a", text: "Paint"))
    expect tab.texts(css("hgroup > *"))
      == ["Paint, March 2027", "Visited by Press, and handed in by press"]
    expect tab.texts(css(".stats dd"))
      == ["68.0", "17 of 25 marks", "+7.2", "From 2 of Press's visits", "75.2", "out of 100"]
    expect tab.texts(css(".mark-given")) == ["4 Good", "4 Good", "3 Fair", "3 Fair", "3 Fair"]
    expect tab.count(css(".pips .filled")) == 17
    expect tab.texts(css("blockquote")) == ["Dated lids on the paint tins"]
  })
}

test "a remark is sealed until the close, and stays with its item when the checklist changes"
    with test_tabs {
  play(() => {
    plant = with_teams()
    (round_id, press, weld) = (plant.open(), plant.member("Press"), plant.crew("Weld"))
    seen = plant.admin.send(Server.checklist.current())
    _ = plant.admin.send(Server.checklist.update(Edit.of(seen, checklist.Checklist {
      items: seen.items.reversed(),
    })))

    var sheet = filled_in([3; 5])
    sheet.lines[0].remark = "Old jigs by the door"
    _ = press.send(
      Server.sheets.save(
        round_id,
        Edit.of(press.send(Server.sheets.ours(round_id)).sheet, sheet),
        :hand_in,
      )
    )

    address = "/results/{round_id}/{weld.team_id}"
    expect weld.member.open_tab(address)
      .is_visible("The scores stay sealed until this round closes.")
    expect weld.member.send(Server.reports.of_team(weld.team_id)).visits.is_empty()
    for name in ["Weld", "Paint"] { plant.hand_in(round_id, name, [3; 5]) }
    plant.close(round_id)
    expect weld.member.open_tab(address)
      .has_text(css("li", showing: "Sort (seiri)"), "Old jigs by the door")
  })
}

test "a draft that was never handed in is never shown" {
  play(() => {
    plant = with_teams()
    (round_id, press) = (plant.open(), plant.member("Press"))
    change = Edit.of(press.send(Server.sheets.ours(round_id)).sheet, filled_in([1; 5]))
    _ = press.send(Server.sheets.save(round_id, change, :keep_draft))
    wait(120h)
    plant.close(round_id)
    expect plant.admin.send(Server.reports.about(round_id, plant.crew("Weld").team_id)) fails e
      and e.message == "No sheet was handed in about that area in that round."
  })
}

test "a team's page lists and draws the scores that its area was given" with test_tabs {
  play(() => {
    tab = after_two_rounds().admin.open_tab("/teams")
    tab.click("Weld")
    expect tab.texts(css(".past-visits li")) == [
      "March 2027 Visited by Paint 88.0 original 80.8 adjusted",
      "February 2027 Visited by Press 64.0 original 64.0 adjusted",
    ]
    expect tab.texts(css(".trend text")) == ["60", "70", "80", "90", "100", "Feb", "Mar"]
    expect ["x1", "y1", "x2", "y2"].map(name => tab.attribute(css(".trend .path"), name) else "")
      == ["25%", "90%", "75%", "48%"]
    expect tab.attribute(css(`.trend .original[cx="75%"]`), "cy") == "30%"
  })
}

test "a team's page lists every visit, and draws the latest twelve" with test_tabs {
  play(() => {
    plant = with_teams()
    for for_month in month("2026-03").through(month("2027-03")) {
      plant.finish(plant.open("{for_month}"))
    }

    tab = plant.admin.open_tab("/teams/{plant.crew("Weld").team_id}")
    expect tab.texts(css(".past-visits a")) == [
      "March 2027", "February 2027", "January 2027", "December 2026", "November 2026",
      "October 2026", "September 2026", "August 2026", "July 2026", "June 2026", "May 2026",
      "April 2026", "March 2026",
    ]

    expect tab.texts(css(".trend .month")).join(" ")
      == "Apr May Jun Jul Aug Sep Oct Nov Dec Jan Feb Mar"
    expect tab.count(css(".trend .adjusted")) == 12
  })
}

test "a report shows the verdicts that its visitor gave, by the names of the time" with test_tabs {
  play(() => {
    plant = after_january()
    plant.edit_checklist(items => {
      items[2].title = "Clean"
      _ = items.remove(0)
    })

    (february, weld) = (plant.open("2027-02"), plant.crew("Weld").team_id)
    var sheet = plant.good_sheet(february, "Paint")
    sheet.verdicts[1].verdict = :fixed
    plant.save(february, "Paint", sheet)
    plant.finish(february)
    plant.edit_checklist(items => { items[1].title = "Scrub" })
    _ = plant.open("2027-03")

    tab = plant.member("Weld").open_tab("/results/{february}/{weld}")
    expect tab.texts(css(".verdicts-given b")) == ["Clean", "Sort (seiri)"]
    expect tab.texts(css(".verdicts-given .badge")) == ["Fixed", "Not fixed"]
    tab.visit("/results/{february}/{plant.crew("Paint").team_id}")
    expect not tab.is_visible("Earlier fixes")
  })
}
