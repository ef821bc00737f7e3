import test_tabs { BrowserTab, css }
import server/scenarios
import ./factory { Factory, after_january, filled_in, with_teams }
import ./main { play }

with scenarios

pub fn titles(tab: BrowserTab) -> List<Text> { tab.texts(css(".fix h2")) }

test "the Fixes screen starts empty, and then shows what visitors found" with test_tabs {
  play(() => {
    plant = with_teams()
    tab = plant.member("Paint").open_tab("/")
    tab.click("Fixes")
    expect tab.is_visible("No fixes match.")

    january = plant.open("2027-01")
    plant.save(january, "Press", factory.januarys_sheet())
    plant.finish(january)
    tab.reload()
    expect titles(tab) == ["Weld: Sort (seiri)", "Weld: Shine (seiso)"]
    expect tab.texts(css(".finding p"))
      == ["January 2027: Press gave 2 (Weak)", "January 2027: Press gave 1 (Poor)"]
    expect tab.texts(css(".finding blockquote")) == ["Broken pallets", "Oil under the robot"]
  })
}

fn give_low_marks(plant: Factory, round_id: Str, team_name: Str, positions: [Int]) {
  var sheet = plant.good_sheet(round_id, team_name)
  for i in positions { (sheet.lines[i].mark, sheet.lines[i].remark) = (2, "Untidy") }
  plant.save(round_id, team_name, sheet)
}

test "fixes go by month raised, team name and the checklist's order, and are filtered by area"
    with test_tabs {
  play(() => {
    plant = with_teams(["Press", "Weld", "assembly"])
    january = plant.open("2027-01")
    give_low_marks(plant, january, "Press", [0, 1, 2])
    give_low_marks(plant, january, "Weld", [4])
    give_low_marks(plant, january, "assembly", [3])
    plant.finish(january)
    february = plant.open("2027-02")
    give_low_marks(plant, february, "Press", [0])
    plant.finish(february)
    plant.edit_checklist(items => {
      _ = items.remove(1)
      items.reverse()
    })

    tab = plant.admin.open_tab("/fixes")
    expect titles(tab) == [
      "assembly: Sustain (shitsuke)", "Press: Standardize (seiketsu)", "Weld: Shine (seiso)",
      "Weld: Sort (seiri)", "Weld: Set in order (seiton)", "assembly: Sort (seiri)",
    ]

    tab.type("Area", "assembly")
    expect titles(tab) == ["assembly: Sustain (shitsuke)", "assembly: Sort (seiri)"]
    tab.type("Area", "All areas")
    expect titles(tab).size == 6
  })
}

test "a long list comes 30 at a time, and a new filter starts it again" with test_tabs {
  play(() => {
    plant = with_teams(["A", "B", "C", "D", "E", "F", "G"])
    january = plant.open("2027-01")
    for crew in plant.crews { plant.hand_in(january, crew.name, [1; 5]) }
    plant.close(january)

    tab = plant.admin.open_tab("/fixes")
    expect titles(tab).size == 30 and titles(tab).last() == "F: Sustain (shitsuke)"
    expect tab.is_disabled("Previous")
    tab.click("Next")
    expect titles(tab).size == 5 and titles(tab).first() == "G: Sort (seiri)"
    expect tab.is_disabled("Next")
    tab.click("Previous")
    expect titles(tab).first() == "A: Sort (seiri)"
    tab.click("Next")
    tab.type("Area", "B")
    expect titles(tab).size == 5 and not tab.is_visible("Previous")
    expect not plant.admin.send(Server.fixes.list(none, :unconfirmed, 5)).has_more
  })
}
