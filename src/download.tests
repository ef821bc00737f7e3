import test_tabs
import server/scenarios
import ./factory { after_two_rounds }
import ./main { play }

test "the download has every closed score, and no sealed one" with scenarios, test_tabs {
  play(() => {
    plant = after_two_rounds()
    plant.hand_in(plant.open("2027-04"), "Press", [1; 5], "Still sealed")
    tab = plant.member("Press").open_tab("/results")
    tab.click("Download all")
    file = copy tab.downloads()[0]
    expect file.body.starts_with("\u{feff}Year,Month,Area,Visited by,Original,Adjusted,Idea")
    lines = file.text().lines()
    expect lines.size == 7
      and lines[5] == "2027,3,Paint,Press,68.0,75.2,Dated lids on the paint tins"
  })
}
