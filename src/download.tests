import test_tabs
import server/scenarios
import ./factory { after_two_rounds, with_teams }
import ./main { play }

test "the download has every closed score, and no sealed one" with scenarios, test_tabs {
  play(() => {
    plant = after_two_rounds()
    plant.hand_in(plant.open("2027-04"), "Press", [1; 5], "Still sealed")
    tab = plant.member("Press").open_tab("/results")
    tab.click("Download all")
    file = copy tab.downloads()[0]
    expect file.body.starts_with("\u{feff}Year,Month,Area,Visited by,Original,Adjusted,Idea")
    lines = file.text().lines()
    expect lines.size == 7
      and lines[5] == "2027,3,Paint,Press,68.0,75.2,Dated lids on the paint tins"
  })
}

test "an idea stays in one cell as it was typed, but is never worked out as a formula"
    with scenarios {
  play(() => {
    plant = with_teams()
    january = plant.open("2027-01")
    plant.hand_in(january, "Press", [4; 5], `Bins, "red" ones`)
    plant.hand_in(january, "Weld", [4; 5], "=1+1")
    plant.hand_in(january, "Paint", [4; 5], "影絵\nボード")
    plant.close(january)

    rows = csv.rows(plant.admin.send(Server.download.all_scores()), ',')
    expect rows.map(row => row.size) == [7, 7, 7, 7]
    expect rows.map(row => "{row[3]}: {row[6]}")
      == ["Visited by: Idea", "Paint: 影絵\nボード", `Press: Bins, "red" ones`, "Weld: '=1+1"]
  })
}
