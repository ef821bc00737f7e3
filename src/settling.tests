import server/scenarios
import ./factory { Factory, after_january, januarys_sheet, with_teams }
import ./fixes { ListedFix }
import ./main { play }
import ./reports

with scenarios

fn all_fixes(plant: Factory) -> List<ListedFix> {
  plant.admin.send(Server.fixes.list(none, :unconfirmed, 0)).fixes
}

fn findings(fix: ListedFix) -> List<Text> {
  fix.findings.map(it => "{it.month} {it.visitor} {it.mark} {it.remark}")
}

fn welds_score(plant: Factory, round_id: Str) -> Int {
  plant.admin.send(Server.reports.about(round_id, plant.crew("Weld").team_id)).scores.original
}

test "each 1 or 2 raises a fix when its round closes, and no sooner" {
  play(() => {
    plant = with_teams()
    january = plant.open("2027-01")
    var unexplained = januarys_sheet()
    unexplained.lines[2].remark = ""
    plant.save(january, "Press", unexplained, intent: :keep_draft)
    expect plant.save(january, "Press", unexplained) fails e and e.field == "lines[2].remark"
    plant.save(january, "Press", januarys_sheet())
    for reader in [plant.member("Press"), plant.member("Weld"), copy plant.admin] {
      expect reader.send(Server.fixes.list(none, :unconfirmed, 0)).fixes.is_empty()
    }

    plant.finish(january)
    raised = all_fixes(plant)
    expect raised.map(fix => "{fix.area.name}: {fix.item}")
      == ["Weld: Sort (seiri)", "Weld: Shine (seiso)"]
    expect findings(raised[0]) == ["2027-01 Press 2 Broken pallets"]
    expect findings(raised[1]) == ["2027-01 Press 1 Oil under the robot"]
    expect welds_score(plant, january) == 600
  })
}

test "a renamed item is the same item, and a fix outlasts its item" {
  play(() => {
    plant = after_january()
    plant.edit_checklist(items => {
      items[0].title = "Clear out"
      _ = items.remove(2)
    })

    february = plant.open("2027-02")
    var sheet = plant.good_sheet(february, "Paint")
    expect sheet.lines.size == 4
    (sheet.lines[0].mark, sheet.lines[0].remark) = (1, "More pallets")
    plant.save(february, "Paint", sheet)
    plant.finish(february)

    left = all_fixes(plant)
    expect left.map(fix => fix.item) == ["Clear out", "Shine (seiso)"]
    expect findings(left[0]) == ["2027-01 Press 2 Broken pallets", "2027-02 Paint 1 More pallets"]
    expect welds_score(plant, february) == 650
  })
}
