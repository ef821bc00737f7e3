import calls { Edit }
import test_tabs { css }
import server/scenarios { kill, start, wait }
import ./account { signed_in }
import ./factory { Factory, after_january, januarys_sheet, with_teams }
import ./fixes { ListedFix }
import ./fixing {
  fixes_seen_by, new_seal, plan_and_do, send_done, send_plan, titles, welds_fix, welds_work,
}
import ./main { play }
import ./older_data { before_fixes, play_from }
import ./plans { Work }
import ./reports
import ./results
import ./sheets

with scenarios

fn findings(fix: ListedFix) -> List<Text> {
  fix.findings.map(it => "{it.month} {it.visitor} {it.mark} {it.remark}")
}

fn fix_states(plant: Factory) -> List<Text> {
  fixes_seen_by(plant.admin).map(fix => "{fix.item}: {fix.state.name}, {fix.failed_checks} failed")
}

fn welds_score(plant: Factory, round_id: Str) -> Int {
  plant.admin.send(Server.reports.about(round_id, plant.crew("Weld").team_id)).scores.original
}

test "each 1 or 2 raises a fix when its round closes, and no sooner" {
  play(() => {
    plant = with_teams()
    january = plant.open("2027-01")
    var unexplained = januarys_sheet()
    unexplained.lines[2].remark = ""
    plant.save(january, "Press", unexplained, intent: :keep_draft)
    expect plant.save(january, "Press", unexplained) fails e and e.field == "lines[2].remark"
    plant.save(january, "Press", januarys_sheet())
    for reader in [plant.member("Press"), plant.member("Weld"), copy plant.admin] {
      expect fixes_seen_by(reader).is_empty()
    }

    plant.finish(january)
    raised = fixes_seen_by(plant.admin)
    expect raised.map(fix => "{fix.area.name}: {fix.item}")
      == ["Weld: Sort (seiri)", "Weld: Shine (seiso)"]
    expect findings(raised[0]) == ["2027-01 Press 2 Broken pallets"]
    expect findings(raised[1]) == ["2027-01 Press 1 Oil under the robot"]
    expect welds_score(plant, january) == 600
  })
}

test "a renamed item is the same item, and a fix outlasts its item" {
  play(() => {
    plant = after_january()
    plant.edit_checklist(items => {
      items[0].title = "Clear out"
      _ = items.remove(2)
    })

    february = plant.open("2027-02")
    var sheet = plant.good_sheet(february, "Paint")
    expect sheet.lines.size == 4 and sheet.verdicts.size == 2
    sheet.verdicts[1].verdict = :fixed
    (sheet.lines[0].mark, sheet.lines[0].remark) = (1, "More pallets")
    plant.save(february, "Paint", sheet)
    plant.finish(february)

    left = fixes_seen_by(plant.admin)
    expect fix_states(plant) == ["Clear out: open, 1 failed", "Shine (seiso): confirmed, 0 failed"]
    expect findings(left[0]) == ["2027-01 Press 2 Broken pallets", "2027-02 Paint 1 More pallets"]
    expect welds_score(plant, february) == 650
  })
}

test "verdicts take effect at the close, and a confirmed fix can't be changed" with test_tabs {
  play(() => {
    plant = after_january()
    february = plant.open("2027-02")
    plan_and_do(plant, "Shine")
    (shine, weld) = (welds_work(plant, "Shine"), plant.member("Weld"))
    var sheet = plant.good_sheet(february, "Paint")
    sheet.verdicts[1].verdict = :fixed
    plant.save(february, "Paint", sheet)
    expect fix_states(plant) == ["Sort (seiri): open, 0 failed", "Shine (seiso): done, 0 failed"]
    expect welds_work(plant, "Shine") == shine and welds_fix(plant, "Sort").failed_checks == 0

    plant.finish(february)
    kill()
    start([])
    expect fix_states(plant)
      == ["Sort (seiri): open, 1 failed", "Shine (seiso): confirmed, 0 failed"]
    expect welds_score(plant, february) == 800
    refusal = "That fix has been confirmed, so it can't be changed."
    expect send_plan(weld, shine, shine.plan) fails e and e.message == refusal
    expect send_done(weld, shine, is_done: false) fails e and e.message == refusal

    // Nor does it change with the names of its item and its owner.
    plant.edit_checklist(items => { items[2].title = "Clean" })
    _ = weld.send(Server.account.rename(Edit.of("weld", "Wendy")))
    tab = weld.open_tab("/fixes")
    expect tab.texts(css(".fix .badge")) == ["Open", "1 failed check"]
    tab.type("State", "Confirmed")
    expect titles(tab) == ["Weld: Shine (seiso)"] and tab.count(css(".fix button")) == 0
    expect tab.texts(css(".fix .badge")) == ["Confirmed"]
    expect tab.texts(css(".plan p")) == ["Replace the seal", "weld · Due Mar 10, 2027"]
    expect tab.texts(css(".confirmation")) == ["Confirmed by Paint in February 2027"]
    tab.type("State", "All")
    expect titles(tab) == ["Weld: Sort (seiri)", "Weld: Shine (seiso)"]
  })
}

test "a new low mark joins a fix that's not fixed, and follows one that is" {
  play(() => {
    plant = after_january()
    for item in ["Sort", "Shine"] { plan_and_do(plant, item) }
    (february, old_shine) = (plant.open("2027-02"), welds_work(plant, "Shine"))
    var sheet = plant.good_sheet(february, "Paint")
    (sheet.lines[0].mark, sheet.lines[0].remark) = (2, "Pallets still there")
    (sheet.lines[2].mark, sheet.lines[2].remark) = (1, "Dust on the ducts")
    sheet.verdicts[1].verdict = :fixed
    plant.save(february, "Paint", sheet)
    plant.finish(february)

    expect fix_states(plant) == [
      "Sort (seiri): open, 1 failed",
      "Shine (seiso): confirmed, 0 failed",
      "Shine (seiso): open, 0 failed",
    ]

    [sort, confirmed, raised] = fixes_seen_by(plant.admin) else panic("there are three")
    expect findings(sort)
      == ["2027-01 Press 2 Broken pallets", "2027-02 Paint 2 Pallets still there"]
    expect welds_work(plant, "Sort").plan == new_seal(plant.crew("Weld").user_id)
    expect findings(confirmed) == ["2027-01 Press 1 Oil under the robot"]
    expect findings(raised) == ["2027-02 Paint 1 Dust on the ducts"] and raised.plan is none

    // A screen that still shows January's Shine doesn't plan February's.
    behind = Work { ..welds_work(plant, "Shine"), id: old_shine.id }
    expect send_plan(plant.member("Weld"), behind, old_shine.plan) fails e and e.kind is :forbidden
  })
}

test "a canceled round, a missed visit and a resting team leave the fixes as they were" {
  play(() => {
    plant = after_january()
    (before, paint) = (fixes_seen_by(plant.admin), plant.member("Paint"))
    canceled = plant.open("2027-02")
    plant.save(canceled, "Paint", plant.good_sheet(canceled, "Paint", verdict: :fixed))
    plant.cancel(canceled, sheets_in: 1)

    missed = plant.open("2027-02")
    expect paint.send(Server.sheets.ours(missed)).sheet.verdicts.map(it => it.verdict is none)
      == [true, true]
    plant.save(
      missed,
      "Paint",
      plant.good_sheet(missed, "Paint", verdict: :fixed),
      intent: :keep_draft,
    )
    wait(5 * 24h)
    plant.close(missed)
    expect fixes_seen_by(plant.admin) == before

    march = plant.open("2027-03", due: "2027-03-31")
    visit =
      plant.open_round().visits.first_where(it => it.host.name == "Weld") else panic("it's in")
    listed = plant.member(visit.visitor.name).send(Server.sheets.ours(march)).fixes
    expect listed.map(it => it.item) == ["Sort (seiri)", "Shine (seiso)"]
    plant.cancel(march)

    plant.rest("Weld")
    plant.finish(plant.open("2027-03", due: "2027-03-31"))
    expect fixes_seen_by(plant.admin) == before
  })
}

// ## Older data

test "rounds that had closed raise no fixes, and a sheet that was in without a remark stands" {
  play_from(before_fixes, plant => {
    (february, press) = (plant.open_round().id, plant.member("Press"))
    january = press.send(Server.results.of_round(none)) else panic("it has closed")
    expect january.standings.filter_map(it => it.scores?.adjusted) == [800, 800, 600]
    expect fixes_seen_by(plant.admin).is_empty()
    expect press.send(Server.sheets.ours(february)).sheet.idea == "Half done"
    paints = plant.member("Paint").send(Server.sheets.ours(february)).sheet
    expect plant.save(february, "Paint", paints) fails e and e.field == "lines[0].remark"

    plant.finish(february)
    [raised] = fixes_seen_by(plant.admin) else panic("there's one")
    expect raised.area.name == "Weld" and raised.item == "Sort (seiri)"
    expect findings(raised) == ["2027-02 Paint 2 "]
    expect press.send(Server.results.of_round(january.id)) == january
  })
}
