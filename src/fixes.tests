import calls { Edit }
import test_tabs { css }
import server/scenarios { becomes_true, kill, start, wait }
import ./checklist { Item }
import ./factory { Factory, after_january, filled_in, with_teams }
import ./fixing { fixes_seen_by, new_seal, plan_and_do, send_plan, titles, welds_work }
import ./main { play }
import ./older_data { before_width, play_from }
import ./people { invited }
import ./sheets { Sheet, Verdict }
import ./reports
import ./rounds

with scenarios

test "the Fixes screen starts empty, and then shows what visitors found" with test_tabs {
  play(() => {
    plant = with_teams()
    tab = plant.member("Paint").open_tab("/")
    tab.click("Fixes")
    expect tab.is_visible("No fixes match.")

    january = plant.open("2027-01")
    plant.save(january, "Press", factory.januarys_sheet())
    plant.finish(january)
    tab.reload()
    expect titles(tab) == ["Weld: Sort (seiri)", "Weld: Shine (seiso)"]
    expect tab.texts(css(".finding p"))
      == ["January 2027: Press gave 2 (Weak)", "January 2027: Press gave 1 (Poor)"]
    expect tab.texts(css(".finding blockquote")) == ["Broken pallets", "Oil under the robot"]
  })
}

fn give_low_marks(plant: Factory, round_id: Str, team_name: Str, positions: [Int]) {
  var sheet = plant.good_sheet(round_id, team_name)
  for i in positions { (sheet.lines[i].mark, sheet.lines[i].remark) = (2, "Untidy") }
  plant.save(round_id, team_name, sheet)
}

test "fixes go by month raised, team name and the checklist's order, and are filtered by area"
    with test_tabs {
  play(() => {
    plant = with_teams(["Press", "Weld", "assembly"])
    january = plant.open("2027-01")
    give_low_marks(plant, january, "Press", [0, 1, 2])
    give_low_marks(plant, january, "Weld", [4])
    give_low_marks(plant, january, "assembly", [3])
    plant.finish(january)
    february = plant.open("2027-02")
    give_low_marks(plant, february, "Press", [0])
    plant.finish(february)
    plant.edit_checklist(items => {
      _ = items.remove(1)
      items.reverse()
    })

    tab = plant.admin.open_tab("/fixes")
    expect titles(tab) == [
      "assembly: Sustain (shitsuke)", "Press: Standardize (seiketsu)", "Weld: Shine (seiso)",
      "Weld: Sort (seiri)", "Weld: Set in order (seiton)", "assembly: Sort (seiri)",
    ]

    tab.type("Area", "assembly")
    expect titles(tab) == ["assembly: Sustain (shitsuke)", "assembly: Sort (seiri)"]
    tab.type("Area", "All areas")
    expect titles(tab).size == 6
  })
}

test "the order of team names ignores the width of their letters" {
  play(() => {
    plant = with_teams()
    january = plant.open("2027-01")
    for crew in plant.crews { give_low_marks(plant, january, crew.name, [0]) }
    plant.close(january)
    paint = copy plant.admin.send(Server.teams.list())[2]
    change = Edit.of(paint.details, teams.TeamDetails { ..paint.details, name: "Ｐａｉｎｔ" })
    _ = plant.admin.send(Server.teams.update(paint.id, change))
    expect fixes_seen_by(plant.admin).map(it => it.area.name) == ["Ｐａｉｎｔ", "Press", "Weld"]
  })
}

test "a long list comes 30 at a time, and a new filter starts it again" with test_tabs {
  play(() => {
    plant = with_teams(["A", "B", "C", "D", "E", "F", "G"])
    january = plant.open("2027-01")
    for crew in plant.crews { plant.hand_in(january, crew.name, [1; 5]) }
    plant.close(january)

    tab = plant.admin.open_tab("/fixes")
    expect titles(tab).size == 30 and titles(tab).last() == "F: Sustain (shitsuke)"
    expect tab.is_disabled("Previous")
    tab.click("Next")
    expect titles(tab).size == 5 and titles(tab).first() == "G: Sort (seiri)"
    expect tab.is_disabled("Next")
    tab.click("Previous")
    expect titles(tab).first() == "A: Sort (seiri)"
    tab.click("Next")
    tab.type("Area", "B")
    expect titles(tab).size == 5 and not tab.is_visible("Previous")
    expect not plant.admin.send(Server.fixes.list(none, :unconfirmed, 5)).has_more
  })
}

test "a team plans a fix, lets it run late, marks it done and undoes that" with test_tabs {
  play(() => {
    plant = after_january()
    _ = invited("aki", team_id: plant.crew("Weld").team_id)
    (tab, other) =
      (plant.member("Weld").open_tab("/fixes"), plant.member("Press").open_tab("/fixes"))
    expect tab.texts(css(".fix button")) == ["Make a plan", "Make a plan"]
    expect other.count(css(".fix button")) == 0
    tab.click("Make a plan: Shine (seiso)")
    expect tab.texts(css("dialog option")) == ["Choose someone", "aki", "weld"]
    tab.click("Save plan")
    expect tab.is_visible("Say what will be done.")
    tab.type("What will be done", "Replace the seal")
    tab.type("Owner", "aki")
    tab.type("Due date", "2027-02-28")
    tab.click("Save plan")
    expect tab.is_visible("Choose a date from today to 365 days ahead.")
    tab.type("Due date", "2027-03-01")
    tab.click("Save plan")
    shown: List<Text> = ["No plan yet", "Replace the seal", "aki · Due Mar 1, 2027"]
    expect becomes_true(5s, () => other.texts(css(".plan p")) == shown)
    other.close()
    expect tab.texts(css(".fix .badge")) == ["Open", "Open"]

    wait(6h)
    tab.reload()
    expect titles(tab) == ["Weld: Shine (seiso)", "Weld: Sort (seiri)"]
    expect tab.texts(css(".fix .badge")) == ["Open", "Overdue", "Open"]
    tab.click("Change the plan: Shine (seiso)")
    tab.type("What will be done", "Fit a new seal")
    tab.click("Save plan")
    expect tab.texts(css(".plan p"))[..2] == ["Fit a new seal", "aki · Due Mar 1, 2027"]

    tab.click("Mark done: Shine (seiso)")
    expect tab.texts(css(".fix .badge")) == ["Open", "Done"]
    tab.type("State", "Open")
    expect titles(tab) == ["Weld: Sort (seiri)"]
    tab.type("State", "Done")
    expect titles(tab) == ["Weld: Shine (seiso)"]
    tab.click("Undo done: Shine (seiso)")
    expect tab.is_visible("No fixes match.")
  })
}

test "confirmed fixes keep their places among the rest, on every page" {
  play(() => {
    plant = with_teams(["G", "F", "E", "D", "C", "B", "A"])
    for month in ["2027-01", "2027-02", "2027-03"] {
      round_id = plant.open(month)
      for visit in plant.open_round().visits {
        verdict = if visit.host.name == "B" { Verdict.not_fixed } else { :fixed }
        verdicts = plant.good_sheet(round_id, visit.visitor.name, verdict: verdict).verdicts
        plant.save(round_id, visit.visitor.name, Sheet { ..filled_in([1; 5]), verdicts })
      }

      plant.close(round_id)
    }

    var expected = List<Text>()
    for month in ["2027-01", "2027-02", "2027-03"] {
      for name in ["A", "B", "C", "D", "E", "F", "G"] {
        if name == "B" and month != "2027-01" { continue }
        for item_id in 1..=5 { expected.push("{month} {name} {item_id}") }
      }
    }

    for skip in [0, 5, 30, 60, 65, 90, 200] {
      page = plant.admin.send(Server.fixes.list(none, :everything, skip))
      expect page.fixes.map(it => "{it.findings[0].month} {it.area.name} {it.id.item_id}")
        == expected[min(skip, 95)..min(skip + 30, 95)]
      expect page.has_more == (skip < 65)
      expect plant.admin.send(Server.fixes.list(none, :confirmed, skip)).has_more == (skip < 30)
    }

    of_c = fixes_seen_by(plant.admin, :confirmed, plant.crew("C").team_id)
    expect of_c.size == 10 and of_c.all(it => it.area.name == "C")
  })
}

test "a member's first screen counts their team's fixes, and links to them" with test_tabs {
  play(() => {
    plant = after_january()
    (tab, counts) = (plant.member("Weld").open_tab("/"), css(".our-fixes dd"))
    expect tab.texts(css(".our-fixes dt")) == ["Unconfirmed", "Unplanned", "Overdue"]
    expect tab.texts(counts) == ["2", "2", "0"]
    tab.close()

    february = plant.open("2027-02")
    give_low_marks(plant, february, "Paint", [1, 3, 4])
    give_low_marks(plant, february, "Press", [0])
    plant.finish(february)
    plan_and_do(plant, "Sort")
    for item in ["Shine", "Sustain"] {
      send_plan(plant.member("Weld"), welds_work(plant, item), new_seal(plant.crew("Weld").user_id))
    }

    plan_and_do(plant, "Standardize")
    _ = plant.open("2027-03")
    wait(10 * 24h)
    later = plant.member("Weld").open_tab("/")
    expect later.texts(counts) == ["5", "1", "2"]
    later.click("See your fixes")
    expect titles(later).size == 5 and titles(later).all(title => title.starts_with("Weld"))
    expect plant.member("Press").open_tab("/").texts(counts) == ["0", "0", "0"]
    expect plant.admin.open_tab("/").count(counts) == 0
  })
}

// ## Names

fn names_of(plant: Factory, selection: Selection) -> List<Text> {
  fixes_seen_by(plant.admin, selection).map(fix => fix.item)
}

test "a fix keeps its item's latest name when the item is removed, and when it's confirmed"
    with test_tabs {
  play(() => {
    plant = after_january()
    plant.edit_checklist(items => { items[0].title = "Clutter" })
    plant.edit_checklist(items => { _ = items.remove(0) })
    expect titles(plant.admin.open_tab("/fixes")) == ["Weld: Shine (seiso)", "Weld: Clutter"]

    february = plant.open("2027-02")
    plant.edit_checklist(items => { items[1].title = "Oil and chips" })
    sheet = plant.member("Paint").open_tab("/sheet/{february}")
    expect sheet.texts(css(".check legend")) == ["Shine (seiso)", "Clutter"]
    sheet.close()
    plant.save(february, "Paint", plant.good_sheet(february, "Paint", verdict: :fixed))
    plant.finish(february)
    expect names_of(plant, :confirmed) == ["Oil and chips", "Clutter"]

    plant.edit_checklist(items => { items[1].title = "Cleaning" })
    kill()
    start([])
    tab = plant.admin.open_tab("/fixes")
    tab.type("State", "Confirmed")
    expect titles(tab) == ["Weld: Oil and chips", "Weld: Clutter"]
    report = plant.admin.send(Server.reports.about(february, plant.crew("Weld").team_id))
    expect report.verdicts.map(it => it.item) == ["Shine (seiso)", "Clutter"]
  })
}

test "fixes in older data keep the names that they showed" {
  play_from(before_width, plant => {
    expect names_of(plant, :unconfirmed) == ["Sort (seiri)"]
    expect names_of(plant, :confirmed) == ["Shine (seiso)"]
    plant.edit_checklist(items => { items.retain(item => item.title != "Oil and chips") })
    march = plant.open(chosen: ["Press > Weld"])
    expect plant.member("Press").send(Server.sheets.ours(march)).fixes.map(fix => fix.item)
      == ["Sort (seiri)"]
    plant.save(march, "Press", plant.good_sheet(march, "Press", verdict: :fixed))
    plant.finish(march)
    expect names_of(plant, :confirmed) == ["Sort (seiri)", "Shine (seiso)"]
  })
}

// ## A plain model of names

// The other two items are left alone, and never get a low mark.
type ItemId = Int where 1 <= it <= 3

type Step =
  | rename(ItemId)  // This puts back one that has been removed, as keeping a stale edit of it can.
  | remove(ItemId)
  | next_round(Verdict, gives_low_marks: Bool)
  | restart

type Steps = List<Step> where it.size <= 16

type Names = Map<Int, Text>  // by the item's id

data ModelRound { id: Text, checklist: Names, to_judge: List<Int> }

// Press visits Weld in every round. The last of `rounds` is open.
type Model {
  plant: Factory,
  checklist: Names,
  removed: Names = Map(),
  rounds: List<ModelRound> = [],
  unconfirmed: Set<Int> = Set(),
  confirmed: List<(Int, Text)> = [],
}

test "every fix has the name that a plain model gives it" (steps: Steps) {
  set_time_limit(5m)
  follow([:next_round(:fixed, true)] + steps)
}

test "the model agrees when an item is renamed and removed before its fix is raised, or put back" {
  follow([
    :rename(1), :remove(1), :rename(2), :next_round(:fixed, true), :rename(2), :remove(2), :restart,
    :next_round(:not_fixed, false), :rename(1), :rename(3), :next_round(:fixed, true), :rename(3),
    :remove(1), :rename(2), :remove(2), :next_round(:fixed, false),
  ])
}

fn follow(steps: [Step]) {
  play(() => {
    plant = with_teams(["Press", "Weld"])
    items = plant.admin.send(Server.checklist.current()).items
    var model = Model { plant, checklist: Map.of(items, item => (item.id, Text(item.title))) }
    model.open()
    for i, step in steps {
      match step {
        :rename(id) => model.checklist[id] = "Name {i}"
        :remove(id) => if model.checklist.swap_remove(id) is some(name) { model.removed[id] = name }
        :next_round(verdict, gives_low_marks) => model.next_round(verdict, gives_low_marks)
        :restart => {
          kill()
          start([])
        }
      }

      plant.edit_checklist(saved => {
        saved = model.checklist.map((id, title) => Item { id, title, hint: "" })
      })

      model.check()
    }
  })
}

fn Model.open(edit self) {
  month = @plant.admin.send(Server.rounds.this_month()).months_to_open[0]
  id = @plant.open("{month}")
  @rounds.push(ModelRound { id, checklist: @checklist, to_judge: @unconfirmed.into_list() })
}

fn Model.next_round(edit self, verdict: Verdict, gives_low_marks: Bool) {
  if @rounds.size == 14 { return }  // There's no month left to open.
  round = copy @rounds[@rounds.size - 1]
  if verdict is :fixed {
    @confirmed.append(round.to_judge.map(id => (id, @name_of(id, @checklist))))
    @unconfirmed = Set()
  }

  var sheet = @plant.good_sheet(round.id, "Press", verdict: verdict)
  for edit line in sheet.lines {
    if not gives_low_marks or line.id > 3 { continue }
    (line.mark, line.remark) = (1, "Untidy")
    @unconfirmed.add(line.id)
  }

  @plant.save(round.id, "Press", sheet)
  @plant.finish(round.id)
  @open()
}

fn Model.name_of(self, id: Int, checklist: Names) -> Text { checklist.get(id) else @removed[id] }

fn Model.check(self) {
  for (selection, expected) in [
    (Selection.unconfirmed, @unconfirmed.into_list().map(id => (id, @name_of(id, @checklist)))),
    (Selection.confirmed, copy @confirmed),
  ] {
    listed = fixes_seen_by(@plant.admin, selection)
    expect listed.map(fix => (fix.id.item_id, fix.item)).sorted() == expected.sorted()
  }

  (press, weld_id) = (@plant.member("Press"), @plant.crew("Weld").team_id)
  for i, round in @rounds {
    shown = if i == @rounds.size - 1 {
      press.send(Server.sheets.ours(round.id)).fixes.map(it => (it.item_id, it.item))
    } else {
      press.send(Server.reports.about(round.id, weld_id)).verdicts.map(it => (it.item_id, it.item))
    }

    expect shown.sorted() == round.to_judge.sorted().map(id => (id, @name_of(id, round.checklist)))
  }
}
