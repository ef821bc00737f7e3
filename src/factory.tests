// A small factory for the scenes to start from.
import calls { Edit, Seen }
import test_tabs { BrowserTab, css }
import time { Date, YearMonth }
import server/scenarios { TestClient }
import ../share/scoring { Mark }
import ./account { signed_in }
import ./checklist { Checklist, Item }
import ./choices { Choices }
import ./closing { Cancellation }
import ./people { invited }
import ./rounds { OpenRound }
import ./sheets { Intent, Line, Sheet, Verdict, VerdictLine }
import ./state { IdeaDraft }
import ./teams { TeamDetails }

// A team, and the one person who is on it.
pub data Crew { name: Text, team_id: Text, user_id: Text, member: TestClient }

// The admin coordinates, and is on no team.
pub data Factory { admin: TestClient, crews: List<Crew> }

// In the first round each of these visits the next, and the last visits the first.
pub fn with_teams(names: [Str] = ["Press", "Weld", "Paint"]) -> Factory {
  var plant = Factory { admin: signed_in("admin"), crews: [] }
  for name in names { plant.add_team(name) }
  plant
}

pub fn Factory.add_team(edit self, name: Str) {
  team_id = @admin.send(Server.teams.add(TeamDetails { name, area: "{name} shop" }))
  (member, user_id) = invited(name.lower_ascii(), team_id: team_id)
  @crews.push(Crew { name, team_id, user_id, member })
}

pub fn Factory.crew(self, name: Str) -> Crew {
  @crews.first_where(crew => crew.name == name) else panic("there's no such team")
}

pub fn Factory.member(self, team_name: Str) -> TestClient { @crew(team_name).member }

pub fn month(text: Str) -> YearMonth { YearMonth.parse(text) else panic("that isn't a month") }
pub fn day(text: Str) -> Date { Date.parse(text) else panic("that isn't a date") }

// A scene starts on 1 March 2027. Returns the round's id.
pub fn Factory.open(
  self,
  for_month: Str = "2027-03",
  chosen: [Str] = [],
  due: Str = "2027-03-05",
) -> Text {
  @admin.send(Server.rounds.open(month(for_month), day(due), @choices(chosen)))
}

// Each is written as "Press > Weld".
pub fn Factory.choices(self, visits: [Str]) -> Choices {
  Map.of(visits, visit => {
    (visitor, some(host)) = visit.cut_text(" > ") else panic("that isn't a visit")
    (@crew(visitor).team_id, @crew(host).team_id)
  })
}

pub fn Factory.open_round(self) -> OpenRound {
  @admin.send(Server.rounds.this_month()).round else panic("no round is open")
}

// The open round's, as in "Press > Weld", or "Press > Weld (chosen)".
pub fn Factory.visits(self) -> List<Text> {
  @open_round().visits.map(visit => {
    "{visit.visitor.name} > {visit.host.name}{if visit.is_chosen { " (chosen)" } else { "" }}"
  })
}

// A finished sheet for the checklist that a factory starts with. Only low marks have remarks.
pub fn filled_in(marks: [Mark], idea: IdeaDraft = "Shadow boards") -> Sheet {
  Sheet {
    lines: List.filled_by(marks.size, i => Line {
      id: i + 1,
      mark: marks[i],
      remark: if marks[i] <= 2 { "Untidy" } else { "" },
    }),
    idea,
  }
}

pub fn Factory.hand_in(
  self,
  round_id: Str,
  team_name: Str,
  marks: [Mark],
  idea: IdeaDraft = "Shadow boards",
) {
  verdicts = @good_sheet(round_id, team_name).verdicts
  @save(round_id, team_name, Sheet { ..filled_in(marks, idea), verdicts })
}

pub fn Factory.rest(self, team_name: Str, is_resting: Bool = true) {
  wanted = TeamDetails { name: team_name, area: "{team_name} shop", is_resting }
  change = Edit.of(TeamDetails { ..wanted, is_resting: not is_resting }, wanted)
  _ = @admin.send(Server.teams.update(@crew(team_name).team_id, change))
}

pub fn Factory.close(self, round_id: Str) { @admin.send(Server.closing.close(round_id)) }

// `sheets_in` is how many the admin's screen showed.
pub fn Factory.cancel(self, round_id: Str, sheets_in: Int = 0) {
  @admin.send(Server.closing.cancel(Seen.of(Cancellation { round_id, sheets_in })))
}

// What the admin does on the People screen.
pub fn Factory.move(self, user_id: Str, team_name: Str?) {
  everyone = @admin.send(Server.people.list())
  person = everyone.first_where(it => it.id == user_id) else panic("not listed")
  change = Edit.of(person.intended_team_id, team_name.map(name => @crew(name).team_id))
  _ = @admin.send(Server.people.set_team(user_id, change))
}

// Those on the Results screen, as in "Weld Visited by Paint 1 88.0 −7.2 80.8".
pub fn result_rows(tab: BrowserTab) -> List<Text> {
  tab.texts(css(".standings tbody tr")).map(row => row.words().list().join(" "))
}

// Weld scores the areas fairly, at 72 for Press, 76 for Weld and 80 for Paint. Press gives 12
// points less, and Paint 12 more. estimate.tests works out by hand that this makes their strictness
// 7.2.
pub fn after_two_rounds() -> Factory {
  plant = with_teams()
  february = plant.open("2027-02")
  plant.hand_in(february, "Press", [4, 3, 3, 3, 3], "Color-coded gas hoses")
  plant.hand_in(february, "Weld", [4, 4, 4, 4, 4], "Masks hang by the booth door")
  plant.hand_in(february, "Paint", [5, 4, 4, 4, 4], "Dies are stored in running order")
  plant.close(february)

  march = plant.open("2027-03")  // The ring now runs the other way.
  plant.hand_in(march, "Press", [4, 4, 3, 3, 3], "Dated lids on the paint tins")
  plant.hand_in(march, "Weld", [4, 4, 4, 3, 3], "A photo of the tidy bench")
  plant.hand_in(march, "Paint", [5, 5, 4, 4, 4], "Shadow boards for clamps")
  plant.close(march)
  plant
}

// ## Low marks

// The sheet that a team has now, finished with a 4 for every item and one verdict on every fix.
pub fn Factory.good_sheet(
  self,
  round_id: Str,
  team_name: Str,
  verdict: Verdict = :not_fixed,
) -> Sheet {
  sheet = @member(team_name).send(Server.sheets.ours(round_id)).sheet
  Sheet {
    lines: sheet.lines.map(line => Line { id: line.id, mark: 4, remark: "" }),
    idea: "Tape",
    verdicts: sheet.verdicts.map(line => VerdictLine { ..line, verdict }),
  }
}

pub fn Factory.save(self, round_id: Str, team_name: Str, sheet: Sheet, intent: Intent = :hand_in) {
  member = @member(team_name)
  change = Edit.of(member.send(Server.sheets.ours(round_id)).sheet, sheet)
  _ = member.send(Server.sheets.save(round_id, change, intent))
}

// The teams that haven't handed in give 4s, and then the round closes.
pub fn Factory.finish(self, round_id: Str) {
  for visit in @open_round().visits.filter(it => not it.is_handed_in) {
    @save(round_id, visit.visitor.name, @good_sheet(round_id, visit.visitor.name))
  }

  @close(round_id)
}

pub fn januarys_sheet() -> Sheet {
  var sheet = filled_in([2, 4, 1, 3, 5])
  sheet.lines[0].remark = "Broken pallets"
  sheet.lines[2].remark = "Oil under the robot"
  sheet
}

// Press has given Weld low marks for Sort and Shine. In the next round it's Paint that visits Weld.
pub fn after_january() -> Factory {
  plant = with_teams()
  january = plant.open("2027-01")
  plant.save(january, "Press", januarys_sheet())
  plant.finish(january)
  plant
}

pub fn Factory.edit_checklist(self, change: fn(edit List<Item>)) {
  seen = @admin.send(Server.checklist.current())
  var items: List<Item> = copy seen.items
  change(edit items)
  _ = @admin.send(Server.checklist.update(Edit.of(seen, Checklist { items })))
}
