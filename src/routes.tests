// Runs generated steps on the server and on a plain model of NOTES.md. The proofs only say what's
// never allowed, so this also makes sure that all the rest is.
import calls { Edit, Seen }
import time { Date }
import server/scenarios { TestClient, kill, start, wait }
import ../share/scoring { Mark }
import ./account { signed_in }
import ./closing
import ./factory { Factory, filled_in, with_teams }
import ./fixing { fixes_seen_by }
import ./main { play }
import ./people { id_of }
import ./plans { PlanDetails }
import ./results { RoundResults }
import ./rounds
import ./sheets { Intent, Sheet, Verdict, VerdictLine }
import ./strictness

with scenarios

// Three people start on the teams with their numbers. The fourth is the coordinator, who is on
// none.
type Person = Int where 0 <= it <= 3
type Member = Int where 0 <= it <= 2
type TeamNumber = Int where 0 <= it <= 2
const coordinator: Person = 3
const names: List<Text> = ["press", "weld", "paint", "Admin"]

type Step =
  | open
  | choose(TeamNumber, host: TeamNumber)  // for the next try at opening a round
  | save(Person, Mark, Intent)
  | place(Person, TeamNumber?)
  | disable_and_enable(Member)
  | pass_due_date
  | close
  | cancel
  | finish_round(Mark, Mark, Mark)  // so that a short list of steps gets through several rounds
  | restart
  | judge(Verdict)  // Later sheets give this to odd-numbered items, and the opposite to the rest.
  // These two are about the area's first unconfirmed fix.
  | plan(Person, TeamNumber, owner: Person)
  | set_done(Person, TeamNumber, Bool)

type Steps = List<Step> where it.size <= 24

// A sheet has the same mark for every item.
data ModelRound {
  id: Text,
  chosen: Map<Text, Text>,               // the host's id, by the visiting team's
  marks: Map<Text, Mark> = Map(),        // by the visiting team's id
  verdicts: Map<Text, Verdict> = Map(),  // the same
  handed_in: Set<Text> = Set(),
  sides: Set<(Person, Text)> = Set(),  // every team that each person has been on in it
  is_overdue: Bool = false,
}

// A plan is always due on the day that it's saved.
data ModelFix {
  area_id: Text,
  item_id: Int,
  findings: List<Text>,
  owner: Person? = none,
  due: Date? = none,
  is_done: Bool = false,
  failed_checks: Int = 0,
  confirmed: Text? = none,
}

type Model {
  plant: Factory,
  team_ids: List<Text?>,  // by person
  intended: List<Text?>,  // for when no round is open
  round: ModelRound? = none,
  picks: Map<TeamNumber, TeamNumber> = Map(),
  published: List<RoundResults> = [],
  verdict: Verdict = :fixed,
  fixes: List<ModelFix> = [],
}

test "the server agrees with a plain model" (steps: Steps) {
  set_time_limit(5m)
  follow(steps)
}

test "the server agrees with the model through moves, a missed visit and a canceled round" {
  follow([
    :finish_round(2, 4, 5), :save(0, 1, :keep_draft), :place(0, 1), :place(coordinator, 0), :close,
    :finish_round(3, 3, 5), :save(0, 5, :hand_in), :save(1, 2, :keep_draft), :restart, :open,
    :save(coordinator, 4, :keep_draft), :place(2, none), :pass_due_date, :close, :open,
    :save(2, 1, :hand_in), :place(2, 2), :save(2, 1, :hand_in), :place(1, 0), :cancel, :open,
  ])
}

test "the server agrees with the model when people leave teams and are put back" {
  follow([
    :place(0, 1), :place(0, none), :restart, :place(0, 2), :place(0, 0), :save(0, 2, :hand_in),
    :disable_and_enable(0), :place(0, 0), :save(0, 5, :hand_in), :disable_and_enable(1),
    :place(1, 2), :place(1, 1), :place(2, none), :cancel, :open, :place(2, 0), :place(2, 1),
  ])
}

test "the server agrees with the model as fixes are raised, planned, reopened and confirmed" {
  follow([
    :finish_round(1, 2, 4), :plan(1, 1, 1), :plan(0, 1, 1), :plan(2, 2, 0), :plan(2, 2, 2),
    :set_done(0, 1, true), :set_done(1, 1, true), :pass_due_date, :judge(:not_fixed),
    :finish_round(2, 5, 1), :place(1, 0), :place(1, 1), :set_done(1, 1, true), :restart,
    :judge(:fixed), :save(0, 1, :hand_in), :save(1, 1, :keep_draft), :pass_due_date, :close, :open,
    :save(2, 2, :hand_in), :cancel, :open, :disable_and_enable(2), :finish_round(3, 3, 3),
  ])
}

test "the server agrees with the model when visits are chosen, repeated and refused" {
  follow([
    :choose(0, 1), :finish_round(2, 4, 1), :choose(0, 1), :choose(2, 0), :restart,
    :finish_round(1, 3, 5), :cancel, :open, :choose(1, 1), :finish_round(4, 2, 2), :choose(0, 1),
    :choose(1, 0), :open, :choose(0, 2), :choose(1, 2), :open, :choose(2, 1), :open, :choose(0, 1),
    :open,
  ])
}

test "the server agrees with the model when a draft comes after the sheet is in" {
  follow([:save(0, 4, :hand_in), :save(0, 3, :keep_draft), :save(0, 3, :hand_in)])
}

fn follow(steps: [Step]) {
  play(() => {
    plant = with_teams()
    var team_ids = plant.crews.map(crew => some(crew.team_id))
    team_ids.push(none)
    var model = Model { plant, team_ids, intended: team_ids }
    model.run(:open)
    for step in steps {
      model.note_sides()
      model.run(step)
      model.drop_owners_who_left()
      model.check_screens()
      model.check_fixes()
    }
  })
}

fn Model.client(self, person: Person) -> TestClient {
  if person == coordinator { @plant.admin } else { @plant.crews[person].member }
}

fn Model.note_sides(edit self) {
  for person in 0..4 {
    if edit @round is some(round) and @team_ids[person] is some(team_id) {
      round.sides.add((person, team_id))
    }
  }
}

fn Model.run(edit self, step: Step) {
  match step {
    :open => @open()
    :choose(visitor, host) => @picks[visitor] = host
    :save(person, mark, intent) => @save(person, mark, intent)
    :place(person, team) => @place(person, team.map(it => @plant.crews[it].team_id))
    :disable_and_enable(member) => @disable_and_enable(member)
    :pass_due_date => {
      wait(24h)
      if edit @round is some(round) { round.is_overdue = true }
    }
    :close => @close()
    :cancel => @cancel()
    :finish_round(first, second, third) => {
      for person, mark in [first, second, third] { @save(person, mark, :hand_in) }
      @close()
      @open()
    }
    :restart => {
      kill()
      start([])
    }
    :judge(verdict) => @verdict = verdict
    :plan(person, team, owner) => @plan(person, team, owner)
    :set_done(person, team, is_done) => @set_done(person, team, is_done)
  }
}

fn Model.open(edit self) {
  now = @plant.admin.send(Server.rounds.this_month())
  month = now.months_to_open.first() else return
  picks = replace(edit @picks, Map())
  chosen = Map.of(picks.keys(), it => (@plant.crews[it].team_id, @plant.crews[picks[it]].team_id))
  reply = @plant.admin.post_call(Server.rounds.open(month, now.today, chosen))

  // Three teams can only go round one way or the other.
  is_possible = [1, 2].any(step => picks.all((visitor, host) => host == (visitor + step) % 3))
  opens = @round is none and is_possible
  expect (reply.status() == 200) == opens
  if opens { @round = ModelRound { id: @plant.open_round().id, chosen } }
}

fn Model.save(edit self, person: Person, mark: Mark, intent: Intent) {
  var round = @round else return
  before = @team_ids[person].map(_ => @client(person).send(Server.sheets.ours(round.id)).sheet)
  verdicts = (before?.verdicts else []).map(line => VerdictLine {
    ..line,
    verdict: verdict_on(line.item_id, @verdict),
  })

  change = Edit.of(before else filled_in([]), Sheet { ..filled_in([mark; 5]), verdicts })
  reply = @client(person).post_call(Server.sheets.save(round.id, change, intent))
  is_too_late = intent is :keep_draft and @team_ids[person] is some(id) and round.handed_in.has(id)
  expect (reply.status() == 403) == (before is none)
  expect reply.contains("already been handed in") == is_too_late
  expect (reply.status() == 200) == (before is not none and not is_too_late)
  if is_too_late { return }
  team_id = @team_ids[person] else return
  round.marks.put(team_id, mark)
  round.verdicts.put(team_id, @verdict)
  if intent is :hand_in { round.handed_in.add(team_id) }
  @round = round
}

fn Model.user_id(self, person: Person) -> Text {
  if person == coordinator { id_of(@plant.admin, "admin") } else { @plant.crews[person].user_id }
}

fn Model.place(edit self, person: Person, team_id: Text?) {
  id = @user_id(person)
  has_to_wait = @round is some(round)
    and team_id is some(team)
    and @team_ids[person] != team
    and (person == coordinator
      or round.handed_in.has(team)
      or round.sides.any(((who, side)) => who == person and side != team))
  expect @plant.admin.send(Server.people.would_wait(id, team_id)) == has_to_wait
  _ = @plant.admin.send(Server.people.set_team(id, Edit.of(@intended[person], team_id)))
  @intended[person] = team_id
  @team_ids[person] = if has_to_wait { none } else { team_id }
}

fn Model.disable_and_enable(edit self, member: Member) {
  edit crew = @plant.crews[member]
  for is_disabled in [true, false] {
    @plant.admin.send(Server.people.set_disabled(crew.user_id, is_disabled))
  }

  crew.member = signed_in(crew.name.lower_ascii())
  @team_ids[member] = none
  @intended[member] = none
}

fn Model.cancel(edit self) {
  round = @round else return
  @plant.cancel(round.id, sheets_in: round.handed_in.size)
  (@round, @team_ids) = (none, @intended)
}

fn Model.close(edit self) {
  round = @round else return
  may_close = round.is_overdue or round.handed_in.size == 3
  expect (@plant.admin.post_call(Server.closing.close(round.id)).status() == 200) == may_close
  if not may_close { return }

  // Each score is adjusted by the figure that the Strictness screen now shows for its visitor.
  figures = @plant.admin.send(Server.strictness.of_teams())
  shown = @plant.admin.send(Server.results.of_round(none)) else panic("one has closed")
  expect shown.id == round.id and shown.standings.size == 3
  for standing in shown.standings {
    visitor_id = standing.visitor.id
    figure = figures.first_where(it => it.team.id == visitor_id)?.strictness else 0
    given = if round.handed_in.has(visitor_id) { round.marks.get(visitor_id) } else { none }
    expect standing.scores?.original == given.map(mark => 200 * mark)
    expect standing.scores?.adjusted == given.map(mark => (200 * mark + figure).clamp(0, 1000))
    if given is some(mark) and round.verdicts.get(visitor_id) is some(verdict) {
      @settle(standing.host.id, "{standing.visitor.name} in {shown.month}", mark, verdict)
    }
  }

  @published.push(shown)
  (@round, @team_ids) = (none, @intended)
}

fn Model.check_screens(self) {
  visits = @plant.admin.send(Server.rounds.this_month()).round?.visits
  labeled =
    visits.map(all => Map.of(all.filter(it => it.is_chosen), it => (it.visitor.id, it.host.id)))
  expect labeled == @round?.chosen

  for team in @plant.admin.send(Server.teams.list()) {
    for person, name in names {
      expect team.members.has(name) == (@team_ids[person] == team.id)
    }
  }

  for person in 0..4 {
    if person != coordinator and @intended[person] is none {
      expect @client(person).post_call(Server.rounds.this_month()).status() == 403
    } else {
      waiting_for = @client(person).send(Server.rounds.this_month()).waiting_for?.id
      expect waiting_for == if @team_ids[person] is none { @intended[person] } else { none }
    }
  }

  for person in 0..4 {
    if @round is not some(round) { break }
    if @team_ids[person] is some(team_id) {
      ours = @client(person).send(Server.sheets.ours(round.id))
      expect ours.host.id != team_id
      expect ours.sheet.lines.all(line => line.mark == round.marks.get(team_id))
      to_judge = @fixes.filter(fix => fix.area_id == ours.host.id and fix.confirmed is none)
      expect ours.sheet.verdicts
        == to_judge.map(fix => fix.item_id).sorted().map(item_id => VerdictLine {
          item_id,
          verdict: round.verdicts.get(team_id).map(it => verdict_on(item_id, it)),
        })

      expect (ours.handed_in_by is not none) == round.handed_in.has(team_id)
    } else {
      expect @client(person).post_call(Server.sheets.ours(round.id)).status() == 403
    }
  }

  for earlier in @published {
    again = @plant.admin.send(Server.results.of_round(earlier.id)) else panic("it has closed")
    expect again.standings.map(it => (it.host.id, it.scores, it.rank))
      == earlier.standings.map(it => (it.host.id, it.scores, it.rank))
  }
}

// ## Fixes

fn verdict_on(item_id: Int, chosen: Verdict) -> Verdict {
  if (item_id % 2 == 1) == (chosen is :fixed) { :fixed } else { :not_fixed }
}

fn Model.settle(edit self, area_id: Str, visit: Str, mark: Mark, chosen: Verdict) {
  for edit fix in @fixes {
    if fix.area_id != area_id or fix.confirmed is not none { continue }
    if verdict_on(fix.item_id, chosen) is :fixed {
      fix.confirmed = visit
    } else {
      fix.is_done = false
      fix.failed_checks += 1
    }
  }

  if mark >= 3 { return }
  for item_id in 1..=5 {
    finding = "{mark} from {visit}"
    match @fixes.find_where(
      it => it.area_id == area_id and it.item_id == item_id and it.confirmed is none
    ) {
      some(i) => @fixes[i].findings.push(finding)
      none => @fixes.push(ModelFix { area_id, item_id, findings: [finding] })
    }
  }
}

fn Model.drop_owners_who_left(edit self) {
  for edit fix in @fixes {
    if fix.confirmed is none and fix.owner is some(owner) and @team_ids[owner] != fix.area_id {
      fix.owner = none
    }
  }
}

fn Model.today(self) -> Date { @plant.admin.send(Server.rounds.this_month()).today }

// Its position in the model, and what someone on its team would see of it.
fn Model.first_fix(self, team: TeamNumber) -> (Int, plans.Work)? {
  area_id = @plant.crews[team].team_id
  i = try @fixes.find_where(it => it.area_id == area_id and it.confirmed is none)
  fix = @fixes[i]
  listed = fixes_seen_by(@plant.admin, :unconfirmed, area_id)
  id = listed.first_where(it => it.id.item_id == fix.item_id)?.id else panic("it's listed")
  plan = PlanDetails {
    action: if fix.due is none { "" } else { "Tidy up" },
    owner_id: fix.owner.map(owner => @user_id(owner)),
    due: fix.due,
  }

  (i, plans.Work { id, plan, is_done: fix.is_done })
}

fn Model.plan(edit self, person: Person, team: TeamNumber, owner: Person) {
  (i, work) = @first_fix(team) else return
  details = PlanDetails { action: "Tidy up", owner_id: @user_id(owner), due: @today() }
  reply = @client(person).post_call(Server.plans.save(work.id, Edit.of(work.plan, details)))
  is_allowed = @team_ids[person] == work.id.area_id and @team_ids[owner] == work.id.area_id
  expect (reply.status() == 200) == is_allowed
  if is_allowed { (@fixes[i].owner, @fixes[i].due) = (owner, details.due) }
}

fn Model.set_done(edit self, person: Person, team: TeamNumber, is_done: Bool) {
  (i, work) = @first_fix(team) else return
  reply = @client(person).post_call(Server.plans.set_done(Seen.of(work), is_done))
  is_allowed = @team_ids[person] == work.id.area_id and @fixes[i].due is not none
  expect (reply.status() == 200) == is_allowed
  if is_allowed { @fixes[i].is_done = is_done }
}

fn Model.check_fixes(self) {
  listed = fixes_seen_by(@plant.admin)

  // A close adds its fixes to the model in order of rank, so they have to be sorted.
  today = @today()
  expected = @fixes.sorted_by(
    fix => (
      not is_overdue(fix, today),
      fix.findings[0].cut_last(' ').1 else "",
      @plant.crews.first_where(crew => crew.team_id == fix.area_id)?.name else "",
      fix.item_id,
    )
  )

  expect listed.size == expected.size
  for i, fix in expected {
    shown = listed[i]
    expect shown.area.id == fix.area_id and shown.id.item_id == fix.item_id
    expect shown.findings.map(it => "{it.mark} from {it.visitor} in {it.month}") == fix.findings
    expect shown.plan?.owner == fix.owner.map(owner => names[owner]) and shown.plan?.due == fix.due
    expect shown.confirmation.map(it => "{it.visitor} in {it.month}") == fix.confirmed
    expect shown.failed_checks == fix.failed_checks and shown.is_overdue == is_overdue(fix, today)
    expect (shown.state is :done) == (fix.is_done and fix.confirmed is none)
  }
}

fn is_overdue(fix: ModelFix, today: Date) -> Bool {
  fix.confirmed is none and not fix.is_done and fix.due is some(due) and today > due
}
