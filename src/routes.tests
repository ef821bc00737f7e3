// Runs generated steps on the server and on a plain model of NOTES.md. The proofs only say what's
// never allowed, so this also makes sure that all the rest is.
import calls { Edit, Seen }
import server/scenarios { TestClient, kill, start, wait }
import ../share/scoring { Mark }
import ./account { signed_in }
import ./closing { Cancellation }
import ./factory { Factory, filled_in, with_teams }
import ./main { play }
import ./people { id_of }
import ./results { RoundResults }
import ./rounds
import ./sheets { Intent, Sheet, VerdictLine }
import ./strictness

with scenarios

// Three people start on the teams with their numbers. The fourth is the coordinator, who is on
// none.
type Person = Int where 0 <= it <= 3
type Member = Int where 0 <= it <= 2
type TeamNumber = Int where 0 <= it <= 2
const coordinator: Person = 3

type Step =
  | open
  | save(Person, Mark, Intent)
  | place(Person, TeamNumber?)
  | disable_and_enable(Member)
  | pass_due_date
  | close
  | cancel
  | finish_round(Mark, Mark, Mark)  // so that a short list of steps gets through several rounds
  | restart

type Steps = List<Step> where it.size <= 24

// A sheet has the same mark for every item.
data ModelRound {
  id: Text,
  marks: Map<Text, Mark> = Map(),  // by the visiting team's id
  handed_in: Set<Text> = Set(),
  sides: Set<(Person, Text)> = Set(),  // every team that each person has been on in it
  is_overdue: Bool = false,
}

type Model {
  plant: Factory,
  team_ids: List<Text?>,  // by person
  intended: List<Text?>,  // for when no round is open
  round: ModelRound? = none,
  published: List<RoundResults> = [],
}

test "the server agrees with a plain model" (steps: Steps) {
  set_time_limit(5m)
  follow(steps)
}

test "the server agrees with the model through moves, a missed visit and a canceled round" {
  follow([
    :finish_round(2, 4, 5), :save(0, 1, :keep_draft), :place(0, 1), :place(coordinator, 0), :close,
    :finish_round(3, 3, 5), :save(0, 5, :hand_in), :save(1, 2, :keep_draft), :restart, :open,
    :save(coordinator, 4, :keep_draft), :place(2, none), :pass_due_date, :close, :open,
    :save(2, 1, :hand_in), :place(2, 2), :save(2, 1, :hand_in), :place(1, 0), :cancel, :open,
  ])
}

test "the server agrees with the model when people leave teams and are put back" {
  follow([
    :place(0, 1), :place(0, none), :restart, :place(0, 2), :place(0, 0), :save(0, 2, :hand_in),
    :disable_and_enable(0), :place(0, 0), :save(0, 5, :hand_in), :disable_and_enable(1),
    :place(1, 2), :place(1, 1), :place(2, none), :cancel, :open, :place(2, 0), :place(2, 1),
  ])
}

fn follow(steps: [Step]) {
  play(() => {
    plant = with_teams()
    var team_ids = plant.crews.map(crew => some(crew.team_id))
    team_ids.push(none)
    var model = Model { plant, team_ids, intended: team_ids }
    model.run(:open)
    for step in steps {
      model.note_sides()
      model.run(step)
      model.check_screens()
    }
  })
}

fn Model.client(self, person: Person) -> TestClient {
  if person == coordinator { @plant.admin } else { @plant.crews[person].member }
}

fn Model.note_sides(edit self) {
  for person in 0..4 {
    if edit @round is some(round) and @team_ids[person] is some(team_id) {
      round.sides.add((person, team_id))
    }
  }
}

fn Model.run(edit self, step: Step) {
  match step {
    :open => @open()
    :save(person, mark, intent) => @save(person, mark, intent)
    :place(person, team) => @place(person, team.map(it => @plant.crews[it].team_id))
    :disable_and_enable(member) => @disable_and_enable(member)
    :pass_due_date => {
      wait(24h)
      if edit @round is some(round) { round.is_overdue = true }
    }
    :close => @close()
    :cancel => @cancel()
    :finish_round(first, second, third) => {
      for person, mark in [first, second, third] { @save(person, mark, :hand_in) }
      @close()
      @open()
    }
    :restart => {
      kill()
      start([])
    }
  }
}

fn Model.open(edit self) {
  now = @plant.admin.send(Server.rounds.this_month())
  month = now.months_to_open.first() else return
  reply = @plant.admin.post_call(Server.rounds.open(month, now.today))
  expect (reply.status() == 200) == (@round is none)
  if @round is none { @round = ModelRound { id: @plant.open_round().id } }
}

fn Model.save(edit self, person: Person, mark: Mark, intent: Intent) {
  var round = @round else return
  before = @team_ids[person].map(_ => @client(person).send(Server.sheets.ours(round.id)).sheet)
  verdicts = (before?.verdicts else []).map(line => VerdictLine { ..line, verdict: :not_fixed })
  change = Edit.of(before else filled_in([]), Sheet { ..filled_in([mark; 5]), verdicts })
  reply = @client(person).post_call(Server.sheets.save(round.id, change, intent))
  expect reply.status() == if before is none { 403 } else { 200 }
  team_id = @team_ids[person] else return
  round.marks.put(team_id, mark)
  if intent is :hand_in { round.handed_in.add(team_id) }
  @round = round
}

fn Model.place(edit self, person: Person, team_id: Text?) {
  id = if person == coordinator {
    id_of(@plant.admin, "admin")
  } else {
    @plant.crews[person].user_id
  }

  has_to_wait = @round is some(round)
    and team_id is some(team)
    and @team_ids[person] != team
    and (person == coordinator
      or round.handed_in.has(team)
      or round.sides.any(((who, side)) => who == person and side != team))
  expect @plant.admin.send(Server.people.would_wait(id, team_id)) == has_to_wait
  _ = @plant.admin.send(Server.people.set_team(id, Edit.of(@intended[person], team_id)))
  @intended[person] = team_id
  @team_ids[person] = if has_to_wait { none } else { team_id }
}

fn Model.disable_and_enable(edit self, member: Member) {
  edit crew = @plant.crews[member]
  for is_disabled in [true, false] {
    @plant.admin.send(Server.people.set_disabled(crew.user_id, is_disabled))
  }

  crew.member = signed_in(crew.name.lower_ascii())
  @team_ids[member] = none
  @intended[member] = none
}

fn Model.cancel(edit self) {
  round = @round else return
  seen = Seen.of(Cancellation { round_id: round.id, sheets_in: round.handed_in.size })
  @plant.admin.send(Server.closing.cancel(seen))
  (@round, @team_ids) = (none, @intended)
}

fn Model.close(edit self) {
  round = @round else return
  may_close = round.is_overdue or round.handed_in.size == 3
  expect (@plant.admin.post_call(Server.closing.close(round.id)).status() == 200) == may_close
  if not may_close { return }

  // Each score is adjusted by the figure that the Strictness screen now shows for its visitor.
  figures = @plant.admin.send(Server.strictness.of_teams())
  shown = @plant.admin.send(Server.results.of_round(none)) else panic("one has closed")
  expect shown.id == round.id and shown.standings.size == 3
  for standing in shown.standings {
    visitor_id = standing.visitor.id
    figure = figures.first_where(it => it.team.id == visitor_id)?.strictness else 0
    given = if round.handed_in.has(visitor_id) { round.marks.get(visitor_id) } else { none }
    expect standing.scores?.original == given.map(mark => 200 * mark)
    expect standing.scores?.adjusted == given.map(mark => (200 * mark + figure).clamp(0, 1000))
  }

  @published.push(shown)
  (@round, @team_ids) = (none, @intended)
}

fn Model.check_screens(self) {
  names = ["press", "weld", "paint", "Admin"]
  for team in @plant.admin.send(Server.teams.list()) {
    for person, name in names {
      expect team.members.has(name) == (@team_ids[person] == team.id)
    }
  }

  for person in 0..4 {
    if person != coordinator and @intended[person] is none {
      expect @client(person).post_call(Server.rounds.this_month()).status() == 403
    } else {
      waiting_for = @client(person).send(Server.rounds.this_month()).waiting_for?.id
      expect waiting_for == if @team_ids[person] is none { @intended[person] } else { none }
    }
  }

  for person in 0..4 {
    if @round is not some(round) { break }
    if @team_ids[person] is some(team_id) {
      ours = @client(person).send(Server.sheets.ours(round.id))
      expect ours.host.id != team_id
      expect ours.sheet.lines.all(line => line.mark == round.marks.get(team_id))
      expect (ours.handed_in_by is not none) == round.handed_in.has(team_id)
    } else {
      expect @client(person).post_call(Server.sheets.ours(round.id)).status() == 403
    }
  }

  for earlier in @published {
    again = @plant.admin.send(Server.results.of_round(earlier.id)) else panic("it has closed")
    expect again.standings.map(it => (it.host.id, it.scores, it.rank))
      == earlier.standings.map(it => (it.host.id, it.scores, it.rank))
  }
}
