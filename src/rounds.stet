// Opening a round, and following it while it's open.
import calls { Edit }
import time { Date, YearMonth }
import server/backend { Now, Staff, Tx, User }
import ./access { Viewer }
import ./calendar
import ./choices { Choices, Clash }
import ./rotation
import ./state { Round, State }
import ./teams { TeamLabel }

pub data ListedVisit { visitor: TeamLabel, host: TeamLabel, is_handed_in: Bool, is_chosen: Bool }

pub data OpenRound {
  id: Text,
  month: YearMonth,
  due: Date,
  may_close: Bool,
  leaves_us_out: Bool,        // The viewer's team was resting when it opened, or is newer.
  visits: List<ListedVisit>,  // ring by ring, each in its order
}

pub data ThisMonth {
  today: Date,
  round: OpenRound?,
  months_to_open: List<YearMonth>,
  waiting_for: TeamLabel?,  // the team that the viewer will join when the round ends
}

export query this_month(user: User, now: Now, db: State) -> ThisMonth {
  // Whoever asks is shown each of the round's visits, labeled just if it was saved as chosen.
  claim if succeeds and db.open_round_id is some(id) {
    result.round is some(shown) and db.rounds.row(id) is some(round) and shows(shown.visits, round)
  }

  viewer = access.viewer(db, user)
  ThisMonth {
    today: calendar.today(now),
    round: db.open_round_id.map(id => describe(db, viewer, id, calendar.today(now))),
    months_to_open: calendar.months_to_open(now, latest_month(db)),
    waiting_for: access.awaited_team_id(db, user).map(id => teams.label(db, viewer, id)),
  }
}

spec fn shows(visits: [ListedVisit], round: Round) -> Bool {
  visits.size == round.rota.teams.size and every i, team in round.rota.teams {
    visits[i].visitor.id == team
      and round.rota.host_of(team) == visits[i].host.id
      and visits[i].is_chosen == round.chosen_visitors.has(team)
  }
}

fn describe(db: State, viewer: Viewer, id: Str, today: Date) -> OpenRound {
  round = access.round(db, viewer, id)
  visits = round.rota.visits().map(visit => ListedVisit {
    visitor: teams.label(db, viewer, visit.visitor),
    host: teams.label(db, viewer, visit.host),
    is_handed_in: access.is_handed_in(db, viewer, id, visit.visitor),
    is_chosen: round.chosen_visitors.has(visit.visitor),
  })

  OpenRound {
    id,
    month: round.month,
    due: round.due,
    may_close: db.may_close(id, round, today),
    leaves_us_out: viewer.team_id is some(ours) and not round.rota.teams.has(ours),
    visits,
  }
}

fn latest_month(db: State) -> YearMonth? {
  db.rounds.all().values().map(round => round.month).max()
}

export mutation open(
  _: Staff,
  edit db: State,
  edit tx: Tx,
  month: YearMonth,
  due: Date,
  chosen: Choices = Map(),
) -> Text {
  // The round has every visit that was chosen, and just those are saved as chosen.
  claim if succeeds {
    db.open_round_id == result
      and db.rounds.row(result) is some(round)
      and (every visitor, host in chosen { round.rota.host_of(visitor) == host })
      and every team: Text { round.chosen_visitors.has(team) == chosen.has(team) }
  }

  // With no choices, the rotation alone decides.
  claim if succeeds and chosen.is_empty() {
    db.rounds.row(result)?.rota
      == rotation.assign((old db).active_team_ids(), past_rounds(old db).map(round => round.rota))
  }

  if db.open_round_id is not none { fail calls.invalid("A round is already open.") }
  check_month(db, tx.now, month)
  check_due(tx.now, due)
  earlier = past_rounds(db).map(round => round.rota)
  assigned = rotation.assign_around(db.active_team_ids(), earlier, chosen) catch clash {
    fail calls.invalid(explain(db, clash))
  }

  rota = assigned else fail calls.invalid("A round needs at least two teams that aren't resting.")
  id = tx.new_id()
  round = Round { month, due, rota, checklist: db.checklist, chosen_visitors: chosen.keys() }
  db.rounds.insert(id, round)
  db.open_round_id = id
  id
}

fn explain(db: State, clash: Clash) -> Text {
  match clash {
    :not_taking_part(ids) if ids.size == 1 =>
      "{names(db, ids)} is resting, and can't be in a chosen visit."
    :not_taking_part(ids) => "{names(db, ids)} are resting, and can't be in a chosen visit."
    :own_area(id) => "{names(db, [id])} can't visit its own area."
    :same_host(one, other, host) =>
      "{names(db, [one, other])} can't both visit {names(db, [host])}."
    :each_other(one, other) => "{names(db, [one, other])} can't visit each other in the same round."
    :left_over(ids) if ids.size == 1 =>
      "These choices leave {names(db, ids)} no other area to visit."
    :left_over(ids) =>
      "These choices leave {names(db, ids)} only each other to visit, which isn't allowed."
  }
}

fn names(db: State, team_ids: [Text]) -> Text {
  team_ids
    .map(id => db.teams.get(id)?.name else fail calls.not_found("There's no such team."))
    .join(" and ")
}

// The rotation takes the last of these to be last month's.
fn past_rounds(db: State) -> List<Round> {
  claim every id: Text {
    if db.rounds.row(id) is some(round) { result.has(round) }
  }

  claim if db.is_valid() {
    every i in 1..result.size { result[i - 1].month < result[i].month }
  }

  rows = db.rounds.all().to_list()
  prove every i in 1..rows.size { rows[i - 1].0 < rows[i].0 }
  prove if db.is_valid() {
    every i in 1..rows.size { db.is_earlier(rows[i - 1].0, rows[i].0) }
  }

  rows.map(((_, round)) => round)
}

fn check_month(db: State, now: Moment, month: YearMonth) {
  if not db.is_after_every_round(month) {
    fail calls.invalid(
      "There has already been a round for that month, or a later one.",
      field: "month",
    )
  }

  if not calendar.months_to_open(now, none).has(month) {
    fail calls.invalid("Choose a month in the past year, or next month.", field: "month")
  }
}

export mutation set_due(
  _: Staff,
  edit db: State,
  edit tx: Tx,
  round_id: Text,
  due: Edit<Date>,
) -> Date {
  var round = still_open(db, round_id)
  round.due = due.over(round.due)
  check_due(tx.now, round.due)
  db.rounds.put(round_id, round)
  round.due
}

pub fn still_open(db: State, round_id: Str) -> Round {
  if db.open_round_id == round_id and db.rounds.get(round_id) is some(round) { return round }
  fail calls.invalid("That round is no longer open.")
}

fn check_due(now: Moment, due: Date) {
  if due < calendar.today(now) {
    fail calls.invalid("That date has already passed.", field: "due")
  }
}
