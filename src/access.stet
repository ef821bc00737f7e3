// Who may see and do what. Queries and mutations get their rows from these functions, and don't
// test the user themselves. What only a coordinator may do is in the exports that take `Staff`.
import calls
import server/backend { User }
import server/private_rows
import server/store
import ./account
import ./criteria { Criterion, ItemTitle }
import ./placements
import ./roles { Role }
import ./state {
  Allowance, ConfirmedFixes, Fix, FixKey, Fixes, Report, ReportDraft, Round, Stage, State, Team,
}

// Someone who may see the factory's records. Only this module can make one. Those who are waiting
// to join a team have none yet.
pub check Viewer { pub readonly team_id: Text? }

// Anyone can join, so an account alone shows nothing.
pub spec fn may_view(db: State, user: User) -> Bool {
  is_waiting_for_a_team = db.moves.row(user.id)?.team_id is not none
  db.team_of(user.id) is not none or is_waiting_for_a_team or user.role >= Role.coordinator.rank()
}

pub fn viewer(db: State, user: User) -> Viewer {
  claim succeeds == may_view(db, user)
  claim if succeeds { result.team_id == db.team_of(user.id) }

  is_coordinator = user.role >= Role.coordinator.rank()
  if placements.intended_team(db, user.id) is none and not is_coordinator {
    fail calls.forbidden("You aren't on a team yet. Ask the coordinator to put you on one.")
  }

  Viewer { team_id: db.team_of(user.id) }
}

// The team that someone will join when the open round ends.
pub fn awaited_team_id(db: State, user: User) -> Text? { db.moves.get(user.id)?.team_id }

// Every team by its id, oldest first.
pub fn teams(db: State, _viewer: Viewer) -> Map<Text, Team> { db.teams.all().to_map() }

pub fn team(db: State, _viewer: Viewer, id: Str) -> Team {
  db.teams.get(id) else fail calls.not_found("There's no such team.")
}

pub fn member_names(db: State, _viewer: Viewer, team_id: Str) -> List<Text> {
  member_ids(db, team_id).map(id => account.name_of(db, id)).sorted()
}

// Everyone on the viewer's own team.
pub fn teammate_ids(db: State, viewer: Viewer) -> List<Text> {
  member_ids(db, viewer.team_id else return [])
}

fn member_ids(db: State, team_id: Str) -> List<Text> {
  db.placements.all_with_key(it => it.team, team_id).keys().filter(id => db.team_of(id) == team_id)
}

pub fn next_checklist(db: State, _viewer: Viewer) -> List<Criterion> { db.checklist }

pub fn removed_title(db: State, _viewer: Viewer, item_id: Int) -> ItemTitle? {
  db.removed_items.get(item_id)
}

pub fn rounds(db: State, _viewer: Viewer) -> read store.Table<Text, Round> { db.rounds }

pub fn round(db: State, _viewer: Viewer, id: Str) -> Round {
  db.rounds.get(id) else fail calls.not_found("There's no such round. It may have been canceled.")
}

// Oldest first.
pub fn closed_round_ids(db: State, _viewer: Viewer) -> List<Text> {
  claim every id: Text { result.has(id) == db.is_closed(id) }
  claim if db.is_valid() { db.is_oldest_first(result) }

  db.rounds.all().keys().filter(id => db.open_round_id != id)
}

pub fn closed_round(db: State, viewer: Viewer, id: Str) -> Round {
  if db.open_round_id == id {
    fail calls.forbidden("The scores stay sealed until this round closes.")
  }

  round(db, viewer, id)
}

// For a visit in a closed round.
pub fn allowance(db: State, _viewer: Viewer, round_id: Str, visitor_id: Str) -> Allowance {
  // Every caller has to prove this, so none can reach the panic.
  proved require if db.is_valid() { db.allowances.has((round_id, visitor_id)) }

  db.allowances.get((round_id, visitor_id)) else panic("closing saves one for every team")
}

// ## Sheets
// These are the only ways to look inside one. Being a coordinator counts for nothing here, since a
// coordinator may belong to the inspected team.

pub fn report(db: State, viewer: Viewer, round_id: Str, visitor_id: Str) -> Report? {
  claim if result is not none { viewer.team_id == visitor_id or db.open_round_id != round_id }
  claim if viewer.team_id == visitor_id or db.open_round_id != round_id {
    result == db.saved_report(round_id, visitor_id)
  }

  if db.open_round_id == round_id and viewer.team_id != visitor_id { return none }
  stored = try db.reports.get((round_id, visitor_id))
  stored.read(private_rows.read_as(visitor_id))
}

pub fn own_draft(db: State, viewer: Viewer, round_id: Str) -> ReportDraft? {
  claim if result is some(found) {
    viewer.team_id is some(id)
      and db.drafts.row((round_id, id)) is some(row)
      and row.read(private_rows.read_as(id)) == found
  }

  team_id = try viewer.team_id
  stored = try db.drafts.get((round_id, team_id))
  stored.read(private_rows.read_as(team_id))
}

// Everyone may know which sheets are in.
pub fn is_handed_in(db: State, _viewer: Viewer, round_id: Str, visitor_id: Str) -> Bool {
  db.reports.has((round_id, visitor_id))
}

// The visit that the viewer's team is to make in a round that's open.
pub check Assignment {
  pub readonly round_id: Text,
  pub readonly round: Round,
  pub readonly team_id: Text,
  pub readonly host_id: Text,
}

pub fn assignment(db: State, viewer: Viewer, round_id: Str) -> Assignment {
  // Nobody is given a sheet about their own area, or another team's sheet.
  claim if succeeds {
    viewer.team_id == result.team_id and viewer.team_id != result.host_id
  }

  found = round(db, viewer, round_id)
  if db.open_round_id != round_id {
    fail calls.forbidden("That round has closed, so its sheets can't be changed.")
  }

  team_id = viewer.team_id else fail calls.forbidden("You aren't on a team, so you have no sheet.")
  host_id = found.rota.host_of(team_id) else fail calls.forbidden("Your team isn't in this round.")
  Assignment { round_id, round: found, team_id, host_id }
}

// ## Fixes

// The unconfirmed ones. They only ever have what closed rounds found.
pub fn fixes(db: State, _viewer: Viewer) -> read Fixes { db.fixes }

pub fn confirmed_fixes(db: State, _viewer: Viewer) -> read ConfirmedFixes { db.confirmed_fixes }

pub fn may_work_on(viewer: Viewer, area_id: Str) -> Bool { viewer.team_id == area_id }

// A fix that the viewer may plan or mark done. `raised_in` is the id of the round that raised it.
pub fn own_fix(db: State, viewer: Viewer, key: FixKey, raised_in: Str) -> Fix {
  if not may_work_on(viewer, key.0) {
    fail calls.forbidden("Only the area's own team can work on its fixes.")
  }

  if db.fixes.get(key) is some(fix) and fix.raised().round_id == raised_in { return fix }
  fail calls.forbidden("That fix has been confirmed, so it can't be changed.")
}

// ## Ideas

// The id of each team that's borrowing the idea seen at `host_id`, and how far it has got.
pub fn borrowers(db: State, _viewer: Viewer, round_id: Str, host_id: Str) -> List<(Text, Stage)> {
  db.borrowings.all().under((round_id, host_id)).map(row => (row.key().2, row.value()))
}

// The team for which the viewer may borrow an idea that was seen at `host_id`.
pub fn borrowing_team(viewer: Viewer, host_id: Str) -> Text? {
  if viewer.team_id == host_id { none } else { viewer.team_id }
}
