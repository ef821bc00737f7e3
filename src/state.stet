// What the server saves. Rows are held in memory, and each change is synced to a log on disk before
// the reply is sent. rules.stet has the rules that every change has to follow.
part rules
part fix_rules
part invariants

import time { Date, YearMonth }
import unicode
import server/members
import server/private_rows { Private }
import server/saved_state
import server/store
import ../share/letters
import ../share/scoring { Mark }
import ./calendar
import ./criteria { Criterion, ItemTitle }
import ./rota { Rota }
import ./roles { Role }

// A form shows the message that follows each `where`. Those that use `unicode.trim` allow text of
// only zero-width spaces, which old rows may have, so the mutations also test `is_blank`.
pub type UserName = Text
  where not it.is_blank() and it.char_count() <= 100, "Enter a name of up to 100 characters."

// ## Teams

pub type TeamName = Text
  where not unicode.trim(it).is_empty() and it.char_count() <= 40,
    "Enter a name of up to 40 characters."

pub type AreaName = Text
  where not unicode.trim(it).is_empty() and it.char_count() <= 80,
    "Say where visitors should go, in up to 80 characters."

// A team is never removed, since old rounds name it. One that's resting is left out of new rounds.
pub data Team { name: TeamName, area: AreaName, is_resting: Bool = false }

// This tells widths apart, since older data may have both "Press" and "Ｐｒｅｓｓ". It's a rule
// that refuses any more of those.
pub data TeamIndexes { name: store.Index<Text> }

pub TeamIndexes is store.Indexes<Text, Team> {
  fn add_keys(edit self, _id: Text, team: Team) { @name.add_unique(unicode.name_key(team.name)) }
}

pub data PlacementIndexes { team: store.Index<Text> }

pub PlacementIndexes is store.Indexes<Text, Text> {
  fn add_keys(edit self, _user_id: Text, team_id: Text) { @team.add(team_id) }
}

// Where someone goes when the open round ends, which may be no team. Until then they're on none.
pub data Move { team_id: Text? }

// ## Rounds

pub data Round {
  month: YearMonth,
  due: Date,
  rota: Rota,
  checklist: List<Criterion>,
  chosen_visitors: List<Text> = [],  // the teams whose visits the coordinator chose
}

// A rota was always a single ring until visits could be chosen. Saved rounds have it under that
// name, so "ring" has to stay.
pub Round is store.Row { rota as "ring" }

// ## Sheets

pub type Remark = Text where it.char_count() <= 300, "Keep the remark to 300 characters."
pub type IdeaDraft = Text where it.char_count() <= 500, "Keep the idea to 500 characters."
pub type Idea = IdeaDraft where not unicode.trim(it).is_empty()

// What a sheet says about one item.
pub data Rating { mark: Mark, remark: Remark }

pub type Verdict = fixed | not_fixed

// On the area's unconfirmed fixes, by the id of each one's item. Only a close adds or confirms a
// fix, so they're the same ones for as long as the round is open.
pub type Verdicts = Map<Int, Verdict>

// A sheet that has been handed in. Its ratings are in the order of the round's checklist, and its
// author is whoever saved it last.
pub data Report { ratings: List<Rating>, idea: Idea, author_id: Text, verdicts: Verdicts = Map() }

pub data DraftRating { mark: Mark? = none, remark: Remark = "" }

pub data ReportDraft {
  ratings: List<DraftRating> = [],
  idea: IdeaDraft = "",
  verdicts: Verdicts = Map(),
}

// Saved sheets have their ratings under this older name, so it has to stay.
pub Report is store.Row { ratings as "findings" }
pub ReportDraft is store.Row { ratings as "findings" }

// A visitor's strictness as it was estimated when their round closed, in tenths of a point, and how
// many comparisons that rested on. It's saved so that later rounds don't change what was announced.
pub data Allowance { strictness: Int, comparisons: Int }

// A round's id, and then the visiting team's.
pub type VisitKey = (Text, Text)

// ## Fixes

// The id of the team whose area it is, and then of the checklist's item.
pub type FixKey = (Text, Int)

// A low mark, which is a 1 or a 2, from a round that has closed.
pub data Finding { round_id: Text, month: YearMonth, visitor_id: Text, mark: Mark, remark: Remark }

pub type ActionDraft = Text where it.char_count() <= 300, "Keep this to 300 characters."
pub type Action = ActionDraft where not it.is_blank()

// It has no owner if they've been taken off the team.
pub data FixPlan { action: Action, owner_id: Text?, due: Date, is_done: Bool }

// Its findings are oldest first.
pub data Fix { findings: List<Finding>, plan: FixPlan? = none, failed_checks: Int = 0 }
  where not @findings.is_empty()

// The finding that it began with.
pub fn Fix.raised(self) -> read Finding { @findings[0] }

pub fn Fix.is_done(self) -> Bool { @plan is some(plan) and plan.is_done }

pub fn Fix.is_overdue(self, today: Date) -> Bool {
  @plan is some(plan) and not plan.is_done and plan.due < today
}

pub type Fixes = store.Table<FixKey, Fix>

// The id of the round that confirmed it, and then the two parts of its FixKey.
pub type ConfirmedKey = (Text, Text, Int)

// The names are kept, since an account or an item can be renamed or removed. There's no title if an
// earlier release confirmed the fix or removed its item.
pub data ConfirmedFix {
  fix: Fix,
  month: YearMonth,
  visitor_id: Text,
  owner_name: Text?,
  item_title: ItemTitle? = none,
}

// `raised` is by the id of the round, which puts the oldest first.
pub data ConfirmedIndexes { raised: store.Index<Text>, area: store.Index<Text> }

pub ConfirmedIndexes is store.Indexes<ConfirmedKey, ConfirmedFix> {
  fn add_keys(edit self, key: ConfirmedKey, confirmed: ConfirmedFix) {
    @raised.add(confirmed.fix.raised().round_id)
    @area.add(key.1)
  }
}

pub type ConfirmedFixes = store.Table<ConfirmedKey, ConfirmedFix, store.InMemory, ConfirmedIndexes>

// ## Ideas

pub type Stage = trying | adopted

// The round's id, the id of the team at which the idea was seen, and the borrowing team's.
pub type BorrowingKey = (Text, Text, Text)

// ## The tables

pub type State {
  // By user id. Show these to others, and not email addresses.
  pub names: store.Table<Text, UserName> = store.Table(),

  // Who last invited each person, by user id. Earlier releases didn't save this.
  pub inviters: store.Table<Text, Text> = store.Table(),

  pub teams: store.Table<Text, Team, store.InMemory, TeamIndexes> = store.Table(),  // by id

  // The team that each person last joined, by user id. If they leave it during a round, this row
  // stays until the round ends, so that they can't join another. `team_of` says who is on a team.
  pub placements: store.Table<Text, Text, store.InMemory, PlacementIndexes> = store.Table(),
  pub moves: store.Table<Text, Move> = store.Table(),    // by user id
  pub checklist: List<Criterion> = criteria.five_s,      // for the next round
  pub rounds: store.Table<Text, Round> = store.Table(),  // by id, which puts the oldest first
  pub open_round_id: Text? = none,                       // Every other round is closed.

  // What each item was called when it was taken off the checklist, by its id.
  pub removed_items: store.Table<Int, ItemTitle> = store.Table(),

  // The visiting team owns these rows, and only access.stet can look inside them.
  pub drafts: store.Table<VisitKey, Private<ReportDraft>> = store.Table(),
  pub reports: store.Table<VisitKey, Private<Report>> = store.Table(),

  pub allowances: store.Table<VisitKey, Allowance> = store.Table(),
  pub borrowings: store.Table<BorrowingKey, Stage> = store.Table(),

  // Those that are unconfirmed. The key leaves room for just one for each area and item.
  pub fixes: Fixes = store.Table(),
  pub confirmed_fixes: ConfirmedFixes = store.Table(),
}

pub State is store.Tables

pub fn State.team_of(self, user_id: Str) -> Text? {
  if @moves.has(user_id) { none } else { @placements.get(user_id) }
}

pub fn State.active_team_ids(self) -> List<Text> {
  claim every id: Text {
    result.has(id) == (@teams.row(id) is some(team) and not team.is_resting)
  }

  @teams.all().keys().filter(id => @teams.get(id)?.is_resting == false)
}

pub spec fn State.is_closed(self, round_id: Str) -> Bool {
  @rounds.has(round_id) and @open_round_id != round_id
}

pub spec fn State.has_closed_visit(self, round_id: Str, visitor_id: Str) -> Bool {
  @is_closed(round_id) and @rounds.row(round_id) is some(round) and round.rota.teams.has(visitor_id)
}

// What a visitor handed in. Only a claim can call this, so it shows nothing to anyone.
pub spec fn State.saved_report(self, round_id: Str, visitor_id: Str) -> Report? {
  stored = try @reports.row((round_id, visitor_id))
  stored.read(private_rows.read_as(visitor_id))
}

// Whether both rounds exist, and the first is for an earlier month.
pub spec fn State.is_earlier(self, round_id: Str, other_id: Str) -> Bool {
  @rounds.row(round_id) is some(round)
    and @rounds.row(other_id) is some(other)
    and round.month < other.month
}

pub spec fn State.is_oldest_first(self, round_ids: [Text]) -> Bool {
  every j in 0..round_ids.size {
    every i in 0..j { @is_earlier(round_ids[i], round_ids[j]) }
  }
}

pub fn State.is_after_every_round(self, month: YearMonth) -> Bool {
  // The rules and the code both call this, so only this claim would notice a mistake in it.
  claim result == every id: Text {
    if @rounds.row(id) is some(round) { round.month < month }
  }

  @rounds.all().values().all(round => round.month < month)
}

pub fn State.may_close(self, round_id: Str, round: Round, today: Date) -> Bool {
  claim result
    == (today > round.due or every team in round.rota.teams { @reports.has((round_id, team)) })

  today > round.due or round.rota.teams.all(team => @reports.has((round_id, team)))
}

pub const database = saved_state.Database<State>.new()

// Users sign in with an email address that they've shown is theirs. Their session is in a cookie.
pub const store_options: saved_state.Options = saved_state.Options {
  members: members.Options {
    token_transport: :cookie,
    names: :confirmed_emails,
    // So that an admin who leaves can be removed by another.
    top_role: Role.admin.rank(),
  },
}
