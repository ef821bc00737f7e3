// The list of fixes, which follow up low marks until a visitor confirms that all is well.
import time { Date, YearMonth }
import server/backend { Now, User }
import ../share/letters
import ../share/listing { page_size }
import ../share/scoring { Mark }
import ./access { Viewer }
import ./calendar
import ./criteria
import ./fix_names
import ./plans { FixId, Work }
import ./state { ConfirmedFix, ConfirmedKey, Fix, FixKey, State }
import ./teams { TeamLabel }

pub type FixState = open | done | confirmed

pub data ShownPlan { action: Text, owner: Text?, due: Date }

// `owner` is a name.
pub fn shown_plan(fix: Fix, owner: Text?) -> ShownPlan? {
  fix.plan.map(plan => ShownPlan { action: plan.action, owner, due: plan.due })
}

pub data ListedFinding {
  key round_id: Text,
  month: YearMonth,
  visitor: Text,
  mark: Mark,
  remark: Text,
}

pub data Confirmation { visitor: Text, month: YearMonth }

pub data ListedFix {
  id: FixId,
  area: TeamLabel,
  item: Text,
  state: FixState,
  is_overdue: Bool,
  findings: List<ListedFinding>,
  failed_checks: Int,
  plan: ShownPlan? = none,
  confirmation: Confirmation? = none,
  work: Work? = none,  // if the viewer may change it
}

pub type Selection = unconfirmed | open | done | confirmed | everything

table includes(selection: Selection, state: FixState) -> Bool {
  :unconfirmed or :open | :open      => true
  :unconfirmed or :done | :done      => true
  :confirmed            | :confirmed => true
  :everything           | _          => true
  _                     | _          => false
}

pub data FixList { fixes: List<ListedFix>, has_more: Bool }

// Gives a page of the fixes that match, after the first `skip`.
export query list(
  user: User,
  now: Now,
  db: State,
  area_id: Text?,
  selection: Selection,
  skip: Size,
) -> FixList {
  viewer = access.viewer(db, user)
  var found = unconfirmed(db, viewer, area_id, calendar.today(now))
  found.retain(entry => includes(selection, entry.state))
  if includes(selection, :confirmed) {
    found.append(oldest_confirmed(db, viewer, area_id, skip + page_size))
  }

  entries = in_order(db, viewer, found)
  page = entries[min(skip, entries.size)..min(skip + page_size, entries.size)]
  FixList {
    fixes: page.map(entry => listed(db, viewer, entry)),
    has_more: entries.size > skip + page_size,
  }
}

// Just enough of a fix to find its place in the list. `confirmed_in` is a round's id.
data Entry {
  key: FixKey,
  raised: YearMonth,
  state: FixState,
  is_overdue: Bool = false,
  confirmed_in: Text? = none,
}

fn unconfirmed(db: State, viewer: Viewer, area_id: Text?, today: Date) -> List<Entry> {
  all = access.fixes(db, viewer).all()
  rows = if area_id is some(id) { all.under(id) } else { all }
  rows.map(row => row.read(fix => Entry {
    key: row.key(),
    raised: fix.raised().month,
    state: if fix.is_done() { :done } else { :open },
    is_overdue: fix.is_overdue(today),
  }))
}

// These pile up over the years. So unless it's just one area's, this stops at the end of the month
// in which it has found more than `wanted`.
fn oldest_confirmed(db: State, viewer: Viewer, area_id: Text?, wanted: Int) -> List<Entry> {
  saved = access.confirmed_fixes(db, viewer)
  if area_id is some(id) {
    return saved.all_with_key(it => it.area, id).map(row => row.read(it => entry_of(row.key(), it)))
  }

  var entries = List<Entry>()
  for row in saved.all_by(it => it.raised) {
    entry = row.read(it => entry_of(row.key(), it))
    if entries.size > wanted and entries.last()?.raised != entry.raised { break }
    entries.push(entry)
  }

  entries
}

fn entry_of(key: ConfirmedKey, confirmed: ConfirmedFix) -> Entry {
  raised = confirmed.fix.raised().month
  Entry { key: (key.1, key.2), raised, state: :confirmed, confirmed_in: key.0 }
}

fn in_order(db: State, viewer: Viewer, entries: [Entry]) -> List<Entry> {
  by_name =
    access.teams(db, viewer).map((id, team) => (letters.key_ignoring_width(team.name), id)).sorted()
  team_places = Map.of(List.filled_by(by_name.size, i => i), i => (by_name[i].1, i))
  checklist = access.next_checklist(db, viewer)
  entries.sorted_by(
    entry => (
      not entry.is_overdue,
      entry.raised,
      team_places.get(entry.key.0) else panic("no team is removed"),
      criteria.place_of(checklist, entry.key.1),
      entry.key.1,
    )
  )
}

fn listed(db: State, viewer: Viewer, entry: Entry) -> ListedFix {
  match entry.confirmed_in {
    some(round_id) => listed_as_confirmed(db, viewer, entry, round_id)
    none => listed_as_unconfirmed(db, viewer, entry)
  }
}

fn listed_as_unconfirmed(db: State, viewer: Viewer, entry: Entry) -> ListedFix {
  (area_id, item_id) = entry.key
  fix = access.fixes(db, viewer).get(entry.key) else panic("it was just found")
  ListedFix {
    ..described(db, viewer, entry, fix, fix_names.while_unconfirmed(db, viewer, item_id)),
    plan: shown_plan(fix, plans.owner_name(db, fix)),
    work: if access.may_work_on(viewer, area_id) { plans.work_on(entry.key, fix) } else { none },
  }
}

fn listed_as_confirmed(db: State, viewer: Viewer, entry: Entry, round_id: Text) -> ListedFix {
  key = (round_id, entry.key.0, entry.key.1)
  confirmed = access.confirmed_fixes(db, viewer).get(key) else panic("it was just found")
  item = fix_names.once_confirmed(db, viewer, key, confirmed)
  visitor = access.team(db, viewer, confirmed.visitor_id)
  ListedFix {
    ..described(db, viewer, entry, confirmed.fix, item),
    plan: shown_plan(confirmed.fix, confirmed.owner_name),
    confirmation: Confirmation { visitor: visitor.name, month: confirmed.month },
  }
}

// The parts that are the same whether or not it's confirmed.
fn described(db: State, viewer: Viewer, entry: Entry, fix: Fix, item: Str) -> ListedFix {
  ListedFix {
    id: plans.id_of(entry.key, fix),
    area: teams.label(db, viewer, entry.key.0),
    item,
    state: entry.state,
    is_overdue: entry.is_overdue,
    findings: fix.findings.map(it => ListedFinding {
      round_id: it.round_id,
      month: it.month,
      visitor: access.team(db, viewer, it.visitor_id).name,
      mark: it.mark,
      remark: it.remark,
    }),
    failed_checks: fix.failed_checks,
  }
}

// ## The first screen

pub data Tally { area_id: Text, unconfirmed: Int, unplanned: Int, overdue: Int }

// It's none for someone who is on no team.
export query our_tally(user: User, now: Now, db: State) -> Tally? {
  viewer = access.viewer(db, user)
  area_id = try viewer.team_id
  ours = access.fixes(db, viewer).all().under(area_id).values()
  Tally {
    area_id,
    unconfirmed: ours.size,
    unplanned: ours.count(fix => fix.plan is none),
    overdue: ours.count(fix => fix.is_overdue(calendar.today(now))),
  }
}
