// The list of fixes, which follow up low marks until a visitor confirms that all is well.
import time { Date, YearMonth }
import unicode
import server/backend { Now, User }
import ../share/listing { page_size }
import ../share/scoring { Mark }
import ./access { Viewer }
import ./account
import ./calendar
import ./criteria
import ./plans { FixId, Work }
import ./state { Fix, FixKey, State }
import ./teams { TeamLabel }

pub type FixState = open | done

pub data ShownPlan { action: Text, owner: Text?, due: Date }

pub fn shown_plan(db: State, fix: Fix) -> ShownPlan? {
  plan = try fix.plan
  ShownPlan {
    action: plan.action,
    owner: plan.owner_id.map(id => account.name_of(db, id)),
    due: plan.due,
  }
}

pub data ListedFinding {
  key round_id: Text,
  month: YearMonth,
  visitor: Text,
  mark: Mark,
  remark: Text,
}

pub data ListedFix {
  id: FixId,
  area: TeamLabel,
  item: Text,
  state: FixState,
  is_overdue: Bool,
  findings: List<ListedFinding>,
  plan: ShownPlan?,
  work: Work?,  // if the viewer may change it
}

pub type Selection = unconfirmed | open | done

table includes(selection: Selection, state: FixState) -> Bool {
  :unconfirmed or :open | :open => true
  :unconfirmed or :done | :done => true
  _                     | _     => false
}

pub data FixList { fixes: List<ListedFix>, has_more: Bool }

// Gives a page of the fixes that match, after the first `skip`.
export query list(
  user: User,
  now: Now,
  db: State,
  area_id: Text?,
  selection: Selection,
  skip: Size,
) -> FixList {
  viewer = access.viewer(db, user)
  found = unconfirmed(db, viewer, area_id, calendar.today(now))
  entries = in_order(db, viewer, found.filter(entry => includes(selection, entry.state)))
  page = entries[min(skip, entries.size)..min(skip + page_size, entries.size)]
  FixList {
    fixes: page.map(entry => listed(db, viewer, entry)),
    has_more: entries.size > skip + page_size,
  }
}

// Just enough of a fix to find its place in the list.
data Entry { key: FixKey, raised: YearMonth, state: FixState, is_overdue: Bool }

fn unconfirmed(db: State, viewer: Viewer, area_id: Text?, today: Date) -> List<Entry> {
  all = access.fixes(db, viewer).all()
  rows = if area_id is some(id) { all.under(id) } else { all }
  rows.map(row => row.read(fix => Entry {
    key: row.key(),
    raised: fix.findings[0].month,
    state: if fix.is_done() { :done } else { :open },
    is_overdue: fix.is_overdue(today),
  }))
}

fn in_order(db: State, viewer: Viewer, entries: [Entry]) -> List<Entry> {
  by_name = access.teams(db, viewer).map((id, team) => (unicode.name_key(team.name), id)).sorted()
  team_places = Map.of(List.filled_by(by_name.size, i => i), i => (by_name[i].1, i))
  checklist = access.next_checklist(db, viewer)
  entries.sorted_by(
    entry => (
      not entry.is_overdue,
      entry.raised,
      team_places.get(entry.key.0) else panic("no team is removed"),
      criteria.place_of(checklist, entry.key.1),
      entry.key.1,
    )
  )
}

fn listed(db: State, viewer: Viewer, entry: Entry) -> ListedFix {
  (area_id, item_id) = entry.key
  fix = access.fixes(db, viewer).get(entry.key) else panic("it has just been listed")
  ListedFix {
    id: plans.id_of(entry.key, fix),
    area: teams.label(db, viewer, area_id),
    item: latest_title(db, viewer, item_id),
    state: entry.state,
    is_overdue: entry.is_overdue,
    findings: fix.findings.map(it => ListedFinding {
      round_id: it.round_id,
      month: it.month,
      visitor: access.team(db, viewer, it.visitor_id).name,
      mark: it.mark,
      remark: it.remark,
    }),
    plan: shown_plan(db, fix),
    work: if access.may_work_on(viewer, area_id) { plans.work_on(entry.key, fix) } else { none },
  }
}

fn latest_title(db: State, viewer: Viewer, item_id: Int) -> Text {
  access.next_checklist(db, viewer).first_where(item => item.id == item_id)?.title
    else access.item_title(db, viewer, item_id, none)
}
