// The list of fixes, which follow up low marks until a visitor confirms that all is well.
import time { YearMonth }
import unicode
import server/backend { User }
import ../share/listing { page_size }
import ../share/scoring { Mark }
import ./access { Viewer }
import ./state { Fix, FixKey, State }
import ./teams { TeamLabel }

// An area's item may have one fix after another, and the round that raised each tells them apart.
pub data FixId { area_id: Text, item_id: Int, raised_in: Text }

pub data ListedFinding {
  key round_id: Text,
  month: YearMonth,
  visitor: Text,
  mark: Mark,
  remark: Text,
}

pub data ListedFix { id: FixId, area: TeamLabel, item: Text, findings: List<ListedFinding> }

pub data FixList { fixes: List<ListedFix>, has_more: Bool }

// Gives a page of the fixes that match, after the first `skip`.
export query list(user: User, db: State, area_id: Text?, skip: Size) -> FixList {
  viewer = access.viewer(db, user)
  entries = in_order(db, viewer, unconfirmed(db, viewer, area_id))
  page = entries[min(skip, entries.size)..min(skip + page_size, entries.size)]
  FixList {
    fixes: page.map(entry => listed(db, viewer, entry)),
    has_more: entries.size > skip + page_size,
  }
}

// Just enough of a fix to find its place in the list.
data Entry { key: FixKey, raised: YearMonth }

fn unconfirmed(db: State, viewer: Viewer, area_id: Text?) -> List<Entry> {
  all = access.fixes(db, viewer).all()
  rows = if area_id is some(id) { all.under(id) } else { all }
  rows.map(row => row.read(fix => Entry { key: row.key(), raised: fix.findings[0].month }))
}

fn in_order(db: State, viewer: Viewer, entries: [Entry]) -> List<Entry> {
  by_name = access.teams(db, viewer).map((id, team) => (unicode.name_key(team.name), id)).sorted()
  team_places = Map.of(List.filled_by(by_name.size, i => i), i => (by_name[i].1, i))
  checklist = access.next_checklist(db, viewer)
  entries.sorted_by(
    entry => (
      entry.raised,
      team_places.get(entry.key.0) else panic("no team is removed"),
      checklist.find_where(item => item.id == entry.key.1) else checklist.size,
      entry.key.1,
    )
  )
}

fn listed(db: State, viewer: Viewer, entry: Entry) -> ListedFix {
  (area_id, item_id) = entry.key
  fix = access.fixes(db, viewer).get(entry.key) else panic("it has just been listed")
  ListedFix {
    id: FixId { area_id, item_id, raised_in: fix.findings[0].round_id },
    area: teams.label(db, viewer, area_id),
    item: latest_title(db, viewer, item_id),
    findings: fix.findings.map(it => ListedFinding {
      round_id: it.round_id,
      month: it.month,
      visitor: access.team(db, viewer, it.visitor_id).name,
      mark: it.mark,
      remark: it.remark,
    }),
  }
}

fn latest_title(db: State, viewer: Viewer, item_id: Int) -> Text {
  access.next_checklist(db, viewer).first_where(item => item.id == item_id)?.title
    else access.item_title(db, viewer, item_id, none)
}
