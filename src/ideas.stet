// The ideas that visitors brought home, and which teams are borrowing each. An idea is part of its
// sheet, so it's sealed until the round closes.
import calls
import time { YearMonth }
import unicode
import server/backend { User }
import ../share/letters
import ./access { Viewer }
import ./history { Inspection }
import ./state { State }
import ./teams { TeamLabel }

pub type Stage = state.Stage

pub data Borrower { team: TeamLabel, stage: Stage }

pub data ListedIdea {
  round_id: Text,
  month: YearMonth,
  text: Text,
  host: TeamLabel,
  visitor: Text,
  borrowers: List<Borrower>,
  may_borrow: Bool,
}

// No idea is longer, and the work grows with the search's length for every idea on the board.
pub type Search = Text where it.char_count() <= 500, "Search for up to 500 characters."

pub type Selection = everything | borrowed_by_us | from_our_area

pub data Board { ideas: List<ListedIdea>, has_more: Bool }

// Gives the newest `limit` ideas that match.
export query board(
  user: User,
  db: State,
  search: Search,
  selection: Selection,
  limit: Size,
) -> Board {
  viewer = access.viewer(db, user)
  newest_first = access.closed_round_ids(db, viewer).reversed()

  // The last year usually fills the page, and then older sheets needn't be read.
  recent = history.inspections(db, viewer, newest_first[..min(12, newest_first.size)])
  page = first_matches(db, viewer, recent, search, selection, limit)
  if page.has_more or newest_first.size <= 12 { return page }
  first_matches(db, viewer, history.inspections(db, viewer, newest_first), search, selection, limit)
}

fn first_matches(
  db: State,
  viewer: Viewer,
  found: [Inspection],
  search: Str,
  selection: Selection,
  limit: Size,
) -> Board {
  wanted = letters.search_key(unicode.trim(search))
  var ideas = List<ListedIdea>()
  for inspection in found {
    idea = listed(db, viewer, inspection)
    if not matches(idea, wanted, selection) { continue }
    if ideas.size == limit { return Board { ideas, has_more: true } }
    ideas.push(idea)
  }

  Board { ideas, has_more: false }
}

fn listed(db: State, viewer: Viewer, inspection: Inspection) -> ListedIdea {
  stages = access.borrowers(db, viewer, inspection.round_id, inspection.host_id)
  ListedIdea {
    round_id: inspection.round_id,
    month: inspection.month,
    text: inspection.report.idea,
    host: teams.label(db, viewer, inspection.host_id),
    visitor: access.team(db, viewer, inspection.visitor_id).name,
    borrowers: stages.map(((id, stage)) => Borrower { team: teams.label(db, viewer, id), stage }),
    may_borrow: access.borrowing_team(viewer, inspection.host_id) is not none,
  }
}

fn matches(idea: ListedIdea, wanted: Str, selection: Selection) -> Bool {
  is_selected = match selection {
    :everything => true
    :borrowed_by_us => idea.borrowers.any(borrower => borrower.team.is_mine)
    :from_our_area => idea.host.is_mine
  }

  is_selected and letters.search_key("{idea.text}\n{idea.host.name}").contains(wanted)
}

// Says how far the caller's team has got with an idea, or with none that it isn't borrowing it.
export mutation borrow(user: User, edit db: State, round_id: Text, host_id: Text, stage: Stage?) {
  viewer = access.viewer(db, user)
  round = access.closed_round(db, viewer, round_id)
  if history.inspection_of(db, viewer, round_id, round, host_id) is none {
    fail calls.not_found("There's no such idea.")
  }

  team_id = access.borrowing_team(viewer, host_id)
    else fail calls.forbidden("Only another team can borrow an area's idea.")

  key = (round_id, host_id, team_id)
  if stage is some(reached) { db.borrowings.put(key, reached) } else { db.borrowings.remove(key) }
}
