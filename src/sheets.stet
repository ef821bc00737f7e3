// The sheet that a visiting team fills in. It's a draft until they hand it in as their report,
// which they can still correct until the round closes.
import calls { Edit }
import time { YearMonth }
import server/backend { Tx, User }
import server/private_rows { Private }
import ../share/scoring { Mark }
import ./access { Assignment, Viewer }
import ./account
import ./checklist { Item }
import ./criteria { Criterion }
import ./fix_names
import ./fixes { ShownPlan }
import ./history
import ./plans
import ./state {
  DraftRating, Rating, Idea, IdeaDraft, Remark, Report, ReportDraft, State, Verdicts, VisitKey,
}
import ./teams { TeamLabel }

// `id` is that of the checklist's item.
pub data Line { key id: Int, mark: Mark?, remark: Remark }

pub type Verdict = state.Verdict

// There's one for each of the area's unconfirmed fixes.
pub data VerdictLine { key item_id: Int, verdict: Verdict? }

pub data Sheet { lines: List<Line>, idea: IdeaDraft, verdicts: List<VerdictLine> = [] }

// What the area's last visitors wrote about an item, so that these can see if it has been put
// right. Their mark is left out, since it would sway the new one.
pub data FollowUp { item_id: Int, remark: Text }

pub data PastRemark { key month: YearMonth, text: Text }

// An unconfirmed fix, as its visitors see it. This has no marks either.
pub data FixToCheck {
  key item_id: Int,
  item: Text,
  remarks: List<PastRemark>,
  plan: ShownPlan?,
  is_done: Bool,
}

pub data OurSheet {
  month: YearMonth,
  host: TeamLabel,
  items: List<Item>,
  sheet: Sheet,
  handed_in_by: Text?,
  follow_ups: List<FollowUp>,
  fixes: List<FixToCheck>,  // in the checklist's order
}

export query ours(user: User, db: State, round_id: Text) -> OurSheet {
  viewer = access.viewer(db, user)
  visit = access.assignment(db, viewer, round_id)
  report = access.report(db, viewer, round_id, visit.team_id)
  OurSheet {
    month: visit.round.month,
    host: teams.label(db, viewer, visit.host_id),
    items: checklist.items_of(visit.round.checklist),
    sheet: saved_sheet(db, viewer, visit),
    handed_in_by: report.map(it => account.name_of(db, it.author_id)),
    follow_ups: follow_ups(db, viewer, visit.host_id),
    fixes: fixes_to_check(db, viewer, visit),
  }
}

fn fixes_to_check(db: State, viewer: Viewer, visit: Assignment) -> List<FixToCheck> {
  found = access.fixes(db, viewer)
    .all()
    .under(visit.host_id)
    .to_list()
    .map(((key, fix)) => FixToCheck {
      item_id: key.1,
      item: fix_names.in_round(db, viewer, visit.round_id, visit.round, key.1),
      remarks: fix.findings.map(it => PastRemark { month: it.month, text: it.remark }),
      plan: fixes.shown_plan(fix, plans.owner_name(db, fix)),
      is_done: fix.is_done(),
    })

  found.sorted_by(it => criteria.place_of(visit.round.checklist, it.item_id))
}

fn follow_ups(db: State, viewer: Viewer, host_id: Str) -> List<FollowUp> {
  last_visit = history.inspections_at(db, viewer, host_id).last() else return []
  remarks_of(last_visit.report, access.round(db, viewer, last_visit.round_id).checklist)
}

fn remarks_of(report: Report, items: [Criterion]) -> List<FollowUp> {
  remarks = List.filled_by(items.size, i => FollowUp {
    item_id: items[i].id,
    remark: report.ratings[i].remark,
  })

  remarks.filter(it => not it.remark.is_blank())
}

fn saved_sheet(db: State, viewer: Viewer, visit: Assignment) -> Sheet {
  draft = match access.report(db, viewer, visit.round_id, visit.team_id) {
    some(report) => as_draft(report)
    none => access.own_draft(db, viewer, visit.round_id) else ReportDraft {}
  }

  as_sheet(draft, visit.round.checklist, items_to_judge(db, viewer, visit))
}

fn items_to_judge(db: State, viewer: Viewer, visit: Assignment) -> List<Int> {
  claim every item_id: Int {
    result.has(item_id) == db.fixes.has((visit.host_id, item_id))
  }

  access.fixes(db, viewer).keys_in(:under(visit.host_id)).map(key => key.1)
}

fn as_sheet(draft: ReportDraft, items: [Criterion], to_judge: [Int]) -> Sheet {
  var lines = List<Line>()
  for i, criterion in items {
    rating = draft.ratings.get(i) else DraftRating {}
    lines.push(Line { id: criterion.id, mark: rating.mark, remark: rating.remark })
  }

  verdicts = to_judge.map(item_id => VerdictLine { item_id, verdict: draft.verdicts.get(item_id) })
  Sheet { lines, idea: draft.idea, verdicts }
}

fn as_draft(report: Report) -> ReportDraft {
  ratings = report.ratings.map(it => DraftRating { mark: it.mark, remark: it.remark })
  ReportDraft { ratings, idea: report.idea, verdicts: report.verdicts }
}

pub type Intent = keep_draft | hand_in

export mutation save(
  user: User,
  edit db: State,
  edit tx: Tx,
  round_id: Text,
  change: Edit<Sheet>,
  intent: Intent,
) -> Sheet {
  // What it's sent goes into no table that others can read.
  claim identical(db, State { ..old db, drafts: db.drafts, reports: db.reports })

  // "Save draft" never hands in a sheet, or changes one that has been handed in.
  claim if intent is :keep_draft { identical(db.reports, (old db).reports) }

  // What's handed in for the caller's team is the sheet that's sent back to them.
  claim if succeeds and intent is :hand_in {
    db.team_of(user.id) is some(team_id)
      and db.saved_report(round_id, team_id) is some(report)
      and says_the_same(report, result)
  }

  // This is only a step toward the rules' proofs.
  claim every key: VisitKey {
    identical(db.reports.row(key), (old db).reports.row(key)) or is_whole(db, key)
  }

  viewer = access.viewer(db, user)
  visit = access.assignment(db, viewer, round_id)
  key = (round_id, visit.team_id)

  // This comes before `over`, which would only say that a teammate has changed something.
  if intent is :keep_draft and db.reports.has(key) {
    fail calls.invalid("This sheet has already been handed in. To change it, save corrections.")
  }

  sheet = change.over(saved_sheet(db, viewer, visit))
  check_rows(sheet, visit.round.checklist, items_to_judge(db, viewer, visit))
  if intent is :hand_in {
    db.reports.put(key, Private(visit.team_id, finished(sheet, tx.user_id)))
    db.drafts.remove(key)
  } else {
    db.drafts.put(key, Private(visit.team_id, unfinished(sheet)))
  }

  sheet
}

fn check_rows(sheet: Sheet, items: [Criterion], to_judge: [Int]) {
  if sheet.lines.map(line => line.id) != items.map(criterion => criterion.id) {
    fail calls.invalid("That sheet doesn't match this round's checklist.")
  }

  if sheet.verdicts.map(line => line.item_id) != to_judge {
    fail calls.invalid("That sheet doesn't match the area's fixes.")
  }
}

fn unfinished(sheet: Sheet) -> ReportDraft {
  ratings = sheet.lines.map(line => DraftRating { mark: line.mark, remark: line.remark })
  ReportDraft { ratings, idea: sheet.idea, verdicts: verdicts_given(sheet) }
}

fn finished(sheet: Sheet, author_id: Str) -> Report {
  claim if succeeds { says_the_same(result, sheet) }
  claim if succeeds {
    every rating in result.ratings { rating.mark > 2 or not rating.remark.is_blank() }
  }

  var ratings = List<Rating>()
  for i, line in sheet.lines {
    mark = line.mark else fail calls.invalid("Give this item a mark.", field: "lines[{i}].mark")
    if scoring.is_low(mark) and line.remark.is_blank() {
      fail calls.invalid("Say what you saw, since you gave a {mark}.", field: "lines[{i}].remark")
    }

    ratings.push(Rating { mark, remark: line.remark })
  }

  if sheet.verdicts.find_where(line => line.verdict is none) is some(i) {
    fail calls.invalid("Say whether this has been fixed.", field: "verdicts[{i}].verdict")
  }

  if Idea.of(sheet.idea) is some(idea) and not idea.is_blank() {
    return Report { ratings, idea, author_id, verdicts: verdicts_given(sheet) }
  }

  fail calls.invalid("Add one idea worth borrowing.", field: "idea")
}

fn verdicts_given(sheet: Sheet) -> Verdicts {
  claim every item_id: Int {
    result.has(item_id)
      == any line in sheet.verdicts { line.item_id == item_id and line.verdict is not none }
  }

  claim every item_id, verdict in result { sheet.verdicts.has(VerdictLine { item_id, verdict }) }

  var verdicts = Verdicts()
  for line in sheet.verdicts {
    if line.verdict is some(verdict) { verdicts[line.item_id] = verdict }
  }

  verdicts
}

spec fn is_whole(db: State, key: VisitKey) -> Bool {
  db.rounds.row(key.0) is some(round)
    and round.rota.teams.has(key.1)
    and round.rota.host_of(key.1) is some(host_id)
    and db.saved_report(key.0, key.1) is some(report)
    and report.ratings.size == round.checklist.size
    and every item_id: Int {
      report.verdicts.has(item_id) == db.fixes.has((host_id, item_id))
    }
}

spec fn says_the_same(report: Report, sheet: Sheet) -> Bool {
  report.idea == sheet.idea
    and (every line in sheet.verdicts { report.verdicts.has(line.item_id) })
    and (every item_id, verdict in report.verdicts {
      sheet.verdicts.has(VerdictLine { item_id, verdict })
    })
    and report.ratings.size == sheet.lines.size
    and every i in 0..sheet.lines.size {
      sheet.lines[i].mark == report.ratings[i].mark
        and sheet.lines[i].remark == report.ratings[i].remark
    }
}
