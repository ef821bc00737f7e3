// The sheet that a visiting team fills in. It's a draft until they hand it in as their report,
// which they can still correct until the round closes.
import calls { Edit }
import time { YearMonth }
import server/backend { Tx, User }
import server/private_rows { Private }
import ../share/scoring { Mark }
import ./access { Assignment, Viewer }
import ./account
import ./checklist { Item }
import ./criteria { Criterion }
import ./history
import ./state { DraftFinding, Finding, Idea, IdeaDraft, Remark, Report, ReportDraft, State }
import ./teams { TeamLabel }

// `id` is that of the checklist's item.
pub data Line { key id: Int, mark: Mark?, remark: Remark }
pub data Sheet { lines: List<Line>, idea: IdeaDraft }

// What the area's last visitors wrote about an item, so that these can see if it has been put
// right. Their mark is left out, since it would sway the new one.
pub data FollowUp { item_id: Int, remark: Text }

pub data OurSheet {
  month: YearMonth,
  host: TeamLabel,
  items: List<Item>,
  sheet: Sheet,
  handed_in_by: Text?,
  follow_ups: List<FollowUp>,
}

export query ours(user: User, db: State, round_id: Text) -> OurSheet {
  viewer = access.viewer(db, user)
  visit = access.assignment(db, viewer, round_id)
  report = access.report(db, viewer, round_id, visit.team_id)
  OurSheet {
    month: visit.round.month,
    host: teams.label(db, viewer, visit.host_id),
    items: checklist.items_of(visit.round.checklist),
    sheet: saved_sheet(db, viewer, visit),
    handed_in_by: report.map(it => account.name_of(db, it.author_id)),
    follow_ups: follow_ups(db, viewer, visit.host_id),
  }
}

fn follow_ups(db: State, viewer: Viewer, host_id: Str) -> List<FollowUp> {
  last_visit = history.inspections_at(db, viewer, host_id).last() else return []
  remarks_of(last_visit.report, access.round(db, viewer, last_visit.round_id).checklist)
}

fn remarks_of(report: Report, items: [Criterion]) -> List<FollowUp> {
  remarks = List.filled_by(items.size, i => FollowUp {
    item_id: items[i].id,
    remark: report.findings[i].remark,
  })

  remarks.filter(it => not it.remark.is_blank())
}

fn saved_sheet(db: State, viewer: Viewer, visit: Assignment) -> Sheet {
  draft = match access.report(db, viewer, visit.round_id, visit.team_id) {
    some(report) => as_draft(report)
    none => access.own_draft(db, viewer, visit.round_id) else ReportDraft {}
  }

  as_sheet(draft, visit.round.checklist)
}

fn as_sheet(draft: ReportDraft, items: [Criterion]) -> Sheet {
  var lines = List<Line>()
  for i, criterion in items {
    finding = draft.findings.get(i) else DraftFinding {}
    lines.push(Line { id: criterion.id, mark: finding.mark, remark: finding.remark })
  }

  Sheet { lines, idea: draft.idea }
}

fn as_draft(report: Report) -> ReportDraft {
  findings = report.findings.map(it => DraftFinding { mark: it.mark, remark: it.remark })
  ReportDraft { findings, idea: report.idea }
}

pub type Intent = keep_draft | hand_in

export mutation save(
  user: User,
  edit db: State,
  edit tx: Tx,
  round_id: Text,
  change: Edit<Sheet>,
  intent: Intent,
) -> Sheet {
  // What it's sent goes into no table that others can read.
  claim identical(db, State { ..old db, drafts: db.drafts, reports: db.reports })

  // What's handed in for the caller's team is the sheet that's sent back to them.
  claim if succeeds and intent is :hand_in {
    db.team_of(user.id) is some(team_id)
      and db.saved_report(round_id, team_id) is some(report)
      and says_the_same(report, result)
  }

  viewer = access.viewer(db, user)
  visit = access.assignment(db, viewer, round_id)
  sheet = change.over(saved_sheet(db, viewer, visit))
  if sheet.lines.map(line => line.id) != visit.round.checklist.map(criterion => criterion.id) {
    fail calls.invalid("That sheet doesn't match this round's checklist.")
  }

  // A teammate may have handed it in meanwhile, and that isn't taken back.
  key = (round_id, visit.team_id)
  if intent is :hand_in or db.reports.has(key) {
    db.reports.put(key, Private(visit.team_id, finished(sheet, tx.user_id)))
    db.drafts.remove(key)
  } else {
    findings = sheet.lines.map(line => DraftFinding { mark: line.mark, remark: line.remark })
    db.drafts.put(key, Private(visit.team_id, ReportDraft { findings, idea: sheet.idea }))
  }

  sheet
}

fn finished(sheet: Sheet, author_id: Str) -> Report {
  claim if succeeds { says_the_same(result, sheet) }

  var findings = List<Finding>()
  for i, line in sheet.lines {
    mark = line.mark else fail calls.invalid("Give this item a mark.", field: "lines[{i}].mark")
    if scoring.is_low(mark) and line.remark.is_blank() {
      fail calls.invalid("Say what you saw, since you gave a {mark}.", field: "lines[{i}].remark")
    }

    findings.push(Finding { mark, remark: line.remark })
  }

  if Idea.of(sheet.idea) is some(idea) and not idea.is_blank() {
    return Report { findings, idea, author_id }
  }

  fail calls.invalid("Add one idea worth borrowing.", field: "idea")
}

spec fn says_the_same(report: Report, sheet: Sheet) -> Bool {
  report.idea == sheet.idea
    and report.findings.size == sheet.lines.size
    and every i in 0..sheet.lines.size {
      sheet.lines[i].mark == report.findings[i].mark
        and sheet.lines[i].remark == report.findings[i].remark
    }
}
