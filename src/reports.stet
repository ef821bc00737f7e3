// What visitors wrote about one team's area: a single report, and the scores month by month.
import calls
import time { YearMonth }
import server/backend { User }
import ../share/scoring { Mark }
import ./access { Viewer }
import ./account
import ./criteria
import ./fix_names
import ./history { Inspection }
import ./results { Scores, Standing }
import ./state { Rating, Round, State, Verdict, Verdicts }
import ./teams { TeamLabel }

pub data ReportLine { title: Text, hint: Text, mark: Mark, remark: Text }

pub data GivenVerdict { key item_id: Int, item: Text, verdict: Verdict }

pub data FullReport {
  month: YearMonth,
  host: TeamLabel,
  visitor: TeamLabel,
  author: Text,
  scores: Scores,
  lines: List<ReportLine>,
  verdicts: List<GivenVerdict>,
  idea: Text,
}

export query about(user: User, db: State, round_id: Text, host_id: Text) -> FullReport {
  // It's the sheet of that area's own visitor, with the same scores as in the round's results.
  claim if succeeds {
    results.is_true_to_its_sheet(db, round_id, Standing {
      host: result.host,
      visitor: result.visitor,
      scores: result.scores,
    })
      and result.host.id == host_id
      and db.saved_report(round_id, result.visitor.id) is some(report)
      and result.idea == report.idea
      and result.lines.map(it => Rating { mark: it.mark, remark: it.remark }) == report.ratings
      and lists_just(result.verdicts, report.verdicts)
  }

  viewer = access.viewer(db, user)
  round = access.closed_round(db, viewer, round_id)
  inspection = history.inspection_of(db, viewer, round_id, round, host_id)
    else fail calls.not_found("No sheet was handed in about that area in that round.")

  ratings = inspection.report.ratings
  FullReport {
    month: round.month,
    host: teams.label(db, viewer, host_id),
    visitor: teams.label(db, viewer, inspection.visitor_id),
    author: account.name_of(db, inspection.report.author_id),
    scores: results.scores_of(db, viewer, inspection),
    lines: List.filled_by(ratings.size, i => ReportLine {
      title: round.checklist[i].title,
      hint: round.checklist[i].hint,
      mark: ratings[i].mark,
      remark: ratings[i].remark,
    }),
    verdicts: titled(db, viewer, round_id, round, inspection.report.verdicts),
    idea: inspection.report.idea,
  }
}

fn titled(
  db: State,
  viewer: Viewer,
  round_id: Str,
  round: Round,
  verdicts: Verdicts,
) -> List<GivenVerdict> {
  claim lists_just(result, verdicts)

  given = verdicts.map((item_id, verdict) => GivenVerdict {
    item_id,
    item: fix_names.in_round(db, viewer, round_id, round, item_id),
    verdict,
  })

  given.sorted_by(it => criteria.place_of(round.checklist, it.item_id))
}

spec fn lists_just(given: [GivenVerdict], verdicts: Verdicts) -> Bool {
  given.size == verdicts.size
    and (every it in given { verdicts.get(it.item_id) == it.verdict })
    and every item_id, _ in verdicts {
      any it in given { it.item_id == item_id }
    }
}

pub data PastVisit { key round_id: Text, month: YearMonth, visitor: Text, scores: Scores }

// `visits` has those that the team received, oldest first.
pub data TeamRecord { team: TeamLabel, visits: List<PastVisit> }

export query of_team(user: User, db: State, team_id: Text) -> TeamRecord {
  viewer = access.viewer(db, user)
  team = teams.label(db, viewer, team_id)
  TeamRecord { team, visits: past_visits(db, viewer, history.inspections_at(db, viewer, team_id)) }
}

fn past_visits(db: State, viewer: Viewer, found: [Inspection]) -> List<PastVisit> {
  proved require every it in found { db.has_closed_visit(it.round_id, it.visitor_id) }

  found.map(inspection => PastVisit {
    round_id: inspection.round_id,
    month: inspection.month,
    visitor: access.team(db, viewer, inspection.visitor_id).name,
    scores: results.scores_of(db, viewer, inspection),
  })
}
