// Every closed round's scores, as a file for a spreadsheet.
import csv
import server/backend { User }
import ./access { Viewer }
import ./history { Inspection }
import ./results
import ./state { State }

export query all_scores(user: User, db: State) -> Text {
  viewer = access.viewer(db, user)
  as_file(db, viewer, history.inspections(db, viewer, access.closed_round_ids(db, viewer)))
}

fn as_file(db: State, viewer: Viewer, found: [Inspection]) -> Text {
  proved require every it in found { db.has_closed_visit(it.round_id, it.visitor_id) }

  var file =
    csv.Writer.for_people(',', [:general, :general, :words, :words, :general, :general, :words])
  file.write_row(["Year", "Month", "Area", "Visited by", "Original", "Adjusted", "Idea"])
  for inspection in found { file.write_row(cells(db, viewer, inspection)) }

  // Without the byte-order mark, Excel would garble Japanese.
  "\u{feff}{file.take_text()}"
}

fn cells(db: State, viewer: Viewer, inspection: Inspection) -> List<Text> {
  proved require db.has_closed_visit(inspection.round_id, inspection.visitor_id)

  scores = results.scores_of(db, viewer, inspection)
  [
    "{inspection.month.year}",
    "{inspection.month.month}",
    access.team(db, viewer, inspection.host_id).name,
    access.team(db, viewer, inspection.visitor_id).name,
    "{scores.original / 10}.{scores.original % 10}",
    "{scores.adjusted / 10}.{scores.adjusted % 10}",
    inspection.report.idea,
  ]
}
