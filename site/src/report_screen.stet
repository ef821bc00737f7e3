// One visit's sheet, once its round has closed.
import icons { Icon }
import ../../share/scoring
import ../../src/reports { FullReport, ReportLine }
import ./layout { Shell }
import ./words

view ReportScreen(round_id: Text, host_id: Text) at "/results/{round_id}/{host_id}" in Shell {
  live report = await Server.reports.about(round_id, host_id)

  <title>"{@report.host.name}, {words.month(@report.month)}"</title>
  <header>
    <hgroup>
      <h1>"{@report.host.name}, {words.month(@report.month)}"</h1>
      <p>"Visited by {@report.visitor.name}, and handed in by {@report.author}"</p>
    </hgroup>
    <a class="button" href="/results?round={round_id}">"The whole round"</a>
    <a class="button" href="/teams/{host_id}">"Month by month"</a>
  </header>
  <HowItAddsUp report={@report}/>
  <section>
    <h2>"The checklist"</h2>
    <ul class="list findings">
      for i, line in @report.lines key i { <RatingRow line={line}/> }
    </ul>
  </section>
  if not @report.verdicts.is_empty() {
    <section>
      <h2>"Earlier fixes"</h2>
      <ul class="list verdicts-given">
        for given in @report.verdicts {
          <li>
            <div><b>{given.item}</b></div>
            <span class="badge" class.success={given.verdict is :fixed}>
              {words.verdict(given.verdict)}
            </span>
          </li>
        }
      </ul>
    </section>
  }
  <aside class="card stack idea">
    <h2 class="item-title"><Icon name={icons.lightbulb}/>"The idea worth borrowing"</h2>
    <blockquote>{@report.idea}</blockquote>
  </aside>
}

view HowItAddsUp(report: FullReport) {
  scores = report.scores

  <dl class="stats">
    <div>
      <dt>"Original"</dt>
      <dd>{words.points(scores.original)}</dd>
      <dd>"{report.lines.sum(line => Int(line.mark))} of {report.lines.size * 5} marks"</dd>
    </div>
    <div>
      <dt>"Adjustment"</dt>
      <dd>{words.signed_points(Int(scores.adjusted) - scores.original)}</dd>
      <dd>
        if scores.comparisons == 0 {
          "Nothing to compare {report.visitor.name} with yet"
        } else {
          "From {scores.comparisons} of {report.visitor.name}'s visits"
        }
      </dd>
    </div>
    <div><dt>"Adjusted"</dt><dd>{words.points(scores.adjusted)}</dd><dd>"out of 100"</dd></div>
  </dl>
}

view RatingRow(line: ReportLine) {
  <li>
    <div>
      <b>{line.title}</b>
      <small>{line.hint}</small>
      if not line.remark.is_blank() { <blockquote>{line.remark}</blockquote> }
    </div>
    <span class="mark-given">
      <span class="pips" aria-hidden="true">
        for mark in scoring.every_mark { <span class.filled={mark <= line.mark}></span> }
      </span>
      "{line.mark} {scoring.meaning(line.mark)}"
    </span>
  </li>
}
