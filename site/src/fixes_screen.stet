// The list of fixes.
import ../../share/listing { page_size }
import ../../share/scoring
import ../../src/fixes { ListedFinding, ListedFix, Selection }
import ../../src/plans { Teammate }
import ../../src/teams
import ./fix_controls { FixControls, PlanNote }
import ./layout { Shell }
import ./words

table selection_label(selection: Selection) -> Str {
  :unconfirmed => "Unconfirmed"
  :open        => "Open"
  :done        => "Done"
  :confirmed   => "Confirmed"
  :everything  => "All"
}

view FixesScreen(
  edit area: Text? = none,
  edit state: Selection = :unconfirmed,
  edit skip: Size = 0,
) at "/fixes" in Shell {
  live all_teams = await Server.teams.list()
  live owners = await Server.plans.owners()
  live found = await Server.fixes.list(@area, @state, @skip)

  <title>"Fixes"</title>
  <header id="fixes-top">
    <hgroup>
      <h1>"Fixes"</h1>
      <p>"Each 1 or 2 is followed up until a visitor confirms that it has been put right."</p>
    </hgroup>
  </header>
  <div class="filters">
    <label>
      "Area"
      <select aria-label="Area" value={edit @area} on.change={@skip = 0}>
        <option value="">"All areas"</option>
        for team in @all_teams { <option value={team.id}>{team.details.name}</option> }
      </select>
    </label>
    <label>
      "State"
      <select aria-label="State" value={edit @state} on.change={@skip = 0}>
        for selection in Selection.all key selection {
          <option value={selection}>{selection_label(selection)}</option>
        }
      </select>
    </label>
  </div>
  if @found.fixes.is_empty() {
    <p class="empty">
      if @skip > 0 { "There are no more fixes." } else { "No fixes match." }
    </p>
  }
  <ul class="cards">
    for fix in @found.fixes key fix.id { <FixCard fix={fix} owners={@owners}/> }
  </ul>
  if @skip > 0 or @found.has_more { <Pager skip={edit @skip} has_more={@found.has_more}/> }
}

view Pager(edit skip: Size, has_more: Bool) {
  fn turn_to(first: Size) {
    @skip = first
    Window.scroll_to("fixes-top")
  }

  <div class="row">
    <button disabled={@skip == 0} on.click={turn_to(max(0, @skip - page_size))}>"Previous"</button>
    <button disabled={not has_more} on.click={turn_to(@skip + page_size)}>"Next"</button>
  </div>
}

view FixCard(fix: ListedFix, owners: List<Teammate>) {
  <li class="card stack fix">
    <h2 class="item-title">"{fix.area.name}: {fix.item}"</h2>
    <p class="row badges">
      match fix.state {
        :open => <span class="badge">"Open"</span>
        :done => <span class="badge primary">"Done"</span>
        :confirmed => <span class="badge success">"Confirmed"</span>
      }
      if fix.is_overdue { <span class="badge danger">"Overdue"</span> }
      if fix.failed_checks > 0 {
        <span class="badge warning">
          {fix.failed_checks.with_noun("failed check", "failed checks")}
        </span>
      }
    </p>
    for finding in fix.findings { <FindingNote finding={finding} area_id={fix.area.id}/> }
    if fix.plan is not none or fix.confirmation is none { <PlanNote plan={fix.plan}/> }
    if fix.confirmation is some(given) {
      <p class="success confirmation">
        "Confirmed by {given.visitor} in {words.month(given.month)}"
      </p>
    }
    if fix.work is some(work) {
      <FixControls work={work} name={fix.item} owners={owners}/>
    }
  </li>
}

view FindingNote(finding: ListedFinding, area_id: Str) {
  <div class="finding">
    <p class="muted source">
      <a href="/results/{finding.round_id}/{area_id}">{words.month(finding.month)}</a>
      ": {finding.visitor} gave {finding.mark} ({scoring.meaning(finding.mark)})"
    </p>
    if not finding.remark.is_blank() { <blockquote>{finding.remark}</blockquote> }
  </div>
}
