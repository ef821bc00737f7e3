// The visiting team's sheet, laid out for a phone on the shop floor.
import calls
import drafts
import editing { Draft }
import icons { Icon }
import router
import widgets/toasts
import ../../share/scoring
import ../../src/checklist { Item }
import ../../src/sheets { FixToCheck, Intent, Line, OurSheet, Sheet, Verdict, VerdictLine }
import ./fix_controls { PlanNote }
import ./layout { Shell }
import ./words

view SheetScreen(round_id: Text) at "/sheet/{round_id}" in Shell {
  live ours = await Server.sheets.ours(round_id)

  <title>"Visit to {@ours.host.name}"</title>
  <div class="stack sheet">
    <hgroup>
      <h1>"Visit to {@ours.host.name}"</h1>
      <p class="place">
        <Icon name={icons.map_pin}/>"{@ours.host.area} · {words.month(@ours.month)}"
      </p>
    </hgroup>
    if @ours.handed_in_by is some(name) {
      <p class="alert success">"Handed in by {name}. You can correct it until the round closes."</p>
    } else {
      <p class="muted">"Only your team sees this sheet until the round closes."</p>
    }
    <SheetForm round_id={round_id} ours={@ours}/>
  </div>
}

view SheetForm(round_id: Text, ours: OurSheet) {
  var draft = Draft.of(ours.sheet)
  live marks = @draft.lines.filter_map(line => line.mark.value() else none)

  fn save(change: calls.Edit<Sheet>, intent: Intent) {
    await Server.sheets.save(round_id, change, intent)
    if intent is :hand_in {
      toasts.show("Your sheet has been handed in.", kind: :success)
      router.push("/")
    } else {
      toasts.show("Saved. Your teammates can carry on from here.", kind: :success)
    }
  }

  <form edits={edit @draft} key={round_id} on.submit={await save(form)}>
    <drafts.Autosave name="sheet"/>
    for i, item in ours.items {
      follow_up = ours.follow_ups.first_where(it => it.item_id == item.id)?.remark
      <LineFields item={item} follow_up={follow_up} line={edit @draft.lines[i]}/>
    }
    if not ours.fixes.is_empty() { <h2>"Have these been fixed?"</h2> }
    for fix in ours.fixes {
      i = ours.sheet.verdicts.find_where(line => line.item_id == fix.item_id) else continue
      <VerdictFields fix={fix} line={edit @draft.verdicts[i]}/>
    }
    <div class="card stack">
      <label>
        <span class="item-title"><Icon name={icons.lightbulb}/>"One idea worth borrowing"</span>
        <textarea
          aria-label="One idea worth borrowing"
          rows="3"
          value={edit @draft.idea}
        ></textarea>
        <small>"What does {ours.host.name} do that other teams should copy?"</small>
      </label>
    </div>
    <footer>
      <output>
        if @marks.size == ours.items.size {
          "Score: {words.points(scoring.score_of(@marks))}"
        } else {
          "{@marks.size} of {ours.items.size} marked"
        }
      </output>
      if ours.handed_in_by is none {
        <button name="intent" value="keep_draft">"Save draft"</button>
      }
      <button class="primary" name="intent" value="hand_in">
        if ours.handed_in_by is none { "Hand in" } else { "Save corrections" }
      </button>
    </footer>
  </form>
}

view LineFields(item: Item, follow_up: Text?, edit line: Draft<Line>) {
  live needs_remark = @line.mark.value() is some(mark) and scoring.is_low(mark)

  <div class="card stack line">
    <fieldset>
      <legend class="item-title">{item.title}</legend>
      <p class="muted">{item.hint}</p>
      if follow_up is some(remark) { <p class="follow-up">"Noted last time: “{remark}”"</p> }
      <div class="marks">
        for mark in scoring.every_mark {
          <label>
            <input
              type="radio"
              aria-label="{item.title}: {mark}, {scoring.meaning(mark)}"
              value={mark}
              checked={edit @line.mark}
            />
            <b>"{mark}"</b>
            <span>{scoring.meaning(mark)}</span>
          </label>
        }
      </div>
    </fieldset>
    <div>
      <textarea
        rows="1"
        aria-label="Remark on {item.title}"
        placeholder="What did you see? ({if @needs_remark { "needed for a 1 or 2" } else { "optional" }})"
        value={edit @line.remark}
      ></textarea>
    </div>
  </div>
}

view VerdictFields(fix: FixToCheck, edit line: Draft<VerdictLine>) {
  <div class="card stack check">
    <fieldset>
      <legend class="item-title">{fix.item}</legend>
      for remark in fix.remarks {
        <div class="finding">
          <p class="muted source">"Noted in {words.month(remark.month)}"</p>
          if not remark.text.is_blank() { <blockquote>{remark.text}</blockquote> }
        </div>
      }
      <PlanNote plan={fix.plan}/>
      <p>
        if fix.is_done {
          <span class="badge primary">"Marked done"</span>
        } else {
          <span class="badge">"Not marked done"</span>
        }
      </p>
      <div class="marks verdicts">
        for verdict in Verdict.all key verdict {
          <label>
            <input
              type="radio"
              aria-label="{fix.item}: {words.verdict(verdict)}"
              value={verdict}
              checked={edit @line.verdict}
            />
            <b>{words.verdict(verdict)}</b>
          </label>
        }
      </div>
    </fieldset>
  </div>
}
