// A fix's plan, and what the area's own team can do about it.
import calls
import editing { Draft }
import locale
import widgets/dialog
import ../../src/fixes { ShownPlan }
import ../../src/plans { Teammate, Work }
import ./layout { Field }

pub view PlanNote(plan: ShownPlan?) {
  <div class="plan">
    if plan is some(made) {
      <small class="muted">"Plan"</small>
      <p>{made.action}</p>
      <p class="muted">
        if made.owner is some(name) { {name} } else { <b class="warning">"No owner"</b> }
        " · Due {locale.date(made.due)}"
      </p>
    } else {
      <p class="muted">"No plan yet"</p>
    }
  </div>
}

// `name` tells this fix's buttons from the others'.
pub view FixControls(work: Work, name: Text, owners: List<Teammate>) {
  live decision = calls.deciding_on(work)
  live is_planned = work.plan.due is not none
  live plan_label = if @is_planned { "Change the plan" } else { "Make a plan" }
  live done_label = if work.is_done { "Undo done" } else { "Mark done" }
  var is_planning = false

  <footer class="row">
    <button aria-label="{@plan_label}: {name}" on.click={@is_planning = true}>{@plan_label}</button>
    if @is_planned {
      <button
        aria-label="{@done_label}: {name}"
        on.click={await Server.plans.set_done(@decision.seen, not work.is_done)}
      >
        {@done_label}
      </button>
    }
  </footer>
  if @is_planning {
    <PlanDialog work={work} name={name} owners={owners} on.close={@is_planning = false}/>
  }
}

view PlanDialog(work: Work, name: Text, owners: List<Teammate>, on.close) {
  var draft = Draft.of(work.plan)

  <dialog.Dialog aria-label="Plan" on.close={on.close()}>
    <form
      edits={edit @draft}
      key={work.id}
      on.submit={
        await Server.plans.save(work.id, form)
        on.close()
      }
    >
      <h2>"Plan for {name}"</h2>
      <div>
        <label>
          "What will be done"
          <textarea
            aria-label="What will be done"
            rows="3"
            value={edit @draft.action}
            autofocus
          ></textarea>
        </label>
      </div>
      <div>
        <label>
          "Owner"
          <select aria-label="Owner" value={edit @draft.owner_id}>
            <option value="">"Choose someone"</option>
            for owner in owners { <option value={owner.id}>{owner.name}</option> }
          </select>
        </label>
      </div>
      <Field label="Due date" type="date" value={edit @draft.due}/>
      <footer>
        <button type="button" on.click={on.close()}>"Cancel"</button>
        <button class="primary">"Save plan"</button>
      </footer>
    </form>
  </dialog.Dialog>
}
