// What an area's own team does about a fix: planning it, and saying that it's done.
import calls { Edit, Seen }
import time { Date }
import server/backend { Tx, User }
import ./access
import ./account
import ./calendar
import ./state { Action, ActionDraft, Fix, FixKey, FixPlan, State }

// An area's item may have one fix after another, and the round that raised each tells them apart.
pub data FixId { area_id: Text, item_id: Int, raised_in: Text }

pub fn id_of(key: FixKey, fix: Fix) -> FixId {
  FixId { area_id: key.0, item_id: key.1, raised_in: fix.raised().round_id }
}

// It's blank until the fix is planned.
pub data PlanDetails { action: ActionDraft = "", owner_id: Text? = none, due: Date? = none }

// How far the team has got with one of its fixes.
pub data Work { id: FixId, plan: PlanDetails, is_done: Bool }

pub fn work_on(key: FixKey, fix: Fix) -> Work {
  details =
    fix.plan.map(it => PlanDetails { action: it.action, owner_id: it.owner_id, due: it.due })
  Work { id: id_of(key, fix), plan: details else PlanDetails {}, is_done: fix.is_done() }
}

// For an unconfirmed fix. A confirmed one keeps the name that this gave as its round closed.
pub fn owner_name(db: State, fix: Fix) -> Text? {
  fix.plan?.owner_id.map(id => account.name_of(db, id))
}

pub data Teammate { key id: Text, name: Text }

// Those who may own one of the caller's team's fixes.
export query owners(user: User, db: State) -> List<Teammate> {
  ids = access.teammate_ids(db, access.viewer(db, user))
  ids.map(id => Teammate { id, name: account.name_of(db, id) }).sorted_by(it => it.name[..])
}

export mutation save(
  user: User,
  edit db: State,
  edit tx: Tx,
  id: FixId,
  change: Edit<PlanDetails>,
) -> PlanDetails {
  key = (id.area_id, id.item_id)
  fix = access.own_fix(db, access.viewer(db, user), key, id.raised_in)
  details = change.over(work_on(key, fix).plan)
  action =
    Action.of(details.action) else fail calls.invalid("Say what will be done.", field: "action")
  if details.owner_id is not some(owner_id) or db.team_of(owner_id) != id.area_id {
    fail calls.invalid("Choose someone who is on your team.", field: "owner_id")
  }

  due = details.due else fail calls.invalid("Choose a due date.", field: "due")
  if due != fix.plan?.due and time.days_between(calendar.today(tx.now), due) is not 0..=365 {
    fail calls.invalid("Choose a date from today to 365 days ahead.", field: "due")
  }

  plan = FixPlan { action, owner_id: details.owner_id, due, is_done: fix.is_done() }
  db.fixes.put(key, Fix { ..fix, plan })
  details
}

export mutation set_done(user: User, edit db: State, seen: Seen<Work>, is_done: Bool) {
  id = seen.value.id
  key = (id.area_id, id.item_id)
  fix = access.own_fix(db, access.viewer(db, user), key, id.raised_in)
  seen.check_unchanged(work_on(key, fix))
  plan = fix.plan else fail calls.invalid("Plan this fix before you mark it done.")
  db.fixes.put(key, Fix { ..fix, plan: FixPlan { ..plan, is_done } })
}
