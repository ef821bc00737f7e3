// How the scenes read fixes, and work on them. Most start from `after_january`, which leaves Weld
// with fixes for Sort and Shine.
import calls { Edit, Seen }
import test_tabs { BrowserTab, css }
import server/scenarios { TestClient }
import ./factory { Factory, day }
import ./fixes { ListedFix, Selection }
import ./plans { PlanDetails, Work }

// ## Reading them

// From every page, in the order of the Fixes screen.
pub fn fixes_seen_by(
  reader: TestClient,
  selection: Selection = :everything,
  area_id: Text? = none,
) -> List<ListedFix> {
  var listed = List<ListedFix>()
  loop {
    page = reader.send(Server.fixes.list(area_id, selection, listed.size))
    listed.extend(page.fixes)
    if not page.has_more { return listed }
  }
}

// The area's unconfirmed fix for the item whose title begins so.
fn fix_for(reader: TestClient, area_id: Text, item: Str) -> ListedFix {
  found = fixes_seen_by(reader, :unconfirmed, area_id)
  found.first_where(fix => fix.item.starts_with(item)) else panic("there's no such fix")
}

pub fn work_for(member: TestClient, area_id: Text, item: Str) -> Work {
  fix_for(member, area_id, item).work else panic("it's their own")
}

pub fn welds_fix(plant: Factory, item: Str) -> ListedFix {
  fix_for(plant.member("Weld"), plant.crew("Weld").team_id, item)
}

pub fn welds_work(plant: Factory, item: Str) -> Work {
  work_for(plant.member("Weld"), plant.crew("Weld").team_id, item)
}

// Those on the Fixes screen, as in "Weld: Sort (seiri)".
pub fn titles(tab: BrowserTab) -> List<Text> { tab.texts(css(".fix h2")) }

// ## Working on them

pub fn new_seal(owner_id: Str) -> PlanDetails {
  PlanDetails { action: "Replace the seal", owner_id, due: day("2027-03-10") }
}

pub fn send_plan(sender: TestClient, work: Work, details: PlanDetails) {
  _ = sender.send(Server.plans.save(work.id, Edit.of(work.plan, details)))
}

pub fn send_done(sender: TestClient, work: Work, is_done: Bool = true) {
  sender.send(Server.plans.set_done(Seen.of(work), is_done))
}

// Weld's first member owns the plan.
pub fn plan_and_do(plant: Factory, item: Str) {
  send_plan(plant.member("Weld"), welds_work(plant, item), new_seal(plant.crew("Weld").user_id))
  send_done(plant.member("Weld"), welds_work(plant, item))
}
