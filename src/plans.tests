import calls { Edit, Seen }
import tasks
import test_tabs { css }
import server/scenarios { TestClient, becomes_true, wait }
import ./account { joined }
import ./factory { after_january, day }
import ./fixing {
  fixes_seen_by, new_seal, plan_and_do, send_done, send_plan, welds_fix, welds_work,
}
import ./main { play }
import ./people { invited }

with scenarios

test "only the area's own members plan a fix or mark it done, whether or not a round is open" {
  play(() => {
    plant = after_january()
    (aki, aki_id) = invited("aki", team_id: plant.crew("Weld").team_id)
    if each(false, true) { _ = plant.open("2027-02") }
    send_plan(plant.member("Weld"), welds_work(plant, "Shine"), new_seal(aki_id))
    work = welds_work(plant, "Shine")
    for outsider in [plant.member("Press"), copy plant.admin] {
      expect send_plan(outsider, work, new_seal(aki_id)) fails e and e.kind is :forbidden
      expect send_done(outsider, work) fails e and e.kind is :forbidden
      listed = fixes_seen_by(outsider, :unconfirmed)
      expect listed[1].plan?.owner == "aki" and listed.all(fix => fix.work is none)
    }

    send_done(aki, work)
    send_plan(aki, welds_work(plant, "Shine"), PlanDetails { ..work.plan, action: "Two seals" })
    expect welds_fix(plant, "Shine").state is :done
    send_done(aki, welds_work(plant, "Shine"), is_done: false)
    expect welds_fix(plant, "Shine").state is :open
    expect send_done(aki, welds_work(plant, "Sort")) fails e
      and e.message == "Plan this fix before you mark it done."
  })
}

test "a plan needs words, an owner on the team, and a date within 365 days" {
  play(() => {
    plant = after_january()
    (weld, good) = (plant.member("Weld"), new_seal(plant.crew("Weld").user_id))
    refusals: List<(PlanDetails, Text)> = [
      (PlanDetails { ..good, action: "" }, "action"),
      (PlanDetails { ..good, action: "\u{3000}\u{200b} " }, "action"),
      (PlanDetails { ..good, owner_id: none }, "owner_id"),
      (PlanDetails { ..good, owner_id: plant.crew("Press").user_id }, "owner_id"),
      (PlanDetails { ..good, due: none }, "due"),
      (PlanDetails { ..good, due: day("2027-02-28") }, "due"),
      (PlanDetails { ..good, due: day("2028-03-01") }, "due"),
    ]

    for (details, field) in refusals {
      expect send_plan(weld, welds_work(plant, "Shine"), details) fails e and e.field == field
    }

    for date in ["2027-03-01", "2028-02-29"] {
      send_plan(weld, welds_work(plant, "Shine"), PlanDetails { ..good, due: day(date) })
      expect welds_fix(plant, "Shine").plan?.due == day(date)
    }
  })
}

expect ActionDraft.of("油".repeat(300)) is not none and ActionDraft.of("a".repeat(301)) is none

test "an open fix is overdue once its due date has ended in Japan, and is then listed first" {
  play(() => {
    plant = after_january()
    (weld, details) = (plant.member("Weld"), new_seal(plant.crew("Weld").user_id))
    send_plan(weld, welds_work(plant, "Shine"), details)
    wait(9 * 24h + 5h + 59m)  // It's now 23:59 on 10 March.
    expect lateness(weld) == [("Sort (seiri)", false), ("Shine (seiso)", false)]
    wait(1m)
    expect lateness(weld) == [("Shine (seiso)", true), ("Sort (seiri)", false)]

    // A date that has passed can be kept, but not chosen.
    send_plan(weld, welds_work(plant, "Shine"), PlanDetails { ..details, action: "Fit a new seal" })
    expect welds_fix(plant, "Shine").plan?.action == "Fit a new seal"
    expect send_plan(weld, welds_work(plant, "Sort"), details) fails e and e.field == "due"
    send_done(weld, welds_work(plant, "Shine"))
    expect lateness(weld) == [("Sort (seiri)", false), ("Shine (seiso)", false)]
  })
}

fn lateness(reader: TestClient) -> List<(Text, Bool)> {
  fixes_seen_by(reader, :unconfirmed).map(it => (it.item, it.is_overdue))
}

test "of a change of plan and a done that are sent at once, neither is lost or misplaced" {
  play(() => {
    plant = after_january()
    (weld, details) = (plant.member("Weld"), new_seal(plant.crew("Weld").user_id))
    send_plan(weld, welds_work(plant, "Shine"), details)
    work = welds_work(plant, "Shine")
    replies = simulate(only: [], () => tasks.map_index(3, i => if i == 2 {
      weld.post_call(Server.plans.set_done(Seen.of(work), true))
    } else {
      reworded = PlanDetails { ..details, action: "Plan {i}" }
      weld.post_call(Server.plans.save(work.id, Edit.of(details, reworded)))
    }))

    winner = replies[..2].find_where(reply => reply.status() == 200) else panic("neither was saved")
    expect replies[1 - winner].contains("changed_elsewhere")
    saved = welds_work(plant, "Shine")
    expect saved.plan.action == "Plan {winner}" and saved.is_done == (replies[2].status() == 200)
    expect send_done(weld, work) fails e and e.code == "changed_elsewhere"
  })
}

// ## When the owner leaves

test "a fix has no owner once they're moved, even if they're put back" with test_tabs {
  play(() => {
    plant = after_january()
    (aki, aki_id) = invited("aki", team_id: plant.crew("Weld").team_id)
    send_plan(aki, welds_work(plant, "Shine"), new_seal(aki_id))
    _ = plant.open("2027-02")
    tab = aki.open_tab("/fixes")
    plant.move(aki_id, "Paint")
    ownerless: List<Text> = ["No plan yet", "Replace the seal", "No owner · Due Mar 10, 2027"]
    expect becomes_true(5s, () => tab.texts(css(".plan p")) == ownerless)
    expect tab.count(css(".fix button")) == 0
    expect send_done(aki, welds_work(plant, "Shine")) fails e and e.kind is :forbidden
    expect send_plan(plant.member("Weld"), welds_work(plant, "Shine"), new_seal(aki_id)) fails e
      and e.field == "owner_id"

    plant.move(aki_id, "Weld")
    tab.reload()
    expect tab.texts(css(".plan p")) == ownerless
    tab.click("Change the plan: Shine (seiso)")
    tab.click("Save plan")
    expect tab.is_visible("Choose someone who is on your team.")
    tab.type("Owner", "aki")
    tab.click("Save plan")
    expect tab.texts(css(".plan p")).last() == "aki · Due Mar 10, 2027"

    expect joined("stranger")
      .open_tab("/fixes")
      .is_visible("You aren't on a team yet. Ask the coordinator to put you on one.")
  })
}

type Change = stays | moved | dropped | invited_elsewhere | disabled | withdrawn

test "every way off a team takes away just that person's fixes" {
  play(() => {
    plant = after_january()
    (admin, weld, paint) =
      (copy plant.admin, plant.crew("Weld").team_id, plant.crew("Paint").team_id)
    admin.send(Server.people.invite("ben", "ben@example.com", :member, weld))
    ben_id = people.id_of(admin, "ben")
    plan_and_do(plant, "Sort")
    send_plan(plant.member("Weld"), welds_work(plant, "Shine"), new_seal(ben_id))
    if each(false, true) { _ = plant.open("2027-02") }
    change = Change.all[each(0..Change.all.size)]
    match change {
      :stays => plant.move(ben_id, "Weld")
      :moved => plant.move(ben_id, "Paint")
      :dropped => plant.move(ben_id, none)
      :invited_elsewhere =>
        admin.send(Server.people.invite("ben", "ben@example.com", :member, paint))
      :disabled => admin.send(Server.people.set_disabled(ben_id, true))
      :withdrawn => admin.send(Server.people.withdraw(ben_id))
    }

    expect welds_fix(plant, "Sort").plan?.owner == "weld"
    expect welds_fix(plant, "Shine").plan?.owner
      == if change is :stays { some("ben") } else { none }
    send_done(plant.member("Weld"), welds_work(plant, "Shine"))
  })
}

test "a plan that races its owner's move leaves the fix with no owner" {
  play(() => {
    plant = after_january()
    weld = plant.crew("Weld").team_id
    ((_, aki_id), work) = (invited("aki", team_id: weld), welds_work(plant, "Shine"))
    replies = simulate(only: [], () => tasks.map_index(2, i => if i == 0 {
      plant.admin.post_call(Server.people.set_team(aki_id, Edit.of(weld, none)))
    } else {
      plant.member("Weld")
        .post_call(Server.plans.save(work.id, Edit.of(work.plan, new_seal(aki_id))))
    }))

    plan = welds_fix(plant, "Shine").plan
    expect replies[0].status() == 200 and plan?.owner is none
    expect if plan is none {
      replies[1].contains("on your team")
    } else {
      replies[1].status() == 200
    }
  })
}
