import calls { Edit }
import tasks
import test_tabs { css }
import server/scenarios { becomes_true, wait }
import ./factory { day, filled_in, with_teams }
import ./main { play }
import ./reports
import ./results
import ./sheets

with scenarios

test "a round closes once every sheet is in, and then nothing in it can change" with test_tabs {
  play(() => {
    plant = with_teams()
    round_id = plant.open()
    for name in ["Press", "Weld"] { plant.hand_in(round_id, name, [3; 5]) }
    office = plant.admin.open_tab("/")
    expect office.is_disabled("Close the round")
    expect plant.close(round_id) fails e and e.message.contains("Some sheets aren't in")

    plant.hand_in(round_id, "Paint", [3; 5])
    expect becomes_true(5s, () => office.is_enabled("Close the round"))
    office.click("Close the round")
    office.click("Close and publish")
    expect plant.admin.send(Server.rounds.this_month()).round is none

    ended = "That round is no longer open."
    expect plant.close(round_id) fails e and e.message == ended
    expect plant.cancel(round_id, sheets_in: 3) fails e and e.message == ended

    later = Edit.of(day("2027-03-05"), day("2027-03-09"))
    expect plant.admin.send(Server.rounds.set_due(round_id, later)) fails e and e.message == ended
    correction =
      Server.sheets.save(round_id, Edit.of(filled_in([3; 5]), filled_in([5; 5])), :hand_in)
    expect plant.member("Press").send(correction) fails e and e.message.contains("has closed")
    expect plant.open(each("2027-02", "2027-03")) fails e
      and e.message.contains("already been a round")
  })
}

test "a visit can be missed only once the due date has ended in Japan" with test_tabs {
  play(() => {
    plant = with_teams()
    round_id = plant.open()
    plant.hand_in(round_id, "Press", [3; 5])
    office = plant.admin.open_tab("/")
    office.click("Change the due date")
    office.type("Sheets due", "2027-02-28")
    office.click("Save")
    expect office.is_visible("That date has already passed.")
    office.type("Sheets due", "2027-03-01")
    office.click("Save")
    expect office.is_visible("Due today")

    wait(5h + 50m)
    expect plant.close(round_id) fails _
    wait(20m)
    plant.hand_in(round_id, "Weld", [3; 5])  // A late sheet still counts while the round is open.
    office.reload()
    expect office.is_visible("Overdue since Mar 1")
    office.click("Close the round")
    expect office.has_text(css("dialog"), "There's no sheet from Paint")
    office.click("Close and publish")
    expect plant.admin.send(Server.rounds.this_month()).round is none
  })
}

test "canceling throws the sheets away and frees the month, but not from a screen that's behind"
    with test_tabs {
  play(() => {
    plant = with_teams()
    round_id = plant.open()
    plant.hand_in(round_id, "Press", [3; 5])
    expect plant.cancel(round_id, sheets_in: 0) fails e
      and e.message.contains("Another sheet has come in")

    office = plant.admin.open_tab("/")
    office.click("Cancel the round")
    expect office.has_text(css("dialog"), "1 sheet handed in")
    office.click("Throw it away")
    expect plant.member("Press").send(Server.sheets.ours(round_id)) fails e and e.kind is :not_found
    expect plant.member("Press").send(Server.sheets.ours(plant.open())).handed_in_by is none
  })
}

test "a correction that races the close is either in the results or refused" {
  play(() => {
    simulate(only: [], () => {
      plant = with_teams()
      round_id = plant.open()
      for name in ["Press", "Weld", "Paint"] { plant.hand_in(round_id, name, [3; 5]) }
      change = Edit.of(filled_in([3; 5]), filled_in([5; 5]))
      replies = tasks.map_index(2, i => if i == 0 {
        plant.admin.post_call(Server.closing.close(round_id))
      } else {
        plant.member("Press").post_call(Server.sheets.save(round_id, change, :hand_in))
      })

      is_saved = replies[1].status() == 200
      expect replies[0].status() == 200
      expect is_saved or replies[1].contains("That round has closed")
      report = plant.admin.send(Server.reports.about(round_id, plant.crew("Weld").team_id))
      expect report.scores.original == if is_saved { 1000 } else { 600 }
    })
  })
}

test "a round closes with all of its results, even if the server crashes or its disk fails" {
  set_time_limit(120s)
  play(() => {
    plant = with_teams()
    round_id = plant.open()
    for crew in plant.crews { plant.hand_in(round_id, crew.name, [4; 5]) }
    same_call = plant.admin.with_header("idempotency-key", "closing")
    _ = simulate(() => same_call.post_call(Server.closing.close(round_id)))
    same_call.send(Server.closing.close(round_id))
    published = plant.admin.send(Server.results.of_round(round_id)) else panic("it has closed")
    expect published.standings.filter_map(it => it.scores?.adjusted) == [800, 800, 800]
  })
}

test "someone who is correcting their sheet when the round closes is told so" with test_tabs {
  play(() => {
    plant = with_teams()
    round_id = plant.open()
    for crew in plant.crews { plant.hand_in(round_id, crew.name, [4; 5]) }
    tab = plant.member("Press").open_tab("/sheet/{round_id}")
    tab.type("Remark on Sort (seiri)", "One more thing")
    plant.close(round_id)
    expect becomes_true(
      5s,
      () => tab.is_visible("That round has closed, so its sheets can't be changed."),
    )
  })
}
