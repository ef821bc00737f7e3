import tasks
import test_tabs { BrowserTab, css }
import server/scenarios { TestClient, becomes_true, kill, start, wait }
import ./account { joined }
import ./checklist { Checklist }
import ./factory { after_january, filled_in, with_teams }
import ./fixing { plan_and_do }
import ./main { play }
import ./people

with scenarios

const too_late = "This sheet has already been handed in. To change it, save corrections."

fn mark_everything(tab: BrowserTab) {
  tab.click("Sort (seiri): 4, Good")
  tab.click("Set in order (seiton): 3, Fair")
  tab.click("Shine (seiso): 5, Model")
  tab.click("Standardize (seiketsu): 4, Good")
  tab.click("Sustain (shitsuke): 2, Weak")
  tab.type("Remark on Sustain (shitsuke)", "Untidy")
}

test "a team saves a draft, finishes it, hands it in and corrects it" with test_tabs {
  play(() => {
    plant = with_teams()
    round_id = plant.open()
    (tab, office) = (plant.member("Press").open_tab("/"), plant.admin.open_tab("/"))
    tab.click("Fill in the sheet")
    tab.click("Sort (seiri): 4, Good")
    tab.type("Remark on Sort (seiri)", "Old jigs by the door")
    tab.click("Save draft")
    tab.reload()
    expect tab.texts(css("output")) == ["1 of 5 marked"] and tab.is_checked("Sort (seiri): 4, Good")
    expect office.is_visible("0 of 3 sheets are in")

    mark_everything(tab)
    expect tab.texts(css("output")) == ["Score: 72.0"]
    tab.type("One idea worth borrowing", "Shadow boards")
    tab.click("Hand in")
    expect tab.address() == "/"
      and becomes_true(5s, () => office.is_visible("1 of 3 sheets are in"))
    expect office.texts(css(".visits .badge")) == ["Handed in", "Not yet", "Not yet"]
    expect office.texts(css(".ring .done text")) == ["Press"]
    hosts = plant.member("Weld").open_tab("/")
    expect hosts.texts(css(".our-visitors h2")) == ["Press"]
    expect hosts.has_text(css(".our-visitors"), "They've handed in their sheet.")
    expect tab.has_text(css(".our-visitors"), "They haven't handed in their sheet yet.")

    tab.click("Review the sheet")
    expect tab.has_text(css(".alert"), "Handed in by press.")
    tab.click("Shine (seiso): 1, Poor")
    tab.type("Remark on Shine (seiso)", "Oil on the floor")
    tab.click("Save corrections")
    saved = plant.member("Press").send(Server.sheets.ours(round_id)).sheet
    expect saved.lines.filter_map(line => line.mark) == [4, 3, 1, 4, 2]
    expect saved.lines[0].remark == "Old jigs by the door" and saved.idea == "Shadow boards"
  })
}

test "a sheet isn't handed in without every mark and an idea" with test_tabs {
  play(() => {
    plant = with_teams()
    tab = plant.member("Press").open_tab("/sheet/{plant.open()}")
    tab.click("Hand in")
    expect tab.has_text(css(".line", showing: "Sort (seiri)"), "Give this item a mark.")
    mark_everything(tab)
    tab.type("One idea worth borrowing", " ")
    tab.click("Hand in")
    expect tab.is_visible("Add one idea worth borrowing.")
    expect not plant.open_round().visits[0].is_handed_in
  })
}

test "a 1 or 2 needs a remark to be handed in, but not in a draft" with test_tabs {
  play(() => {
    plant = with_teams()
    tab = plant.member("Press").open_tab("/sheet/{plant.open()}")
    mark_everything(tab)
    tab.type("One idea worth borrowing", "Shadow boards")
    remark = "Remark on Shine (seiso)"
    expect tab.attribute(remark, "placeholder") == "What did you see? (optional)"
    tab.click("Shine (seiso): 1, Poor")
    expect tab.attribute(remark, "placeholder") == "What did you see? (needed for a 1 or 2)"
    tab.click("Save draft")
    expect tab.is_visible("Saved. Your teammates can carry on from here.")

    tab.click("Hand in")
    expect tab.has_text(css(".line", showing: "Shine"), "Say what you saw, since you gave a 1.")
    expect not plant.open_round().visits[0].is_handed_in
    tab.type(remark, "Oil under the robot")
    tab.click("Hand in")
    expect plant.open_round().visits[0].is_handed_in
  })
}

test "a correction can't leave a 1 or 2 with a blank remark" {
  play(() => {
    plant = with_teams()
    (round_id, saved) = (plant.open(), filled_in([3, 2, 3, 3, 3]))
    plant.hand_in(round_id, "Press", [3, 2, 3, 3, 3])
    var corrected = copy saved
    corrected.lines[1].remark = each("", " \u{200b}")
    (intent, refusal) =
      each((Intent.hand_in, "Say what you saw, since you gave a 2."), (Intent.keep_draft, too_late))
    call = Server.sheets.save(round_id, Edit.of(saved, corrected), intent)
    expect plant.member("Press").send(call) fails e and e.message == refusal
  })
}

test "two teammates mark different items on their own phones, and both are kept" with test_tabs {
  play(() => {
    plant = with_teams()
    (mate, _) = people.invited("mate", team_id: plant.crew("Press").team_id)
    round_id = plant.open()
    (one, other) =
      (plant.member("Press").open_tab("/sheet/{round_id}"), mate.open_tab("/sheet/{round_id}"))
    one.click("Sort (seiri): 4, Good")
    other.click("Shine (seiso): 2, Weak")
    one.click("Save draft")
    wait(2s)
    other.click("Save draft")  // This press only points out what has changed.
    other.click("Save draft")
    expect mate.send(Server.sheets.ours(round_id)).sheet.lines.map(line => line.mark else 0)
      == [4, 0, 2, 0, 0]
  })
}

test "of two different sheets handed in at once from the same blank, one is refused" {
  play(() => {
    simulate(only: [], () => {
      plant = with_teams()
      (round_id, press) = (plant.open(), plant.member("Press"))
      blank = press.send(Server.sheets.ours(round_id)).sheet
      edits = [Edit.of(blank, filled_in([2; 5])), Edit.of(blank, filled_in([4; 5]))]
      replies =
        tasks.map_index(2, i => press.post_call(Server.sheets.save(round_id, edits[i], :hand_in)))
      winner = replies.find_where(reply => reply.status() == 200) else panic("neither was saved")
      expect replies[1 - winner].contains("changed_elsewhere")
      expect press.send(Server.sheets.ours(round_id)).sheet.lines[0].mark == 2 + 2 * winner
    })
  })
}

test "a sheet is handed in whatever the network does, and outlasts a restart" with test_tabs {
  play(() => {
    plant = with_teams()
    (round_id, press) = (plant.open(), plant.member("Press"))
    tab = press.open_tab("/sheet/{round_id}")
    mark_everything(tab)
    tab.type("One idea worth borrowing", "Shadow boards")
    tab.set_network(each(:lost_request(1), :lost_reply(1)))
    tab.click("Hand in")
    wait(45s)
    expect tab.address() == "/"
    kill()
    start([])
    expect press.send(Server.sheets.ours(round_id)).sheet == filled_in([4, 3, 5, 4, 2])
  })
}

test "a draft that arrives after the sheet is in is refused, and can still be sent as a correction"
    with test_tabs {
  play(() => {
    plant = with_teams()
    (aki, _) = people.invited("aki", team_id: plant.crew("Press").team_id)
    round_id = plant.open()
    plant.save(round_id, "Press", filled_in([4; 5]), intent: :keep_draft)
    tab = aki.open_tab("/sheet/{round_id}")
    tab.click("Sort (seiri): 3, Fair")
    tab.set_network(each(:offline, :late_request(5s)))
    tab.click("Save draft")
    plant.hand_in(round_id, "Press", [4; 5])
    tab.set_network(:ok)
    wait(20s)

    saved = aki.send(Server.sheets.ours(round_id))
    expect saved.sheet == filled_in([4; 5]) and saved.handed_in_by == "press"
    expect tab.has_text(css("form"), too_late)
    expect tab.has_text(css(".alert"), "Handed in by press.")
    expect tab.is_checked("Sort (seiri): 3, Fair")
    tab.click("Save corrections")
    corrected = aki.send(Server.sheets.ours(round_id))
    expect corrected.sheet == filled_in([3, 4, 4, 4, 4]) and corrected.handed_in_by == "aki"
  })
}

test "a late draft is told the same, and keeps its typing, if the teammate changed the sheet too"
    with test_tabs {
  play(() => {
    plant = with_teams()
    (aki, _) = people.invited("aki", team_id: plant.crew("Press").team_id)
    round_id = plant.open()
    plant.save(round_id, "Press", filled_in([4; 5]), intent: :keep_draft)
    tab = aki.open_tab("/sheet/{round_id}")
    tab.click("Sort (seiri): 3, Fair")
    tab.set_network(:offline)
    tab.click("Save draft")
    plant.hand_in(round_id, "Press", [4, 4, 4, 4, 5])
    tab.set_network(:ok)
    wait(20s)

    expect tab.has_text(css("form"), too_late) and tab.is_checked("Sort (seiri): 3, Fair")
    tab.click("Save corrections")  // This press only points out what has changed.
    tab.click("Save corrections")
    expect aki.send(Server.sheets.ours(round_id)).sheet == filled_in([3, 4, 4, 4, 5])
  })
}

test "a sheet that's in can't be made unfinished, and no sheet has other items than the round's" {
  play(() => {
    plant = with_teams()
    (round_id, press) = (plant.open(), plant.member("Press"))
    plant.hand_in(round_id, "Press", [3; 5])
    saved = filled_in([3; 5])
    without_idea = Edit.of(saved, Sheet { ..saved, idea: "" })
    expect press.send(Server.sheets.save(round_id, without_idea, :keep_draft)) fails e
      and e.message == too_late
    expect press.send(Server.sheets.save(round_id, without_idea, :hand_in)) fails e
      and e.message == "Add one idea worth borrowing."
    expect press.send(
      Server.sheets.save(round_id, Edit.of(saved, filled_in([3; 4])), :hand_in)
    ) fails e and e.message == "That sheet doesn't match this round's checklist."
  })
}

test "a stranger, or a coordinator who is on no team, has no sheet" {
  play(() => {
    plant = with_teams()
    (round_id, sheet) = (plant.open(), filled_in([5; 5]))
    for outsider in [joined("stranger"), copy plant.admin] {
      expect outsider.send(Server.sheets.ours(round_id)) fails e and e.kind is :forbidden
      expect outsider.send(Server.sheets.save(round_id, Edit.of(sheet, sheet), :hand_in)) fails e
        and e.kind is :forbidden
    }
  })
}

test "visitors are shown what was last noted about the area, under the same item" with test_tabs {
  play(() => {
    plant = with_teams()
    (february, press) = (plant.open("2027-02"), plant.member("Press"))
    for crew in plant.crews { plant.hand_in(february, crew.name, [3; 5]) }
    var noted = filled_in([3; 5])
    noted.lines[0].remark = "Old jigs by the door"
    _ = press.send(Server.sheets.save(february, Edit.of(filled_in([3; 5]), noted), :hand_in))
    plant.close(february)
    seen = plant.admin.send(Server.checklist.current())
    _ = plant.admin.send(Server.checklist.update(Edit.of(seen, Checklist {
      items: seen.items.reversed(),
    })))

    march = plant.open()
    tab = plant.member("Paint").open_tab("/sheet/{march}")  // It's now Paint that visits Weld.
    expect tab.texts(css(".follow-up")) == ["Noted last time: “Old jigs by the door”"]
    expect tab.has_text(css(".line", showing: "Sort (seiri)"), "Old jigs")
    expect press.send(Server.sheets.ours(march)).follow_ups.is_empty()

    // March's visitors note nothing, so April's have nothing to follow up.
    for crew in plant.crews {
      sheet = crew.member.send(Server.sheets.ours(march)).sheet
      marked = Sheet { lines: sheet.lines.map(line => Line { ..line, mark: 3 }), idea: "Tape" }
      _ = crew.member.send(Server.sheets.save(march, Edit.of(sheet, marked), :hand_in))
    }

    plant.close(march)
    april = press.send(Server.sheets.ours(plant.open("2027-04")))
    expect april.host.name == "Weld" and april.follow_ups.is_empty()
  })
}

test "zero-width spaces aren't an idea" {
  play(() => {
    plant = with_teams()
    expect plant.hand_in(plant.open(), "Press", [3; 5], "\u{200b} \u{2060}") fails e
      and e.message == "Add one idea worth borrowing."
  })
}

// ## Verdicts

test "visitors see the area's fixes without their marks, and give a verdict on each"
    with test_tabs {
  play(() => {
    plant = after_january()
    (mate, _) = people.invited("mate", team_id: plant.crew("Paint").team_id)
    february = plant.open("2027-02")
    tab = plant.member("Paint").open_tab("/sheet/{february}")
    tab.click("Shine (seiso): Fixed")
    plan_and_do(plant, "Shine")
    expect becomes_true(
      5s,
      () => tab.texts(css(".check .badge")) == ["Not marked done", "Marked done"],
    )
    expect tab.texts(css(".check legend")) == ["Sort (seiri)", "Shine (seiso)"]
    expect tab.texts(css(".check blockquote")) == ["Broken pallets", "Oil under the robot"]
    expect tab.texts(css(".check .finding p")) == ["Noted in January 2027", "Noted in January 2027"]
    expect tab.texts(css(".plan p"))
      == ["No plan yet", "Replace the seal", "weld · Due Mar 10, 2027"]
    expect not mate.post_call(Server.sheets.ours(february)).contains("\"mark\":")
    expect plant.member("Press").open_tab("/sheet/{february}").count(css(".check")) == 0
    tab.click("Save draft")

    other = mate.open_tab("/sheet/{february}")
    expect other.is_checked("Shine (seiso): Fixed")
    mark_everything(other)
    other.type("One idea worth borrowing", "Shadow boards")
    other.click("Hand in")
    expect other.has_text(css(".check", showing: "Sort"), "Say whether this has been fixed.")
    other.click("Sort (seiri): Not fixed")
    other.click("Hand in")
    expect verdicts_of(mate, february) == [some(:not_fixed), some(:fixed)]

    tab.reload()
    tab.click("Sort (seiri): Fixed")
    tab.click("Save corrections")
    expect verdicts_of(mate, february) == [some(:fixed), some(:fixed)]
  })
}

fn verdicts_of(member: TestClient, round_id: Str) -> List<Verdict?> {
  member.send(Server.sheets.ours(round_id)).sheet.verdicts.map(line => line.verdict)
}

test "fixes are on the sheet in its own order and by its own names, with removed items last"
    with test_tabs {
  play(() => {
    plant = after_january()
    plant.edit_checklist(items => {
      items[2].title = "Clean"
      _ = items.remove(0)
    })

    february = plant.open("2027-02")
    plant.edit_checklist(items => { items[1].title = "Scrub" })
    tab = plant.member("Paint").open_tab("/sheet/{february}")
    expect tab.texts(css(".check legend")) == ["Clean", "Sort (seiri)"]
    tab.click("Clean: Fixed")
    tab.click("Save draft")
    expect plant.member("Paint").send(Server.sheets.ours(february)).sheet.verdicts
      == [VerdictLine { item_id: 1, verdict: none }, VerdictLine { item_id: 3, verdict: :fixed }]
  })
}

test "a sheet can't leave out a fix, repeat one or make one up" {
  play(() => {
    plant = after_january()
    february = plant.open("2027-02")
    wrong: List<List<Int>> = [[], [1], [1, 1], [1, 3, 4]]
    for item_ids in wrong {
      verdicts = item_ids.map(item_id => VerdictLine { item_id, verdict: :fixed })
      expect plant.save(february, "Paint", Sheet { ..filled_in([4; 5]), verdicts }) fails e
        and e.message == "That sheet doesn't match the area's fixes."
    }
  })
}
