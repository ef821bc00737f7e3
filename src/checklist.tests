import test_tabs { css }
import server/scenarios
import ./account { signed_in }
import ./main { play }
import ./people { invited }
import ./teams { TeamDetails }

with scenarios

test "a coordinator removes, moves and adds items, and members read the result" with test_tabs {
  play(() => {
    admin = signed_in("admin")
    tab = admin.open_tab("/checklist")
    tab.click("Remove item 2")
    tab.click("Add an item")
    tab.type("Item 5", "Safety")
    tab.type("What to look for in item 5", "Guards are on.")
    tab.click("Move item 5")
    for key in ["up", "enter"] { tab.press(key) }
    tab.click("Save checklist")
    expect admin.send(Server.checklist.current()).items.map(item => item.title)
      == ["Sort (seiri)", "Shine (seiso)", "Standardize (seiketsu)", "Safety", "Sustain (shitsuke)"]

    press = admin.send(Server.teams.add(TeamDetails { name: "Press", area: "Hall 1" }))
    (aki, _) = invited("aki", team_id: press)
    reader = aki.open_tab("/checklist")
    expect reader.texts(css("li small"))[3] == "Guards are on."
    expect not reader.is_visible("Save checklist")
    seen = aki.send(Server.checklist.current())
    expect aki.send(Server.checklist.update(Edit.of(seen, seen))) fails e and e.kind is :forbidden
  })
}

test "the checklist can't be emptied" with test_tabs {
  play(() => {
    tab = signed_in("admin").open_tab("/checklist")
    for number in reverse 1..=5 { tab.click("Remove item {number}") }
    tab.click("Save checklist")
    expect tab.has_text(css("form"), "Keep the checklist short, with 1 to 10 items.")
  })
}

test "unsaved changes to the checklist outlast a reload" with test_tabs {
  play(() => {
    admin = signed_in("admin")
    tab = admin.open_tab("/checklist")
    tab.click("Add an item")
    tab.type("Item 6", "Safety")
    tab.click("Remove item 1")
    tab.reload()
    tab.click("Save checklist")
    titles = admin.send(Server.checklist.current()).items.map(item => item.title)
    expect titles.first() == "Set in order (seiton)" and titles.last() == "Safety"
  })
}

test "a zero-width space is no title for an item" {
  play(() => {
    admin = signed_in("admin")
    seen = admin.send(Server.checklist.current())
    untitled = Checklist { items: [Item { id: 1, title: "\u{200b}", hint: "" }] }
    expect admin.send(Server.checklist.update(Edit.of(seen, untitled))) fails e
      and e.message == "Enter a title."
  })
}
