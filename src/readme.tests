// Follows the example in README.md, on the page.
import test_tabs { BrowserTab, open_tab, css }
import server/scenarios { checkpoint }
import ./account { mailed_code, sign_in_by_form }
import ./criteria
import ./factory { result_rows }
import ./main { play }

data Visitor { name: Text, team: Text, mark: Text }

const visitors = [
  Visitor { name: "aki", team: "Press", mark: "3, Fair" },
  Visitor { name: "ben", team: "Weld", mark: "4, Good" },
  Visitor { name: "chie", team: "Paint", mark: "4, Good" },
]

test "two rounds go as README.md says" with scenarios, test_tabs {
  set_time_limit(2m)
  play(() => {
    (tab, since) = (open_tab("/"), checkpoint())
    sign_in_by_form(tab, "admin", "a-password")
    for visitor in visitors { add_and_invite(tab, visitor) }
    tab.click("This month")
    tab.type("Month", "February 2027")
    tab.click("Open the round")
    for visitor in visitors {
      tab.visit("/reset#{mailed_code(visitor.name, since)}")
      tab.type("Password", "a-password")
      tab.click("Set password")
      tab.click("Sign in with it")
      hand_in_as(tab, visitor)
    }

    expect closed_by_admin(tab) == [
      "Paint Visited by Weld 1 80.0 0.0 80.0",
      "Press Visited by Paint 1 80.0 0.0 80.0",
      "Weld Visited by Press 3 60.0 0.0 60.0",
    ]

    tab.click("This month")
    tab.click("Open the round")
    for visitor in visitors {
      tab.click("Sign out")
      hand_in_as(tab, visitor)
    }

    expect closed_by_admin(tab) == [
      "Press Visited by Weld 1 80.0 −4.0 76.0",
      "Weld Visited by Paint 1 80.0 −4.0 76.0",
      "Paint Visited by Press 3 60.0 +8.0 68.0",
    ]
  })
}

fn add_and_invite(tab: BrowserTab, visitor: Visitor) {
  tab.click("Teams")
  tab.type("New team", visitor.team)
  tab.type("Its area", "Hall 1")
  tab.click("Add team")
  tab.click(css("nav a", text: "People"))
  tab.click("Invite someone")
  tab.type("Their name", visitor.name)
  tab.type("Their email", "{visitor.name}@example.com")
  tab.type("Their team", visitor.team)
  tab.click("Invite")
}

fn hand_in_as(tab: BrowserTab, visitor: Visitor) {
  sign_in_by_form(tab, visitor.name, "a-password")
  tab.click("Fill in the sheet")
  for item in criteria.five_s { tab.click("{item.title}: {visitor.mark}") }
  tab.type("One idea worth borrowing", "Shadow boards")
  tab.click("Hand in")
}

// Returns the rows of the results.
fn closed_by_admin(tab: BrowserTab) -> List<Text> {
  tab.click("Sign out")
  sign_in_by_form(tab, "admin", "a-password")
  tab.click("Close the round")
  tab.click("Close and publish")
  result_rows(tab)
}
