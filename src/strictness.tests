import test_tabs { css }
import server/scenarios
import ./factory { after_two_rounds, month, with_teams }
import ./main { play }

with scenarios

test "each team's strictness is drawn, with working that adds up" with test_tabs {
  play(() => {
    tab = after_two_rounds().member("Paint").open_tab("/strictness")
    expect tab.texts(css(".leaning .name b")) == ["Press", "Weld", "Paint"]
    expect tab.texts(css(".leaning .number")) == ["+7.2", "0.0", "−7.2"]
    expect tab.attribute(css(".balance .generous"), "style") == "left: 14%; width: 36%;"
    expect tab.is_visible("The working for Paint")

    tab.click(css("button.leaning", showing: "Press"))
    expect tab.texts(css(".working tbody td")) == [
      "March 2027", "Paint", "77.6", "68.0", "+9.6",
      "February 2027", "Weld", "76.0", "64.0", "+12.0",
    ]
    expect tab.texts(css(".sum"))
      == ["The gaps add up to +21.6. Shared over 2 visits plus one, that's +7.2."]
  })
}

test "a sheet in the open round doesn't count yet" with test_tabs {
  play(() => {
    plant = with_teams()
    february = plant.open("2027-02")
    for crew in plant.crews { plant.hand_in(february, crew.name, [3; 5]) }
    plant.close(february)
    plant.hand_in(plant.open(), "Press", [1; 5])
    expect plant.member("Press")
      .open_tab("/strictness")
      .has_text(css(".empty"), "nothing to compare yet")
  })
}

test "a harsh month is forgotten after twelve more rounds" {
  play(() => {
    plant = with_teams()
    for i, each_month in month("2026-03").through(month("2027-03")) {
      if i == 12 {
        expect plant.admin.send(Server.strictness.of_teams())[0].strictness > 0
      }

      round_id = plant.open("{each_month}")
      for crew in plant.crews {
        plant.hand_in(
          round_id,
          crew.name,
          if i == 0 and crew.name == "Press" { [1; 5] } else { [4; 5] },
        )
      }

      plant.close(round_id)
    }

    expect plant.admin.send(Server.strictness.of_teams())
        .map(it => (it.strictness, it.evidence.size))
      == [(0, 12), (0, 12), (0, 12)]
  })
}
