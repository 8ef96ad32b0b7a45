import test_tabs { css }
import server/scenarios
import ./league { planned_evening, table_rows, two_evenings }
import ./main { play }
import ./people

test "a player's page has their totals, their nights and their rivals" with scenarios, test_tabs {
  play(() => {
    tab = two_evenings().ann.client.open_tab("/standings")
    tab.click("Bo")
    expect tab.texts(css(".stats dd")) == ["62", "2", "0", "50"]
    expect table_rows(tab, within: ".outings") == [
      "Mar 12, 2027 Hal's kitchen | Still in | 1 | 50",
      "Mar 5, 2027 Hal's kitchen | 3rd of 4 | 1 | 12",
    ]
    expect table_rows(tab, within: ".rivals") == ["Ann | 2 | 0", "Cy | 0 | 1"]

    tab.click("Cy")
    expect tab.texts(css(".stats dd")) == ["88", "2", "1", "88"]
  })
}

test "a player has no page until they play, which they can do while they're disabled"
    with scenarios, test_tabs {
  play(() => {
    evening = planned_evening(stake: 100)
    di = evening.seat_friend("Di")
    tab = evening.hal.client.open_tab("/players/{di.id}")
    expect tab.is_visible("That player hasn't played a night yet.")

    evening.hal.client.send(Server.people.set_disabled(di.id, true))
    evening.start()
    _ = evening.record(evening.ann, [di])
    expect evening.purses() == "Hal 100+0, Ann 0+0, Bo 100+0, Cy 100+0, Di 150+50"
    tab.visit("/standings")
    expect table_rows(tab)[0] == "1 | Di | 50 | 1 | 0 | 1"
  })
}
