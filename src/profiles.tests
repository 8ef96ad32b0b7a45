import test_tabs { css }
import server/scenarios
import ./league { table_rows, two_evenings }
import ./main { play }

test "a player's page has their totals, their nights and their rivals" with scenarios, test_tabs {
  play(() => {
    tab = two_evenings().ann.client.open_tab("/standings")
    tab.click("Bo")
    expect tab.texts(css(".stats dd")) == ["62", "2", "0", "50"]
    expect table_rows(tab, within: ".outings") == [
      "Mar 12, 2027 Hal's kitchen | Still in | 1 | 50",
      "Mar 5, 2027 Hal's kitchen | 3rd of 4 | 1 | 12",
    ]
    expect table_rows(tab, within: ".rivals") == ["Ann | 2 | 0", "Cy | 0 | 1"]

    tab.click("Cy")
    expect tab.texts(css(".stats dd")) == ["88", "2", "1", "88"]
  })
}
