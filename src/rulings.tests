import test_tabs { css }
import server/scenarios
import ./knockouts
import ./league { evening_in_play, evening_of_five, friend, race, table_rows }
import ./main { play }

with scenarios

test "the host gives a disputed knockout to someone else, or throws it out" {
  play(() => {
    evening = evening_in_play()
    disputed = evening.report(evening.ann, [evening.bo])
    evening.dispute(evening.bo, disputed)
    evening.settle(disputed, [evening.cy])
    evening.dismiss(evening.report(evening.bo, [evening.cy]))
    expect evening.purses() == "Hal 25+0, Ann 0+0, Bo 25+0, Cy 38+12"
    expect evening.board().reports.is_empty()
  })
}

test "the host settles a report as a split pot, and enters another" with test_tabs {
  play(() => {
    (evening, di) = evening_of_five()
    (hal, bo) = (evening.hal, evening.bo)
    disputed = evening.report(evening.ann, [bo])
    evening.dispute(bo, disputed)
    evening.settle(disputed, [evening.cy, bo])
    _ = evening.record(bo, [di, hal])
    expect evening.purses() == "Hal 132+31, Ann 0+0, Bo 0+25, Cy 125+25, Di 131+31"

    evening.close()
    tab = evening.tab_of(bo)
    expect table_rows(tab) == [
      "1 | Hal | 1 | 163",
      "1 | Di | 1 | 162",
      "1 | Cy | 1 | 150",
      "4 | Bo out to Hal and Di | 1 | 25",
      "5 | Ann out to Bo and Cy | 0 | 0",
    ]
    expect tab.texts(css(".story .topic-knockout p")) == [
      "Hal and Di knocked out Bo",
      "Hal banked 31 and added 32 to their bounty. Di banked 31 and added 31 to their bounty. Ruled by Hal.",
      "Bo and Cy knocked out Ann",
      "Bo banked 25 and added 25 to their bounty. Cy banked 25 and added 25 to their bounty. Ruled by Hal.",
    ]

    tab.visit("/players/{bo.id}")
    expect table_rows(tab, within: ".rivals") == ["Ann | 1 | 0", "Hal | 0 | 1", "Di | 0 | 1"]
  })
}

test "only the night's own host rules" {
  play(() => {
    evening = evening_in_play()
    (id, report_id) = (evening.id, evening.report(evening.ann, [evening.bo]))
    rulings = [
      Server.rulings.settle(id, report_id, [evening.cy.id]),
      Server.rulings.dismiss(id, report_id),
      Server.rulings.record(id, evening.hal.id, [evening.cy.id]),
      Server.rulings.undo(id, report_id),
      Server.rulings.correct(id, report_id, [evening.cy.id]),
    ]

    for other in [evening.cy, friend("Di", :host)] {
      for ruling in rulings {
        expect other.client.send(ruling) fails e and e.kind is :forbidden
      }
    }
  })
}

test "the host can't skip over an open report" {
  play(() => {
    evening = evening_in_play()
    _ = evening.report(evening.ann, [evening.bo])
    expect evening.record(evening.ann, [evening.cy]) fails e
      and e.message == "Ann already has a report open."
    expect evening.record(evening.bo, [evening.cy]) fails e
      and e.message == "Ann's report has to be settled first."
    expect evening.close() fails e and e.message == "Ann's report has to be settled first."
  })
}

test "if the victor confirms just as the host rules otherwise, the bounty is paid once" {
  play(() => {
    evening = evening_in_play()
    report_id = evening.report(evening.ann, [evening.bo])
    statuses = race(
      (evening.bo.client, Server.knockouts.confirm(evening.id, report_id)),
      (evening.hal.client, Server.rulings.settle(evening.id, report_id, [evening.cy.id])),
    )
    expect statuses.count(status => status == 200) == 1
    winnings = if statuses[0] == 200 { "Bo 38+12, Cy 25+0" } else { "Bo 25+0, Cy 38+12" }
    expect evening.purses() == "Hal 25+0, Ann 0+0, {winnings}"
  })
}

test "an undo that's sent twice undoes one knockout, and none once the night is closed" {
  play(() => {
    evening = evening_in_play()
    (first, second) =
      (evening.report(evening.ann, [evening.bo]), evening.report(evening.cy, [evening.bo]))
    for report_id in [first, second] { evening.settle(report_id, [evening.bo]) }

    evening.undo(second)
    expect evening.undo(second) fails e and e.message.contains("no longer the latest")
    expect evening.purses() == "Hal 25+0, Ann 0+0, Bo 38+12, Cy 25+0"

    evening.close()
    expect evening.undo(first) fails e and e.message.contains("is closed")
  })
}

test "the host counts, reassigns, throws out and records knockouts on the page" with test_tabs {
  play(() => {
    evening = evening_in_play()
    for victim in [evening.ann, evening.cy, evening.hal] {
      _ = evening.report(victim, [evening.bo])
    }

    bo = evening.tab_of(evening.bo)
    expect not bo.is_visible("Count Ann's report") and not bo.is_visible("Record a knockout")

    tab = evening.tab_of(evening.hal)
    tab.click("Count Ann's report")
    tab.click("Throw out Hal's report")
    tab.click("Reassign Cy's report")
    tab.click("Pick Hal")
    expect evening.purses() == "Hal 38+12, Ann 0+0, Bo 38+12, Cy 0+0"

    tab.click("Record a knockout")
    tab.click("Pick Bo")
    tab.click("Pick Hal")
    expect evening.purses() == "Hal 57+31, Ann 0+0, Bo 0+12, Cy 0+0"
  })
}
