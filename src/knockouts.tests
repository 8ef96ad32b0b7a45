import test_tabs { css }
import server/scenarios { anonymous, becomes_true, kill, start, wait }
import ./account { joined }
import ./league { evening_in_play, friend, planned_evening, race }
import ./main { play }

with scenarios

test "a knockout moves no points until it's confirmed, and only its victor can answer it" {
  play(() => {
    evening = evening_in_play()
    report_id = evening.report(evening.ann, [evening.bo])
    confirming = Server.knockouts.confirm(evening.id, report_id)
    for other in [evening.ann.client, evening.cy.client, evening.hal.client, joined("mal")] {
      expect other.send(confirming) fails e and e.kind is :forbidden
      expect other.send(Server.knockouts.dispute(evening.id, report_id)) fails e
        and e.kind is :forbidden
    }

    expect anonymous().send(confirming) fails e and e.kind is :signed_out
    expect evening.purses() == "Hal 25+0, Ann 25+0, Bo 25+0, Cy 25+0"
    evening.bo.client.send(confirming)
    expect evening.purses() == "Hal 25+0, Ann 0+0, Bo 38+12, Cy 25+0"
  })
}

test "a report that can't be true is refused in plain words" {
  play(() => {
    evening = planned_evening()
    (ann, bo, cy, di) = (evening.ann, evening.bo, evening.cy, friend("Di"))
    expect evening.report(ann, [bo]) fails e and e.message == "Play hasn't started yet."
    evening.start()
    evening.knock_out(ann, bo)
    expect evening.report(ann, [cy]) fails e and e.message.starts_with("Ann is already out.")
    expect evening.report(cy, [ann]) fails e and e.message.starts_with("Ann is already out.")
    expect evening.report(cy, [cy]) fails e and e.message == "Nobody can knock themselves out."
    expect evening.report(cy, [di]) fails e and e.message == "Di has no seat at this table."
    expect evening.report(di, [cy]) fails e and e.message == "Di has no seat at this table."
    evening.close()
    expect evening.report(cy, [bo]) fails e and e.message.starts_with("This night is closed")
  })
}

test "only its victim takes a report back, and an answer to it doesn't count for their next" {
  play(() => {
    evening = evening_in_play()
    first = evening.report(evening.ann, [evening.bo])
    expect evening.take_back(evening.bo, first) fails e and e.kind is :forbidden
    evening.take_back(evening.ann, first)

    _ = evening.report(evening.ann, [evening.bo])
    expect evening.confirm(evening.bo, first) fails e
      and e.message == "That report has already been settled or taken back."
  })
}

test "of two players who name each other at once, only one is believed" {
  play(() => {
    evening = evening_in_play()
    statuses = race(
      (evening.ann.client, Server.knockouts.report(evening.id, [evening.bo.id])),
      (evening.bo.client, Server.knockouts.report(evening.id, [evening.ann.id])),
    )
    expect statuses.count(status => status == 200) == 1
  })
}

test "a confirmation counts once, through crashes, lost replies and a restart" {
  play(() => {
    evening = evening_in_play()
    confirming = Server.knockouts.confirm(evening.id, evening.report(evening.ann, [evening.bo]))
    same_call = evening.bo.client.with_header("idempotency-key", "first")
    _ = simulate(() => same_call.post_call(confirming))
    same_call.send(confirming)
    kill()
    start([])
    expect evening.purses() == "Hal 25+0, Ann 0+0, Bo 38+12, Cy 25+0"
  })
}

// ## Through the page

test "one player reports a knockout, and the other confirms it" with test_tabs {
  play(() => {
    evening = evening_in_play()
    (ann, bo, cy) =
      (evening.tab_of(evening.ann), evening.bo.client.open_tab("/"), evening.tab_of(evening.cy))
    ann.click("I've been knocked out")
    expect not ann.is_visible("Pick Ann")
    ann.click("Pick Bo")
    expect ann.is_visible("You say Bo knocked you out")
      and not ann.is_visible("I've been knocked out")

    wait(2s)
    expect cy.is_visible("Ann says Bo knocked them out") and cy.count(css(".report button")) == 0
    expect bo.is_visible("A knockout needs your answer")
    bo.click("Go to the table at Hal's kitchen")
    expect bo.is_visible("You'd bank 12 points, and add 13 to your bounty.")
    bo.click("It was me who knocked out Ann")
    expect bo.texts(css(".purse dd")) == ["38", "12"]
    expect becomes_true(5s, () => ann.is_visible("Bo knocked you out. You came 4th of 4."))

    wait(2s)
    cy.click("I've been knocked out")
    expect cy.is_visible("Pick Bo") and not cy.is_visible("Pick Ann")
  })
}

test "a player disputes a report, and its victim takes it back" with test_tabs {
  play(() => {
    evening = evening_in_play()
    _ = evening.report(evening.ann, [evening.bo])
    evening.tab_of(evening.bo).click("It wasn't me who knocked out Ann")
    expect evening.bo.client.open_tab("/").is_visible("Playing now")
    ann = evening.tab_of(evening.ann)
    expect ann.is_visible("Disputed · the host decides")
    ann.click("Take it back")
    expect ann.is_visible("I've been knocked out") and evening.board().reports.is_empty()
  })
}

test "a knockout can't be confirmed while the victim's own is open" with test_tabs {
  play(() => {
    evening = evening_in_play()
    (_, later) =
      (evening.report(evening.ann, [evening.bo]), evening.report(evening.bo, [evening.cy]))
    tab = evening.tab_of(evening.cy)
    expect tab.is_visible("Ann's report comes first, since it would add to this bounty.")
    expect tab.is_disabled("It was me who knocked out Bo")
    expect evening.confirm(evening.cy, later) fails e
      and e.message == "Ann's report has to be settled first."
  })
}

test "a slow confirmation of a report that was taken back is explained" with test_tabs {
  play(() => {
    evening = evening_in_play()
    report_id = evening.report(evening.ann, [evening.bo])
    tab = evening.tab_of(evening.bo)
    tab.set_network(:late_request(2s))
    tab.click("It was me who knocked out Ann")
    evening.take_back(evening.ann, report_id)
    expect becomes_true(10s, () => tab.has_text(css("body"), "already been settled or taken back"))
    expect evening.purses() == "Hal 25+0, Ann 25+0, Bo 25+0, Cy 25+0"
  })
}

test "a confirmation counts once, whatever the network does" with test_tabs {
  play(() => {
    evening = evening_in_play()
    _ = evening.report(evening.ann, [evening.bo])
    tab = evening.tab_of(evening.bo)
    tab.set_network(each(:lost_request(1), :lost_reply(1), :repeat(5s)))
    tab.click("It was me who knocked out Ann")
    wait(45s)
    expect tab.texts(css(".purse dd")) == ["38", "12"]
    expect not tab.has_text(css("body"), "already been settled")
  })
}

test "a player can report until they're the last one in" with test_tabs {
  play(() => {
    evening = evening_in_play()
    for victim in [evening.ann, evening.cy] { evening.knock_out(victim, evening.bo) }
    tab = evening.tab_of(evening.bo)
    expect tab.is_visible("I've been knocked out")
    evening.knock_out(evening.hal, evening.bo)
    expect becomes_true(5s, () => tab.has_text(css("main"), "You're the last one standing!"))
    expect not tab.is_visible("I've been knocked out")
  })
}
