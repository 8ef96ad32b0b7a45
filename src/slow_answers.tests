// The host names a victor whose own knockout has already counted, though they outlasted the victim.
// Hal, Ann, Bo, Cy and Di took their seats in that order.
import test_tabs { BrowserTab, css }
import server/scenarios { becomes_true, kill, start, wait }
import ./knockouts
import ./league { evening_of_five, offered, planned_evening, race }
import ./main { play }
import ./rulings

with scenarios, test_tabs

// Returns the headline of the entry that had the button.
fn undo_by_button(tab: BrowserTab) -> Text {
  headline = tab.texts(css(".story li:has(button + button) .headline")).join(" and ")
  tab.click("Undo")
  tab.click("Undo it")
  headline
}

test "a knockout that was confirmed slowly is corrected to someone who went out meanwhile" {
  play(() => {
    (evening, di) = evening_of_five()
    anns = evening.report(evening.ann, [evening.bo])
    evening.knock_out(evening.cy, di)
    evening.confirm(evening.bo, anns)
    picking = evening.tab_of(evening.hal)
    picking.click("Correct Ann's knockout")
    expect offered(picking) == ["Hal", "Bo", "Cy", "Di"]
    expect picking.is_visible("As it stands, Bo knocked out Ann.")
    picking.click("Pick Cy")
    kill()
    start([])
    expect evening.purses() == "Hal 100+0, Ann 0+0, Bo 100+0, Cy 0+50, Di 175+75"
    expect evening.places() == "Ann 5, Cy 4"

    tab = evening.tab_of(evening.hal)
    expect tab.texts(css(".story .headline")) == [
      "Hal corrected Ann's knockout",
      "Bo knocked out Ann",
      "Di knocked out Cy",
      "Hal started play",
    ]
    expect undo_by_button(tab) == "Di knocked out Cy"
    expect evening.purses() == "Hal 100+0, Ann 0+0, Bo 100+0, Cy 150+50, Di 100+0"
  })
}

test "a disputed report is settled for someone who went out meanwhile" {
  play(() => {
    (evening, di) = evening_of_five()
    evening.dispute(evening.bo, evening.report(evening.ann, [evening.bo]))
    evening.knock_out(evening.cy, di)
    tab = evening.tab_of(evening.hal)
    tab.click("Reassign Ann's report")
    expect offered(tab) == ["Hal", "Bo", "Cy", "Di"]
    for label in ["Split pot", "Include Cy", "Include Hal", "Hal and Cy split it"] {
      tab.click(label)
    }

    expect evening.purses() == "Hal 125+25, Ann 0+0, Bo 100+0, Cy 0+25, Di 163+62"
    expect evening.places() == "Ann 5, Cy 4" and evening.board().reports.is_empty()
    expect tab.texts(css(".story .topic-knockout p")) == [
      "Hal and Cy knocked out Ann",
      "Hal banked 25 and added 25 to their bounty. Cy banked 25 and added 25 to their bounty. Ruled by Hal. The points were worked out again from there.",
      "Di knocked out Cy",
      "Di banked 50 and added 50 to their bounty.",
    ]

    tab.click("Correct Ann's knockout")
    tab.click("Pick Cy")
    expect evening.purses() == "Hal 100+0, Ann 0+0, Bo 100+0, Cy 0+50, Di 175+75"
    expect [undo_by_button(tab), undo_by_button(tab)]
      == ["Di knocked out Cy", "Hal and Cy knocked out Ann"]
    expect tab.count(css(".story del")) == 2
  })
}

test "a knockout that fed the victim's bounty moves with theirs" {
  play(() => {
    (evening, di) = evening_of_five()
    (hal, ann, bo, cy) = (evening.hal, evening.ann, evening.bo, evening.cy)
    (bos, anns, cys) =
      (evening.report(bo, [ann]), evening.report(ann, [hal]), evening.report(cy, [di]))
    for (victor, report_id) in [(di, cys), (ann, bos), (hal, anns)] {
      evening.confirm(victor, report_id)
    }

    evening.correct(anns, [cy])
    expect evening.purses() == "Hal 100+0, Ann 0+50, Bo 0+0, Cy 0+75, Di 188+87"
    expect evening.places() == "Bo 5, Ann 4, Cy 3"

    tab = evening.tab_of(hal)
    expect [undo_by_button(tab), undo_by_button(tab), undo_by_button(tab)]
      == ["Di knocked out Cy", "Hal knocked out Ann", "Ann knocked out Bo"]
  })
}

test "a knockout that has moved doesn't move back when it's corrected again" {
  play(() => {
    (evening, di) = evening_of_five()
    anns = evening.report(evening.ann, [evening.bo])
    evening.knock_out(evening.cy, di)
    evening.confirm(evening.bo, anns)
    for victor in [evening.cy, evening.bo] { evening.correct(anns, [victor]) }
    expect evening.purses() == "Hal 100+0, Ann 0+0, Bo 150+50, Cy 0+0, Di 150+50"
    expect undo_by_button(evening.tab_of(evening.hal)) == "Di knocked out Cy"
    expect evening.purses() == "Hal 100+0, Ann 0+0, Bo 150+50, Cy 100+0, Di 100+0"
  })
}

test "a knockout that moves also passes those that have nothing to do with it" {
  play(() => {
    evening = planned_evening(stake: 100)
    (di, ed) = (evening.seat_friend("Di"), evening.seat_friend("Ed"))
    evening.start()
    anns = evening.report(evening.ann, [evening.bo])
    evening.knock_out(evening.cy, evening.hal)
    evening.knock_out(di, ed)
    evening.confirm(evening.bo, anns)
    evening.correct(anns, [evening.cy])
    expect evening.purses() == "Hal 175+75, Ann 0+0, Bo 100+0, Cy 0+50, Di 0+0, Ed 150+50"
    expect evening.places() == "Ann 6, Cy 5, Di 4"

    tab = evening.tab_of(evening.hal)
    expect [undo_by_button(tab), undo_by_button(tab), undo_by_button(tab)]
      == ["Ed knocked out Di", "Hal knocked out Cy", "Bo knocked out Ann"]
  })
}

test "a report that waits for another can only be thrown out, and is then settled like any" {
  play(() => {
    (evening, di) = evening_of_five()
    (hal, ann, bo, cy) = (evening.hal, evening.ann, evening.bo, evening.cy)
    bos = evening.report(bo, [hal])
    evening.knock_out(cy, di)
    anns = evening.report(ann, [bo])
    tab = evening.tab_of(hal)
    expect tab.texts(css(".report:first-of-type > .eyebrow")) == ["Next in line"]
    expect tab.texts(css(".report:first-of-type .rulings button")) == ["Throw out"]
    expect evening.settle(bos, [cy]) fails e
      and e.message == "Ann's report has to be settled first."

    evening.confirm(bo, anns)
    expect becomes_true(5s, () => tab.is_visible("Reassign Bo's report"))
    tab.click("Reassign Bo's report")
    expect offered(tab) == ["Hal", "Cy", "Di"]
    tab.click("Pick Cy")
    expect evening.purses() == "Hal 100+0, Ann 0+0, Bo 0+50, Cy 0+75, Di 188+87"
    expect evening.places() == "Ann 5, Bo 4, Cy 3"
  })
}

test "those who are placed below the victim aren't offered, and are refused" {
  play(() => {
    (evening, di) = evening_of_five()
    (hal, ann, bo, cy) = (evening.hal, evening.ann, evening.bo, evening.cy)
    evening.knock_out(cy, di)
    anns = evening.report(ann, [hal])
    evening.knock_out(bo, ann)

    tab = evening.tab_of(hal)
    tab.click("Reassign Ann's report")
    expect offered(tab) == ["Hal", "Di"]
    tab.click("Cancel")
    for (victor, name) in [(cy, "Cy"), (bo, "Bo")] {
      expect evening.settle(anns, [victor]) fails e
        and e.message == "{name} is already out. If that's wrong, the host can undo it."
    }

    tab.click("It was me who knocked out Ann")
    tab.click("Correct Ann's knockout")
    expect offered(tab) == ["Hal", "Di"]
    for (victor, name) in [(cy, "Cy"), (bo, "Bo")] {
      expect evening.correct(anns, [di, victor]) fails e
        and e.message == "{name} was already out before that knockout."
    }

    expect evening.purses() == "Hal 175+75, Ann 0+50, Bo 0+0, Cy 0+0, Di 150+50"
  })
}

test "an open question follows the table, and keeps someone who goes out above the victim" {
  play(() => {
    (evening, di) = evening_of_five()
    bos = evening.report(evening.bo, [di])
    _ = evening.report(evening.ann, [evening.hal])
    tab = evening.tab_of(evening.hal)
    for label in ["Reassign Ann's report", "Split pot", "Include Bo", "Include Cy", "Include Di"] {
      tab.click(label)
    }

    evening.knock_out(evening.cy, di)
    evening.confirm(di, bos)
    expect becomes_true(5s, () => tab.is_visible("Cy and Di split it"))
    tab.click("Cy and Di split it")
    expect evening.purses() == "Hal 100+0, Ann 0+0, Bo 0+0, Cy 0+25, Di 238+137"
  })
}

test "a player's own report, and a knockout that the host enters, only name those who are in" {
  play(() => {
    (evening, di) = evening_of_five()
    anns = evening.report(evening.ann, [evening.bo])
    evening.knock_out(evening.cy, di)
    expect evening.report(evening.bo, [evening.cy]) fails e
      and e.message.starts_with("Cy is already")
    expect evening.record(di, [evening.cy]) fails e and e.message.starts_with("Cy is already")
    expect di.client.send(Server.rulings.possible_victors(evening.id, anns)) fails e
      and e.kind is :forbidden
  })
}

test "whether the host's ruling comes before or after the victor's own knockout, it ends the same" {
  play(() => {
    (evening, di) = evening_of_five()
    (anns, cys) = (evening.report(evening.ann, [evening.bo]), evening.report(evening.cy, [di]))
    statuses = race(
      (evening.hal.client, Server.rulings.settle(evening.id, anns, [evening.cy.id])),
      (di.client, Server.knockouts.confirm(evening.id, cys)),
    )
    expect statuses == [200, 200]
    expect evening.purses() == "Hal 100+0, Ann 0+0, Bo 100+0, Cy 0+50, Di 175+75"
    expect evening.places() == "Ann 5, Cy 4"
  })
}

test "a question that's opened with no connection says so, and fills in once there is one" {
  play(() => {
    (evening, _) = evening_of_five()
    _ = evening.record(evening.ann, [evening.bo])
    tab = evening.tab_of(evening.hal)
    tab.set_network(:offline)
    tab.click("Correct Ann's knockout")
    wait(1m)
    expect offered(tab).is_empty()
    expect tab.texts(css("dialog .hint"))[0].contains("The server can't be reached.")
    tab.set_network(:ok)
    expect becomes_true(1m, () => offered(tab) == ["Hal", "Bo", "Cy", "Di"])
  })
}
