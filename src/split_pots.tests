// Knockouts that several victors share. Hal, Ann, Bo, Cy and Di took their seats in that order.
import test_tabs { css }
import server/scenarios { becomes_true, kill, start }
import ./knockouts
import ./league { evening_of_five, race, table_rows, untouched }
import ./main { play }
import ./schedule
import ./seasons
import ./story

with scenarios, test_tabs

const split_by_bo_and_cy = "Hal 100+0, Ann 0+0, Bo 125+25, Cy 125+25, Di 100+0"

test "a split pot counts once both victors have confirmed it, and credits each of them" {
  play(() => {
    (evening, di) = evening_of_five()
    (ann, bo, cy) = (evening.ann, evening.bo, evening.cy)
    report_id = evening.report(ann, [bo, cy])
    for _ in 0..2 { evening.confirm(bo, report_id) }
    expect evening.confirm(di, report_id) fails e and e.kind is :forbidden
    expect evening.purses() == untouched and evening.places() == ""
    expect [ann, bo, cy].map(
      it => it.client.send(Server.schedule.calendar()).in_play[0].awaits_my_answer
    ) == [false, false, true]
    expect evening.tab_of(di).texts(css(".report :is(p, h3, li)")) == [
      "Waiting for Cy",
      "Ann says Bo and Cy knocked them out",
      "Bo has confirmed",
      "Cy hasn't answered",
    ]

    kill()
    start([])
    tab = evening.tab_of(cy)
    expect tab.is_visible("Your call") and tab.is_visible("Ann says Bo and you knocked them out")
    expect tab.is_visible("You'd bank 25 points, and add 25 to your bounty.")
    tab.click("It was us who knocked out Ann")
    expect evening.purses() == split_by_bo_and_cy
    expect tab.texts(css(".starred .name")) == ["Bo", "Cy"]

    anns = evening.tab_of(ann)
    expect anns.is_visible("Bo and Cy knocked you out. You came 5th of 5.")
    standings = ann.client.send(Server.seasons.show(none)).standings
    expect standings.map(it => "{it.name} {it.knockouts}").join(", ")
      == "Bo 1, Cy 1, Hal 0, Ann 0, Di 0"
    anns.visit("/players/{ann.id}")
    expect table_rows(anns, within: ".rivals") == ["Bo | 0 | 1", "Cy | 0 | 1"]
    anns.click("Cy")
    expect anns.texts(css(".stats dd")) == ["25", "1", "0", "25"]
    expect table_rows(anns, within: ".rivals") == ["Ann | 1 | 0"]
  })
}

test "points that are left over go by seat, and an undo takes every share back" {
  play(() => {
    (evening, di) = evening_of_five(stake: 101)
    victors = [di, evening.cy, evening.bo]
    report_id = evening.report(evening.ann, victors)
    expect evening.tab_of(di).is_visible("You'd bank 16 points, and add 17 to your bounty.")
    expect evening.tab_of(evening.cy).is_visible("You'd bank 16 points, and add 18 to your bounty.")
    expect evening.tab_of(evening.ann).is_visible("You say Bo, Cy and Di knocked you out")
    for victor in victors { evening.confirm(victor, report_id) }
    expect evening.purses() == "Hal 101+0, Ann 0+0, Bo 119+16, Cy 119+16, Di 118+16"

    evening.undo(report_id)
    expect evening.purses() == "Hal 101+0, Ann 101+0, Bo 101+0, Cy 101+0, Di 101+0"
    expect evening.board().reports.is_empty() and evening.places() == ""
    expect evening.tab_of(di).texts(css(".story del")) == ["Bo, Cy and Di knocked out Ann"]
  })
}

test "a single point goes to the victor who sat down first" {
  play(() => {
    (evening, _) = evening_of_five(stake: 1)
    report_id = evening.report(evening.ann, [evening.cy, evening.bo])
    for victor in [evening.cy, evening.bo] { evening.confirm(victor, report_id) }
    expect evening.purses() == "Hal 1+0, Ann 0+0, Bo 2+0, Cy 1+0, Di 1+0"
  })
}

test "a victor can change their answer either way, and the latest stands" {
  play(() => {
    (evening, _) = evening_of_five()
    report_id = evening.report(evening.ann, [evening.bo, evening.cy])
    bo = evening.tab_of(evening.bo)
    bo.click("It was us who knocked out Ann")
    expect bo.is_visible("Waiting for Cy") and bo.is_disabled("It was us who knocked out Ann")
    bo.click("It wasn't us who knocked out Ann")
    evening.confirm(evening.cy, report_id)
    answers: List<Text> = ["Bo disputes it", "Cy has confirmed"]
    expect becomes_true(5s, () => bo.texts(css(".victors li")) == answers)
    expect bo.is_visible("Disputed · the host decides") and evening.purses() == untouched

    bo.click("It was us who knocked out Ann")
    expect evening.purses() == split_by_bo_and_cy
    expect bo.texts(css(".story p")) == [
      "Bo and Cy knocked out Ann",
      "Bo banked 25 and added 25 to their bounty. Cy banked 25 and added 25 to their bounty.",
      "Bo disputed a report",
      "It said that Bo and Cy knocked out Ann.",
      "Hal started play",
    ]
  })
}

test "a report is disputed while any victor disputes it, and the story has each dispute" {
  play(() => {
    (evening, _) = evening_of_five()
    (bo, cy) = (evening.bo, evening.cy)
    report_id = evening.report(evening.ann, [bo, cy])
    evening.dispute(bo, report_id)
    evening.confirm(bo, report_id)
    expect not evening.board().reports[0].is_disputed
    for victor in [bo, cy, cy] { evening.dispute(victor, report_id) }
    evening.confirm(bo, report_id)
    expect evening.board().reports[0].is_disputed
    expect bo.client.send(Server.story.lines(evening.id)).map(line => line.telling.headline) == [
      "Cy disputed a report",
      "Bo disputed a report",
      "Bo disputed a report",
      "Hal started play",
    ]

    evening.tab_of(evening.hal).click("Count Ann's report")
    expect evening.purses() == split_by_bo_and_cy
  })
}

test "a confirmation stands while its report waits for a later one" {
  play(() => {
    (evening, di) = evening_of_five()
    (ann, bo, cy) = (evening.ann, evening.bo, evening.cy)
    anns = evening.report(ann, [bo, cy])
    evening.confirm(bo, anns)
    dis = evening.report(di, [ann])
    waits = "Di's report has to be settled first."
    expect evening.confirm(cy, anns) fails e and e.message == waits
    expect evening.settle(anns, [bo, cy]) fails e and e.message == waits

    evening.confirm(ann, dis)
    evening.confirm(cy, anns)
    expect evening.purses() == "Hal 100+0, Ann 0+50, Bo 138+37, Cy 138+37, Di 0+0"
    expect evening.places() == "Di 5, Ann 4"
  })
}

test "a victor's own knockout waits for a split pot, even one that they've confirmed" {
  play(() => {
    (evening, di) = evening_of_five()
    (hal, bo, cy) = (evening.hal, evening.bo, evening.cy)
    (cys, dis) = (evening.report(cy, [hal]), evening.report(di, [hal]))
    anns = evening.report(evening.ann, [bo, cy])
    evening.confirm(hal, dis)
    evening.confirm(cy, anns)
    expect evening.confirm(hal, cys) fails e
      and e.message == "Ann's report has to be settled first."

    evening.confirm(bo, anns)
    evening.confirm(hal, cys)
    expect evening.places() == "Ann 5, Cy 4, Di 3"
    expect evening.purses() == "Hal 213+112, Ann 0+0, Bo 125+25, Cy 0+25, Di 0+0"
  })
}

test "a list of victors that can't be true is refused, and a new report needs new answers" {
  play(() => {
    (evening, di) = evening_of_five()
    (hal, ann, bo, cy) = (evening.hal, evening.ann, evening.bo, evening.cy)
    _ = evening.record(di, [hal])
    expect evening.report(ann, []) fails e and e.message == "Say who made the knockout."
    expect evening.report(ann, [bo, bo]) fails e and e.message.contains("named twice")
    expect evening.report(ann, [bo, ann]) fails e and e.message.contains("themselves")
    expect evening.report(ann, [bo, di]) fails e and e.message.starts_with("Di is already out")

    first = evening.report(ann, [bo, cy])
    evening.confirm(bo, first)
    expect evening.report(cy, [hal, ann]) fails e
      and e.message == "By the open reports, Ann went out before you did."

    if each(true, false) { evening.take_back(ann, first) } else { evening.dismiss(first) }

    evening.confirm(cy, evening.report(ann, [bo, cy]))
    expect evening.board().reports[0].victors.map(it => it.answer) == [:unanswered, :confirmed]
    expect evening.purses() == "Hal 150+50, Ann 100+0, Bo 100+0, Cy 100+0, Di 0+0"
  })
}

test "if the victors all confirm at once, the pot is split once" {
  play(() => {
    (evening, _) = evening_of_five()
    report_id = evening.report(evening.ann, [evening.bo, evening.cy])
    confirming = Server.knockouts.confirm(evening.id, report_id)
    expect race((evening.bo.client, confirming), (evening.cy.client, confirming)) == [200, 200]
    expect evening.purses() == split_by_bo_and_cy
  })
}

test "if one victor changes their mind just as the other confirms, only one of them is in time" {
  play(() => {
    (evening, _) = evening_of_five()
    report_id = evening.report(evening.ann, [evening.bo, evening.cy])
    evening.confirm(evening.bo, report_id)
    statuses = race(
      (evening.bo.client, Server.knockouts.dispute(evening.id, report_id)),
      (evening.cy.client, Server.knockouts.confirm(evening.id, report_id)),
    )
    expect statuses[1] == 200
    expect evening.purses() == if statuses[0] == 200 { untouched } else { split_by_bo_and_cy }
  })
}

// ## Naming the victors on the page

test "a player ticks those who split the pot, and needs two of them" {
  play(() => {
    (evening, _) = evening_of_five()
    tab = evening.tab_of(evening.ann)
    tab.click("I've been knocked out")
    tab.click("Split pot")
    tab.click("Include Di")
    expect tab.is_disabled("Pick two or more") and not tab.is_visible("Include Ann")
    for name in ["Hal", "Bo", "Hal"] { tab.click("Include {name}") }
    expect tab.texts(css(".choices [aria-pressed=true]")) == ["Bo", "Di"]
    tab.click("Bo and Di split it")
    expect tab.is_visible("You say Bo and Di knocked you out")

    // The next report starts afresh, with one tap for a sole victor.
    tab.click("Take it back")
    tab.click("I've been knocked out")
    tab.click("Pick Cy")
    expect tab.texts(css(".victors li")) == ["Cy hasn't answered"]
  })
}

test "someone who goes out while they're ticked is dropped from the split" {
  play(() => {
    (evening, di) = evening_of_five()
    tab = evening.tab_of(evening.ann)
    for label in ["I've been knocked out", "Split pot", "Include Bo", "Include Cy", "Include Di"] {
      tab.click(label)
    }

    evening.knock_out(di, evening.hal)
    expect becomes_true(5s, () => tab.is_visible("Bo and Cy split it"))
    for victim in [evening.bo, evening.cy] { evening.knock_out(victim, evening.hal) }
    expect becomes_true(5s, () => tab.is_visible("Pick Hal") and not tab.is_visible("Split pot"))
  })
}

test "the host reassigns a report as a split pot, and records another" {
  play(() => {
    (evening, _) = evening_of_five()
    _ = evening.report(evening.ann, [evening.bo])
    tab = evening.tab_of(evening.hal)
    for label in ["Reassign Ann's report", "Split pot", "Include Cy", "Include Bo"] {
      tab.click(label)
    }

    tab.click("Bo and Cy split it")
    tab.click("Record a knockout")
    expect not tab.is_visible("Split pot")
    for label in ["Pick Bo", "Split pot", "Include Di", "Include Hal"] { tab.click(label) }
    tab.click("Hal and Di split it")
    expect evening.purses() == "Hal 132+31, Ann 0+0, Bo 0+25, Cy 125+25, Di 131+31"
  })
}
