// The host corrects who made a knockout. Hal, Ann, Bo, Cy and Di took their seats in that order.
import test_tabs { BrowserTab, css }
import server/scenarios { becomes_true, kill, start }
import ./hosting
import ./knockouts
import ./league { Evening, evening_of_five, friend, offered, race, table_rows, untouched }
import ./main { play }
import ./rulings
import ./seasons
import ./story

with scenarios, test_tabs

// What each correction in the story says, with the latest first.
fn corrections(evening: Evening) -> List<Text> {
  evening.bo.client.send(Server.story.lines(evening.id))
    .filter(line => line.telling.headline.contains("corrected"))
    .map(line => line.telling.detail)
}

fn marked_corrected(tab: BrowserTab) -> List<Text> {
  expect tab.texts(css(".story .badge")).all(mark => mark == "Corrected")
  tab.texts(css(".story li:has(.badge) .headline"))
}

test "points, places, standings and rivals follow a correction, and outlast a restart" {
  play(() => {
    (evening, di) = evening_of_five()
    (ann, anns) = (evening.ann, evening.report(evening.ann, [evening.bo]))
    evening.confirm(evening.bo, anns)
    evening.knock_out(di, evening.hal)
    evening.correct(anns, [evening.cy])
    kill()
    start([])
    expect evening.purses() == "Hal 150+50, Ann 0+0, Bo 100+0, Cy 150+50, Di 0+0"
    expect evening.places() == "Ann 5, Di 4"

    tab = evening.tab_of(ann)
    expect tab.is_visible("Cy knocked you out. You came 5th of 5.")
    standings = ann.client.send(Server.seasons.show(none)).standings
    expect standings.map(it => "{it.name} {it.points} {it.knockouts}").join(", ")
      == "Hal 50 1, Cy 50 1, Ann 0 0, Bo 0 0, Di 0 0"
    tab.visit("/players/{ann.id}")
    expect table_rows(tab, within: ".rivals") == ["Cy | 0 | 1"]
  })
}

test "later bounties are worked out again, while earlier entries keep their words and amounts" {
  play(() => {
    (evening, di) = evening_of_five()
    anns = evening.record(evening.ann, [evening.bo])
    _ = evening.record(evening.bo, [evening.cy])
    evening.correct(anns, [di])
    expect evening.purses() == "Hal 100+0, Ann 0+0, Bo 0+0, Cy 150+50, Di 150+50"

    tab = evening.tab_of(evening.bo)
    expect tab.count(css(".story :is(del, .undone)")) == 0
    expect marked_corrected(tab) == ["Bo knocked out Ann"]
    expect tab.texts(css(".story p")) == [
      "Hal corrected Ann's knockout",
      "It had gone to Bo, and now goes to Di. The points were worked out again from there.",
      "Cy knocked out Bo",
      "Cy banked 75 and added 75 to their bounty. Ruled by Hal.",
      "Bo knocked out Ann",
      "Bo banked 50 and added 50 to their bounty. Ruled by Hal.",
      "Hal started play",
    ]
  })
}

test "a knockout goes to someone who has gone out since, and undo still works from the latest" {
  play(() => {
    (evening, _) = evening_of_five()
    (anns, cys) =
      (evening.record(evening.ann, [evening.bo]), evening.record(evening.cy, [evening.hal]))
    evening.correct(anns, [evening.cy])
    expect evening.purses() == "Hal 175+75, Ann 0+0, Bo 100+0, Cy 0+50, Di 100+0"
    expect evening.undo(anns) fails e and e.message.contains("no longer the latest")

    evening.undo(cys)
    expect evening.purses() == "Hal 100+0, Ann 0+0, Bo 100+0, Cy 150+50, Di 100+0"
    evening.undo(anns)
    expect evening.purses() == untouched and evening.places() == ""
  })
}

test "a knockout is corrected to a split pot and back, and the same victors change nothing" {
  play(() => {
    (evening, di) = evening_of_five(stake: 101)
    anns = evening.record(evening.ann, [evening.bo])
    evening.correct(anns, [di, evening.cy, evening.bo])
    expect evening.purses() == "Hal 101+0, Ann 0+0, Bo 119+16, Cy 119+16, Di 118+16"

    before = evening.board()
    evening.correct(anns, [evening.bo, evening.cy, di])
    expect evening.board() == before and corrections(evening).size == 1

    evening.correct(anns, [evening.bo])
    expect evening.purses() == "Hal 101+0, Ann 0+0, Bo 152+50, Cy 101+0, Di 101+0"
    expect corrections(evening) == [
      "It had gone to Bo, Cy and Di, and now goes to Bo. The points were worked out again from there.",
      "It had gone to Bo, and now goes to Bo, Cy and Di. The points were worked out again from there.",
    ]
  })
}

test "an open report keeps its answers, and shows its new shares" {
  play(() => {
    (evening, di) = evening_of_five()
    anns = evening.record(evening.ann, [evening.bo])
    evening.confirm(evening.hal, evening.report(evening.cy, [evening.hal, di]))
    tab = evening.tab_of(di)
    expect tab.is_visible("You'd bank 25 points, and add 25 to your bounty.")

    evening.correct(anns, [evening.cy])
    expect becomes_true(
      5s,
      () => tab.is_visible("You'd bank 37 points, and add 38 to your bounty."),
    )
    tab.click("It was us who knocked out Cy")
    expect evening.purses() == "Hal 138+37, Ann 0+0, Bo 100+0, Cy 0+50, Di 138+37"
  })
}

test "only the host corrects, to other seated players, a knockout that counts on an open night" {
  play(() => {
    (evening, _) = evening_of_five()
    (id, ann, bo, cy) = (evening.id, evening.ann, evening.bo, evening.cy)
    anns = evening.record(ann, [bo])
    for victor in [cy, bo] {
      expect bo.client.send(Server.rulings.correct(id, anns, [victor.id])) fails e
        and e.kind is :forbidden
    }

    expect evening.correct(anns, []) fails e and e.message == "Say who made the knockout."
    expect evening.correct(anns, [ann]) fails e and e.message == "Nobody can knock themselves out."
    expect evening.correct(anns, [cy, cy]) fails e and e.message.contains("named twice")
    expect evening.correct(anns, [friend("Ed")]) fails e
      and e.message == "Ed has no seat at this table."

    evening.undo(anns)
    again = evening.record(ann, [bo])
    for victor in [cy, bo] {
      expect evening.correct(anns, [victor]) fails e and e.message.contains("no longer counts")
    }

    evening.close()
    for victor in [cy, bo] {
      expect evening.correct(again, [victor]) fails e and e.message.contains("is closed")
    }

    expect evening.purses() == "Hal 0+100, Ann 0+0, Bo 0+200, Cy 0+100, Di 0+100"
    expect corrections(evening).is_empty()
  })
}

test "someone who both reported and counted first can't be named" {
  play(() => {
    (evening, di) = evening_of_five()
    evening.knock_out(evening.cy, evening.hal)
    anns = evening.report(evening.ann, [evening.bo])
    evening.confirm(evening.bo, anns)
    for victors in [[evening.cy].list(), [di, evening.cy].list()] {
      expect evening.correct(anns, victors) fails e
        and e.message == "Cy was already out before that knockout."
    }

    expect evening.purses() == "Hal 150+50, Ann 0+0, Bo 150+50, Cy 0+0, Di 100+0"
  })
}

test "a corrected knockout keeps its turn, but its victim is placed below the new victor" {
  play(() => {
    (evening, di) = evening_of_five()
    anns = evening.report(evening.ann, [evening.bo])
    (dis, cys) = (evening.record(di, [evening.bo]), evening.record(evening.cy, [evening.bo]))
    evening.confirm(evening.bo, anns)
    evening.correct(dis, [evening.hal])
    expect evening.places() == "Ann 5, Di 4, Cy 3"
    evening.correct(cys, [evening.ann])
    expect evening.places() == "Cy 5, Ann 4, Di 3"
  })
}

test "a correction that races a confirmation, an undo or the close is whole or is refused" {
  play(() => {
    (evening, di) = evening_of_five()
    (id, hal, anns) = (evening.id, evening.hal.client, evening.record(evening.ann, [evening.bo]))
    (client, rival, if_corrected, if_refused) = match each(0..3) {
      0 => (
        di.client,
        Server.knockouts.confirm(id, evening.report(evening.cy, [di])),
        "Hal 100+0, Ann 0+0, Bo 100+0, Cy 0+50, Di 175+75",
        "never",
      )
      1 => (hal, Server.rulings.undo(id, anns), untouched, untouched)
      else => (
        hal,
        Server.hosting.close(evening.seen()),
        "Hal 100+0, Ann 0+0, Bo 100+0, Cy 150+50, Di 100+0",
        "Hal 0+100, Ann 0+0, Bo 0+200, Cy 0+100, Di 0+100",
      )
    }

    statuses = race((hal, Server.rulings.correct(id, anns, [evening.cy.id])), (client, rival))
    expect evening.purses() == if statuses[0] == 200 { if_corrected } else { if_refused }
    expect corrections(evening).size == if statuses[0] == 200 { 1 } else { 0 }
  })
}

// ## On the page

test "only the host has a button, on each knockout that counts, until the night is closed" {
  play(() => {
    (evening, di) = evening_of_five()
    evening.knock_out(evening.ann, evening.bo)
    evening.undo(evening.record(di, [evening.bo]))
    _ = evening.record(evening.cy, [evening.bo])
    for other in [evening.bo, friend("Ed", :admin)] {
      expect evening.tab_of(other).count(css(".story button")) == 0
    }

    tab = evening.tab_of(evening.hal)
    expect tab.texts(css(".story button")) == ["Correct", "Undo", "Correct"]
    expect tab.texts(css(".story li:has(button) .headline"))
      == ["Bo knocked out Cy", "Bo knocked out Ann"]
    tab.click("Call it early")
    tab.click("Bank it")
    expect tab.is_visible("Hal closed the night") and tab.count(css(".story button")) == 0
  })
}

test "the host picks among those who were still in at the time, one or several" {
  play(() => {
    (evening, di) = evening_of_five()
    evening.undo(evening.record(di, [evening.bo]))
    for victim in [evening.ann, evening.cy] { _ = evening.record(victim, [evening.bo]) }
    tab = evening.tab_of(evening.hal)
    tab.click("Correct Ann's knockout")
    expect tab.is_visible("Who really knocked out Ann?")
    expect tab.is_visible("As it stands, Bo knocked out Ann.")
    expect offered(tab) == ["Hal", "Bo", "Cy", "Di"]
    tab.click("Pick Cy")
    expect evening.purses() == "Hal 100+0, Ann 0+0, Bo 175+75, Cy 0+50, Di 100+0"
    expect offered(tab).is_empty()

    tab.click("Correct Cy's knockout")
    expect tab.is_visible(
      "As it stands, Bo knocked out Cy. Those who were already out aren't listed."
    )
    expect offered(tab) == ["Hal", "Bo", "Di"]
    for label in ["Split pot", "Include Di", "Include Hal", "Hal and Di split it"] {
      tab.click(label)
    }

    expect evening.purses() == "Hal 138+37, Ann 0+0, Bo 100+0, Cy 0+50, Di 138+37"
    expect marked_corrected(tab) == ["Bo knocked out Cy", "Bo knocked out Ann"]
  })
}

test "an undo names the corrected victors, and the mark doesn't pass to the next knockout" {
  play(() => {
    (evening, _) = evening_of_five()
    evening.correct(evening.record(evening.ann, [evening.bo]), [evening.cy])
    tab = evening.tab_of(evening.hal)
    tab.click("Undo")
    expect tab.is_visible("Cy knocked out Ann. The points go back, and the player is in again.")
    tab.click("Undo it")
    expect tab.is_visible("It said that Cy knocked out Ann.")
    expect tab.texts(css(".story del")) == ["Bo knocked out Ann"]

    _ = evening.record(evening.ann, [evening.hal])
    expect becomes_true(5s, () => tab.is_visible("Hal knocked out Ann"))
    expect marked_corrected(tab) == ["Bo knocked out Ann"]
  })
}

test "a knockout that's corrected back is still marked, and a lost reply adds no second entry" {
  play(() => {
    (evening, _) = evening_of_five()
    evening.correct(evening.record(evening.ann, [evening.bo]), [evening.cy])
    tab = evening.tab_of(evening.hal)
    tab.click("Correct Ann's knockout")
    expect tab.is_visible("As it stands, Cy knocked out Ann.")
    tab.set_network(:lost_reply(1))
    tab.click("Pick Bo")
    expect becomes_true(30s, () => offered(tab).is_empty())
    expect corrections(evening).size == 2 and marked_corrected(tab) == ["Bo knocked out Ann"]
  })
}

test "the question goes away if its knockout is undone meanwhile" {
  play(() => {
    (evening, _) = evening_of_five()
    anns = evening.record(evening.ann, [evening.bo])
    tab = evening.tab_of(evening.hal)
    tab.click("Correct Ann's knockout")
    evening.undo(anns)
    _ = evening.record(evening.ann, [evening.cy])
    expect becomes_true(5s, () => tab.is_visible("Cy knocked out Ann") and offered(tab).is_empty())
    tab.click("Correct Ann's knockout")
    tab.click("Pick Di")
    expect evening.purses() == "Hal 100+0, Ann 0+0, Bo 100+0, Cy 100+0, Di 150+50"
  })
}
