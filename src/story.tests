import test_tabs { css }
import server/scenarios
import ./league { evening_in_play }
import ./main { play }
import ./rulings
import ./upgrade { night_saved_before_split_pots }

test "the story keeps every dispute, ruling and undo, with who made it" with scenarios, test_tabs {
  play(() => {
    evening = evening_in_play()
    evening.knock_out(evening.ann, evening.bo)
    report_id = evening.report(evening.bo, [evening.cy])
    for _ in 0..2 { evening.dispute(evening.cy, report_id) }

    evening.settle(report_id, [evening.hal])
    expect not evening.tab_of(evening.bo).is_visible("Undo")

    hal = evening.tab_of(evening.hal)
    hal.click("Undo")
    hal.click("Undo it")
    expect evening.purses() == "Hal 25+0, Ann 0+0, Bo 38+12, Cy 25+0"
    evening.close()
    expect not evening.tab_of(evening.hal).is_visible("Undo")

    ann = evening.tab_of(evening.ann)
    expect ann.texts(css(".story del")) == ["Hal knocked out Bo"]
    expect ann.texts(css(".story p")) == [
      "Hal closed the night",
      "Everyone who was still in banked their own bounty.",
      "Hal undid a knockout",
      "It said that Hal knocked out Bo.",
      "Hal knocked out Bo",
      "Hal banked 19 and added 19 to their bounty. Ruled by Hal.",
      "Cy disputed a report",
      "It said that Cy knocked out Bo.",
      "Bo knocked out Ann",
      "Bo banked 12 and added 13 to their bounty.",
      "Hal started play",
    ]
  })
}

test "the story tells of a report that's thrown out, and of the winner" with scenarios, test_tabs {
  play(() => {
    evening = evening_in_play()
    evening.hal.client.send(Server.rulings.dismiss(evening.id, evening.report(evening.bo, [
      evening.cy,
    ])))
    for victim in [evening.ann, evening.cy, evening.hal] { evening.knock_out(victim, evening.bo) }
    evening.close()
    tab = evening.tab_of(evening.ann)
    expect tab.is_visible("Hal threw out a report")
      and tab.is_visible("Bo won, and banked their own bounty.")
  })
}

test "an entry from before split pots says by name what its victor got" {
  var db = State {}
  for name in ["Hal", "Ann", "Bo", "Cy"] { db.names.put(name.lower_ascii(), name) }
  night = night_saved_before_split_pots()
  expect night.story[1..]
      .map(entry => tell(db, night.game, entry))
      .map(it => "{it.headline}: {it.detail}")
    == [
      "Bo knocked out Ann: Bo banked 50 and added 50 to their bounty.",
      "Hal disputed a report: It said that Hal knocked out Cy.",
    ]
}
