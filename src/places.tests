import random
import test_tabs { css }
import server/scenarios { kill, move_clock, start }
import ./drawn_nights { draw_reports, DrawnNight }
import ./knockouts
import ./league { Evening, evening_in_play, evening_of_five, race, table_rows }
import ./main { play }
import ./model { places_after }
import ./sample_nights { by_host, confirm_each, forget_turns, night_with_reports, places_in }

test "a player's victims are placed in their turns, each just after their own victims" {
  reports = ["ann hal", "di cy", "bo ann", "cy ann"]
  var night = night_with_reports(["ann", "bo", "cy", "di", "hal"], reports)
  confirm_each(edit night, ["di", "cy", "bo", "ann"])
  expect places_in(night) == [2, 5, 3, 4]
}

test "a night that was closed while places went by the order of counting keeps them" {
  var night = night_with_reports(["hal", "ann", "bo", "cy"], ["ann bo", "cy hal"], stake: 100)
  confirm_each(edit night, ["cy", "ann"])
  night.close(by_host)
  forget_turns(edit night)
  expect places_in(night) == [1, 3, 1, 4]
  expect night.game.players.map(player => night.game.pot().purse(player).banked) == [200, 0, 200, 0]
}

test "a night that was in play then keeps the places so far, and its open reports their turns" {
  reports = ["ann hal", "bo hal", "cy hal", "di hal"]
  var night = night_with_reports(["ann", "bo", "cy", "di", "hal"], reports)
  confirm_each(edit night, ["di", "cy"])
  forget_turns(edit night)
  confirm_each(edit night, ["bo", "ann"])
  expect places_in(night) == [3, 2, 4, 5]

  // Undoing Cy's gives up that place, so Cy then takes a turn like anyone else.
  for id in ["0", "1", "2"] { night.undo(by_host, id) }
  night.report(Knockout { id: "4", victim: "ann", victors: ["hal"] })
  night.rule(by_host, Knockout { id: "5", victim: "cy", victors: ["hal"] })
  confirm_each(edit night, ["ann"])
  expect places_in(night) == [4, 3, 5]
}

test "a knockout that was placed by the order of counting keeps that place when it's corrected" {
  var night = night_with_reports(["ann", "bo", "cy", "hal"], ["ann hal", "bo hal", "cy hal"])
  confirm_each(edit night, ["cy", "bo"])
  forget_turns(edit night)
  confirm_each(edit night, ["ann"])
  night.correct(by_host, "2", ["ann", "bo"])
  night.correct(by_host, "1", ["ann"])
  expect places_in(night) == [2, 3, 4]
}

test "the same reports give the same places, in whatever order they're confirmed" (seed: u32) {
  var dice = random.new(seed)
  seats = 2 + dice.below(11)
  var drawn = DrawnNight(seats, draw_reports(edit dice, seats))
  while not drawn.open.is_empty() {
    drawn.confirm_any(edit dice)
    game = drawn.night.game
    expect game.players.map(player => game.place_of(player)) == places_after(drawn.counted, seats)
  }

  drawn.night.close(by_host)
  places = places_in(drawn.night)
  expect places.sorted() == List.filled_by(seats, i => i + 1)
  for deed in drawn.counted {
    expect deed.victors.all(victor => places[victor] < places[deed.victim])
  }
}

// ## On the server

// Ann goes out before Cy, but Bo is in a hand, and confirms hers last. This returns its id.
fn confirm_slowly(evening: Evening) -> Text {
  (anns, cys) =
    (evening.report(evening.ann, [evening.bo]), evening.report(evening.cy, [evening.hal]))
  evening.confirm(evening.hal, cys)
  expect evening.places() == "Cy 4"

  kill()
  start([])
  evening.confirm(evening.bo, anns)
  anns
}

test "the first to report comes last, however slowly that's confirmed" with scenarios, test_tabs {
  play(() => {
    evening = evening_in_play(stake: 100)
    _ = confirm_slowly(evening)
    expect evening.places() == "Ann 4, Cy 3"
    expect evening.purses() == "Hal 150+50, Ann 0+0, Bo 150+50, Cy 0+0"

    tab = evening.tab_of(evening.ann)
    expect tab.is_visible("Bo knocked you out. You came 4th of 4.")
    expect table_rows(tab)[2..] == ["Cy out to Hal | 0 | 0 | 0", "Ann out to Bo | 0 | 0 | 0"]
    for (person, finish) in [(evening.ann, "4th of 4"), (evening.cy, "3rd of 4")] {
      own_page = person.client.open_tab("/players/{person.id}")
      expect own_page.texts(css(".outings tbody tr > :nth-child(2)")) == [finish]
    }

    evening.close()
    expect table_rows(evening.tab_of(evening.cy)) == [
      "1 | Hal | 1 | 200",
      "1 | Bo | 1 | 200",
      "3 | Cy out to Hal | 0 | 0",
      "4 | Ann out to Bo | 0 | 0",
    ]
  })
}

test "a knockout that's undone loses its turn" with scenarios {
  play(() => {
    evening = evening_in_play(stake: 100)
    evening.undo(confirm_slowly(evening))
    expect evening.places() == "Cy 4"
    evening.knock_out(evening.ann, evening.bo)
    expect evening.places() == "Cy 4, Ann 3"
  })
}

test "a late report doesn't put a victim above their victor" with scenarios {
  play(() => {
    (evening, di) = evening_of_five()
    anns = evening.report(evening.ann, [evening.bo])
    dis = evening.report(di, [evening.hal])
    cys = evening.report(evening.cy, [evening.ann])
    evening.confirm(evening.hal, dis)
    evening.confirm(evening.ann, cys)
    evening.confirm(evening.bo, anns)
    expect evening.places() == "Cy 5, Ann 4, Di 3"
    expect evening.purses() == "Hal 150+50, Ann 0+50, Bo 175+75, Cy 0+0, Di 0+0"
  })
}

test "a report keeps its turn through a dispute, and when it's settled for another victor"
    with scenarios {
  play(() => {
    evening = evening_in_play(stake: 100)
    anns = evening.report(evening.ann, [evening.bo])
    evening.dispute(evening.bo, anns)
    _ = evening.record(evening.cy, [evening.bo])
    evening.settle(anns, [evening.hal])
    expect evening.places() == "Ann 4, Cy 3"
  })
}

test "a report that's taken back or thrown out loses its turn" with scenarios {
  play(() => {
    evening = evening_in_play(stake: 100)
    (anns, cys) =
      (evening.report(evening.ann, [evening.bo]), evening.report(evening.cy, [evening.hal]))
    if each(true, false) { evening.take_back(evening.ann, anns) } else { evening.dismiss(anns) }

    evening.knock_out(evening.ann, evening.hal)
    evening.confirm(evening.hal, cys)
    expect evening.places() == "Cy 4, Ann 3"
  })
}

test "reports keep their turns if the server restarts with its clock set back" with scenarios {
  play(() => {
    evening = evening_in_play()
    anns = evening.report(evening.ann, [evening.bo])
    kill()
    move_clock(-1h)
    start([])
    evening.knock_out(evening.cy, evening.hal)
    evening.confirm(evening.bo, anns)
    expect evening.places() == "Ann 4, Cy 3"
  })
}

test "if two victors confirm at once, the places still follow the reports" with scenarios {
  play(() => {
    evening = evening_in_play()
    (anns, cys) =
      (evening.report(evening.ann, [evening.bo]), evening.report(evening.cy, [evening.hal]))
    statuses = race(
      (evening.hal.client, Server.knockouts.confirm(evening.id, cys)),
      (evening.bo.client, Server.knockouts.confirm(evening.id, anns)),
    )
    expect statuses == [200, 200]
    expect evening.places() == "Ann 4, Cy 3"
  })
}
