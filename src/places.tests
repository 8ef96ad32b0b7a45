import test_tabs { css }
import server/scenarios { kill, move_clock, start }
import ./knockouts
import ./league { Evening, evening_in_play, evening_of_five, race, table_rows }
import ./main { play }

with scenarios, test_tabs

// Ann goes out before Cy, but Bo is in a hand, and confirms hers last. This returns its id.
fn confirm_slowly(evening: Evening) -> Text {
  (anns, cys) =
    (evening.report(evening.ann, [evening.bo]), evening.report(evening.cy, [evening.hal]))
  evening.confirm(evening.hal, cys)
  expect evening.places() == "Cy 4"

  kill()
  start([])
  evening.confirm(evening.bo, anns)
  anns
}

test "the first to report comes last, however slowly that's confirmed" {
  play(() => {
    evening = evening_in_play(stake: 100)
    _ = confirm_slowly(evening)
    expect evening.places() == "Ann 4, Cy 3"
    expect evening.purses() == "Hal 150+50, Ann 0+0, Bo 150+50, Cy 0+0"

    tab = evening.tab_of(evening.ann)
    expect tab.is_visible("Bo knocked you out. You came 4th of 4.")
    expect table_rows(tab)[2..] == ["Cy out to Hal | 0 | 0 | 0", "Ann out to Bo | 0 | 0 | 0"]
    for (person, finish) in [(evening.ann, "4th of 4"), (evening.cy, "3rd of 4")] {
      own_page = person.client.open_tab("/players/{person.id}")
      expect own_page.texts(css(".outings tbody tr > :nth-child(2)")) == [finish]
    }

    evening.close()
    expect table_rows(evening.tab_of(evening.cy)) == [
      "1 | Hal | 1 | 200",
      "1 | Bo | 1 | 200",
      "3 | Cy out to Hal | 0 | 0",
      "4 | Ann out to Bo | 0 | 0",
    ]
  })
}

test "a knockout that's undone loses its turn" {
  play(() => {
    evening = evening_in_play(stake: 100)
    evening.undo(confirm_slowly(evening))
    expect evening.places() == "Cy 4"
    evening.knock_out(evening.ann, evening.bo)
    expect evening.places() == "Cy 4, Ann 3"
  })
}

test "a late report doesn't put a victim above their victor" {
  play(() => {
    (evening, di) = evening_of_five()
    anns = evening.report(evening.ann, [evening.bo])
    dis = evening.report(di, [evening.hal])
    cys = evening.report(evening.cy, [evening.ann])
    evening.confirm(evening.hal, dis)
    evening.confirm(evening.ann, cys)
    evening.confirm(evening.bo, anns)
    expect evening.places() == "Cy 5, Ann 4, Di 3"
    expect evening.purses() == "Hal 150+50, Ann 0+50, Bo 175+75, Cy 0+0, Di 0+0"
  })
}

test "a report keeps its turn through a dispute, and when it's settled for another victor" {
  play(() => {
    evening = evening_in_play(stake: 100)
    anns = evening.report(evening.ann, [evening.bo])
    evening.dispute(evening.bo, anns)
    _ = evening.record(evening.cy, [evening.bo])
    evening.settle(anns, [evening.hal])
    expect evening.places() == "Ann 4, Cy 3"
  })
}

test "a report that's taken back or thrown out loses its turn" {
  play(() => {
    evening = evening_in_play(stake: 100)
    (anns, cys) =
      (evening.report(evening.ann, [evening.bo]), evening.report(evening.cy, [evening.hal]))
    if each(true, false) { evening.take_back(evening.ann, anns) } else { evening.dismiss(anns) }

    evening.knock_out(evening.ann, evening.hal)
    evening.confirm(evening.hal, cys)
    expect evening.places() == "Cy 4, Ann 3"
  })
}

test "reports keep their turns if the server restarts with its clock set back" {
  play(() => {
    evening = evening_in_play()
    anns = evening.report(evening.ann, [evening.bo])
    kill()
    move_clock(-1h)
    start([])
    evening.knock_out(evening.cy, evening.hal)
    evening.confirm(evening.bo, anns)
    expect evening.places() == "Ann 4, Cy 3"
  })
}

test "if two victors confirm at once, the places still follow the reports" {
  play(() => {
    evening = evening_in_play()
    (anns, cys) =
      (evening.report(evening.ann, [evening.bo]), evening.report(evening.cy, [evening.hal]))
    statuses = race(
      (evening.hal.client, Server.knockouts.confirm(evening.id, cys)),
      (evening.bo.client, Server.knockouts.confirm(evening.id, anns)),
    )
    expect statuses == [200, 200]
    expect evening.places() == "Ann 4, Cy 3"
  })
}
