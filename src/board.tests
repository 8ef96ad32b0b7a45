import test_tabs { css }
import server/scenarios { becomes_true }
import ./game { Phase }
import ./league { evening_in_play, evening_of_five, planned_evening, table_rows }
import ./main { play }

with scenarios, test_tabs

test "the table follows the play, and shows who is worth chasing" {
  play(() => {
    evening = evening_in_play()
    tab = evening.tab_of(evening.cy)
    expect tab.texts(css(".plate .name")) == ["Hal", "Ann", "Bo", "Cy"]
    expect not tab.is_visible("Most wanted")

    evening.knock_out(evening.ann, evening.bo)
    expect becomes_true(5s, () => tab.texts(css(".starred .name")) == ["Bo"])
    expect tab.texts(css(".plate .amount")) == ["25", "Out", "38", "25"]
    expect tab.count(css(".starred .chips i")) == 4 and tab.count(css(".mine .chips i")) == 3
    expect tab.texts(css(".middle > *")) == ["Still to be won", "88", "3 of 4 still in"]
    expect table_rows(tab)
      == ["Bo | 38 | 19 | 12", "Hal | 25 | 12 | 0", "Cy | 25 | 12 | 0", "Ann out to Bo | 0 | 0 | 0"]
    expect tab.is_visible("88 on heads + 12 banked = the 100 that the evening started with")
  })
}

test "during play a phone says who is most wanted, above the drawn table" {
  play(() => {
    evening = evening_in_play(stake: 100)
    (tab, notice) = (evening.tab_of(evening.cy), css(".wanted"))
    tab.resize(390, 800)
    expect tab.count(notice) == 0

    evening.knock_out(evening.ann, evening.bo)
    alone = "Bo is most wanted, with a bounty of 150 that pays 75."
    expect becomes_true(5s, () => tab.texts(notice) == [alone])
    expect tab.count(css(".wanted + .felt")) == 1

    // Bo and Hal are then the only two left, and neither stands out.
    if each(true, false) { evening.knock_out(evening.cy, evening.hal) } else { evening.close() }
    expect becomes_true(5s, () => tab.count(notice) == 0)
  })
}

test "a phone names everyone who ties as most wanted, and a wide screen leaves it to the plates" {
  play(() => {
    (evening, di) = evening_of_five(stake: 1001)
    evening.knock_out(evening.ann, evening.bo)
    evening.knock_out(di, evening.hal)
    tab = evening.tab_of(evening.cy)
    expect not tab.is_visible(css(".wanted"))
    tab.resize(390, 800)
    expect tab.texts(css(".wanted"))
      == ["Hal and Bo are most wanted, each with a bounty of 1,502 that pays 751."]
  })
}

test "a closed night shows each player's place, and the winner's own bounty is banked" {
  play(() => {
    evening = evening_in_play()
    evening.knock_out(evening.ann, evening.bo)
    evening.knock_out(evening.bo, evening.cy)
    evening.knock_out(evening.hal, evening.cy)
    evening.close()

    // Cy banks 19 from Bo and 12 from Hal, and then the 25 + 19 + 13 on their own head.
    tab = evening.tab_of(evening.ann)
    expect table_rows(tab) == [
      "1 | Cy | 2 | 88",
      "2 | Hal out to Cy | 0 | 0",
      "3 | Bo out to Cy | 1 | 12",
      "4 | Ann out to Bo | 0 | 0",
    ]
    expect tab.texts(css(".plate .amount")) == ["+0", "+0", "+12", "+88"]
    expect tab.texts(css(".starred .name")) == ["Cy"] and tab.is_visible("Winner")
  })
}

test "each name that a plate or the podium may cut short is also written out, at every stage" {
  play(() => {
    (evening, stage) = (planned_evening(), each(Phase.seating, :playing, :closed))
    if stage != :seating {
      evening.start()
      evening.knock_out(evening.ann, evening.bo)
    }

    if stage is :closed { evening.close() }

    for person in [evening.hal, evening.ann] {
      for tab in [evening.tab_of(person), person.client.open_tab("/standings")] {
        written_out = tab.texts(css("main p, main label, main tr")).join(" ")
        for name in tab.texts(css(".name")) { expect written_out.contains(name) }
      }
    }
  })
}
