import test_tabs { css }
import server/scenarios { becomes_true }
import ./account { signed_in }
import ./league {
  details, Evening, evening_in_play, evening_of_five, planned_evening, table_rows, two_evenings,
}
import ./main { play }
import ./planning
import ./profiles

with scenarios, test_tabs

test "the standings add up each player's nights, including one that's still being played" {
  play(() => {
    evening = two_evenings()
    tab = evening.ann.client.open_tab("/standings")
    expect table_rows(tab) == [
      "1 | Cy | 88 | 2 | 1 | 2",
      "2 | Bo | 62 | 2 | 0 | 2",
      "3 | Hal | 0 | 0 | 0 | 2",
      "3 | Ann | 0 | 0 | 0 | 2",
    ]

    evening.close()
    tab.reload()
    expect table_rows(tab) == [
      "1 | Bo | 212 | 2 | 0 | 2",
      "2 | Cy | 188 | 2 | 1 | 2",
      "3 | Hal | 100 | 0 | 0 | 2",
      "4 | Ann | 0 | 0 | 0 | 2",
    ]
  })
}

test "an admin ends a season, and a night that was planned in it counts for the next" {
  play(() => {
    evening = two_evenings()
    evening.close()
    next = evening.plan_another(details(date: "2027-03-19", stake: 10))
    tab = signed_in("admin").open_tab("/standings")
    tab.click("End the season")
    tab.click("End season 1")
    expect tab.texts(css("h1")) == ["Season 2"]
      and tab.is_visible("Nobody has played yet this season.")

    next.start()
    next.knock_out(next.bo, next.ann)
    tab.reload()
    expect table_rows(tab)[0] == "1 | Ann | 5 | 1 | 0 | 1"
    tab.click("Season 1")
    expect table_rows(tab)[0] == "1 | Bo | 212 | 2 | 0 | 2"
    expect tab.is_visible("Won by Bo, over 2 nights.") and not tab.is_visible("End the season")
  })
}

test "a season is only ended by an admin, once, after its nights are closed" {
  play(() => {
    (evening, admin) = (evening_in_play(), signed_in("admin"))
    expect admin.send(Server.seasons.end(1)) fails e and e.message.contains("still being played")
    evening.close()
    expect not evening.hal.client.open_tab("/standings").is_visible("End the season")
    expect evening.hal.client.send(Server.seasons.end(1)) fails e and e.kind is :forbidden

    admin.send(Server.seasons.end(1))
    expect admin.send(Server.seasons.end(1)) fails e and e.message.contains("isn't the one")
    expect admin.send(Server.seasons.end(2)) fails e and e.message.contains("No night")
    for number in [0, 3] {
      expect admin.send(Server.seasons.show(number)) fails e and e.kind is :not_found
    }
  })
}

test "the podium and the race show those who have points" {
  play(() => {
    tab = two_evenings().ann.client.open_tab("/standings")
    expect tab.texts(css(".podium .name")) == ["Cy", "Bo"]
      and tab.texts(css(".podium b")) == ["88", "62"]
    expect tab.texts(css(".legend .line-1")) == ["Bo"]
    expect tab.attribute(css("polyline.line-0"), "points") == "0,1000 500,0 1000,0"

    // Bo has 12 points and then 62, where the top is Cy's 88.
    expect tab.attribute(css("polyline.line-1"), "points") == "0,1000 500,864 1000,296"
  })
}

test "those who tie for the lead share the season, though a night that's called early has no winner" {
  play(() => {
    (evening, di) = evening_of_five()
    evening.knock_out(evening.ann, evening.bo)
    evening.knock_out(di, evening.cy)
    evening.close()
    signed_in("admin").send(Server.seasons.end(1))

    tab = di.client.open_tab("/standings?season=1")
    expect tab.is_visible("Won by Bo and Cy, over 1 night.")
    expect tab.texts(css(".podium :is(.eyebrow, .name, b)"))
      == ["1st", "Bo", "200", "1st", "Cy", "200", "3rd", "Hal", "100"]
    expect di.client.send(Server.seasons.show(1)).standings.map(it => it.wins) == [0, 0, 0, 0, 0]
  })
}

test "a new season starts a new calendar, and a player's page keeps the old nights" {
  play(() => {
    evening = two_evenings()
    evening.close()
    signed_in("admin").send(Server.seasons.end(1))
    next = evening.plan_another(details(date: "2027-03-19"))
    next.start()

    bo = evening.bo
    calendar = bo.client.send(Server.schedule.calendar())
    expect calendar.results.is_empty() and calendar.in_play.map(it => it.id) == [next.id]
    expect bo.client.send(Server.profiles.show(bo.id)).outings.map(it => it.banked) == [0, 200, 12]
  })
}

// Each season has one night of 30 players. Cy won the first, and this returns the second's, which
// has just started.
fn two_seasons_of_thirty() -> Evening {
  first = planned_evening()
  guests = List.filled_by(26, number => first.seat_guest("Guest {number}", "guest{number}"))
  first.start()
  first.knock_out(first.ann, first.cy)
  first.close()
  signed_in("admin").send(Server.seasons.end(1))

  second = first.plan_another(details())
  for guest in guests {
    second.hal.client.send(Server.planning.set_seat(second.id, guest, true))
  }

  second.start()
  second
}

test "live points leave the standings on their page, and another season opens on its first" {
  play(() => {
    evening = two_seasons_of_thirty()
    tab = evening.hal.client.open_tab("/standings")
    tab.click("Next page")
    expect table_rows(tab).size == 5 and table_rows(tab)[0] == "1 | Guest 21 | 0 | 0 | 0 | 1"

    evening.knock_out(evening.ann, evening.bo)
    expect becomes_true(5s, () => table_rows(tab)[0] == "2 | Guest 21 | 0 | 0 | 0 | 1")

    tab.click("Season 1")
    expect table_rows(tab)[0] == "1 | Cy | 50 | 1 | 0 | 1"
  })
}

test "however a season is reached, its table is the one that a new tab would show" {
  set_time_limit(2m)
  play(() => {
    hal = two_seasons_of_thirty().hal.client
    for control in ["Next page", "Player"] {
      tab = hal.open_tab("/standings")
      for way in ["Season 1", "Back", "Season 1", "Season 2", "Season 1", "Standings"] {
        tab.click(control)
        if way == "Back" { tab.back() } else { tab.click(css("a", text: way)) }
        fresh = hal.open_tab(tab.address())
        expect table_rows(tab) == table_rows(fresh)
        fresh.close()
      }
    }
  })
}
