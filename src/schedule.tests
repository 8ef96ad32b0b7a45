import test_tabs { css }
import time
import server/scenarios { becomes_true }
import ./league { details, friend, two_evenings }
import ./main { play }

with scenarios, test_tabs

test "a new league has no nights, and only a host is offered a new one" {
  play(() => {
    tab = friend("Ann").client.open_tab("/")
    expect tab.is_visible("No night is planned yet.") and not tab.is_visible("Plan a night")
  })
}

test "a host plans a night, and is told of their mistakes" {
  play(() => {
    (hal, ann) = (friend("Hal", :host).client.open_tab("/"), friend("Ann").client.open_tab("/"))
    hal.click("Plan a night")
    hal.type("Where", "The shed")
    hal.type("Date", "2027-02-01")
    hal.type("Starting bounty", "0")
    hal.click("Put it on the calendar")
    expect hal.is_visible("Choose a whole number of points, from 1 to 100,000.")
    hal.type("Starting bounty", "40")
    hal.click("Put it on the calendar")
    expect hal.is_visible("That date has already passed.")
    hal.type("Date", "2027-03-05")
    hal.click("Put it on the calendar")

    expect becomes_true(5s, () => ann.is_visible("40 points a head · hosted by Hal"))
    expect ann.has_text(css(".planned"), "Friday, Mar 5, 2027 at 7:30")
  })
}

test "a player takes a seat from the calendar, and gives it up" {
  play(() => {
    _ = friend("Hal", :host).client.send(Server.planning.plan(details()))
    tab = friend("Ann").client.open_tab("/")
    tab.click("Deal me in")
    expect tab.is_visible("2 seated")
    tab.click("Give up my seat")
    expect tab.is_visible("1 seated")
  })
}

test "the soonest night is listed first" {
  play(() => {
    hal = friend("Hal", :host).client
    for date in ["2027-04-02", "9999-12-31", "2027-03-05"] {
      _ = hal.send(Server.planning.plan(Details { ..details(date: date), place: date }))
    }

    expect hal.open_tab("/").texts(css(".planned h3")) == ["2027-03-05", "2027-04-02", "9999-12-31"]
  })
}

test "the calendar shows the night in play, and what the reader banked on each closed one" {
  play(() => {
    evening = two_evenings()
    tab = evening.bo.client.open_tab("/")
    expect tab.is_visible("3 of 4 still in · hosted by Hal")

    evening.close()
    expect becomes_true(5s, () => not tab.is_visible("Playing now"))
    expect tab.texts(css(".results small")) == ["Called early · 4 players", "Cy won · 4 players"]
    expect tab.texts(css(".results .badge")) == ["You banked 200", "You banked 12"]
  })
}

test "nights on the same day are listed by when they start" {
  play(() => {
    hal = friend("Hal", :host).client
    (late, early) =
      (details(), Details { ..details(), starts: time.TimeOfDay.parse("14:00") else never })
    for planned in [late, early] { _ = hal.send(Server.planning.plan(planned)) }
    expect hal.send(Server.schedule.calendar()).planned.map(it => it.details) == [early, late]
  })
}
