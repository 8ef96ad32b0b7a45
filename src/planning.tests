import test_tabs { css }
import server/scenarios { wait }
import ./account { joined }
import ./league { details, friend, planned_evening }
import ./main { play }
import ./people { id_of }
import ./schedule

with scenarios

test "only a host plans a night, and only its own host changes it" {
  play(() => {
    evening = planned_evening()
    expect evening.ann.client.send(Server.planning.plan(details())) fails e and e.kind is :forbidden

    raising = Server.planning.update(evening.id, Edit.of(details(), details(stake: 50)))
    expect friend("Di", :host).client.send(raising) fails e and e.kind is :forbidden
    expect evening.hal.client.send(raising).stake == 50
    from_old_screen = Server.planning.update(evening.id, Edit.of(details(), details(stake: 10)))
    expect evening.hal.client.send(from_old_screen) fails e and e.code == "changed_elsewhere"
  })
}

test "a night can't be put on a date that has passed, but an overdue one can still be edited" {
  play(() => {
    evening = planned_evening()
    hal = evening.hal.client
    wait(144h)
    expect hal.send(Server.planning.plan(details())) fails e
      and e.message == "That date has already passed."

    // It's the morning of the 7th in UTC, and still the evening of the 6th in Hawaii.
    _ = hal.send(Server.planning.plan(details(date: "2027-03-06")))
    _ = hal.send(Server.planning.update(evening.id, Edit.of(details(), details(stake: 50))))
  })
}

test "a player changes only their own seat, and the host seats only the league's players" {
  play(() => {
    evening = planned_evening()
    hal = evening.hal.client
    unseating_bo = Server.planning.set_seat(evening.id, evening.bo.id, false)
    expect evening.ann.client.send(unseating_bo) fails e and e.kind is :forbidden
    hal.send(unseating_bo)

    _ = joined("mal")
    hal.send(Server.people.set_disabled(evening.bo.id, true))
    for outsider in [id_of(hal, "mal"), evening.bo.id, "nobody"] {
      expect hal.send(Server.planning.set_seat(evening.id, outsider, true)) fails e
        and e.message == "That person isn't one of the league's players."
    }

    expect hal.send(Server.schedule.calendar()).planned[0].players == ["Hal", "Ann", "Cy"]
  })
}

test "a date can be chosen until it's over in the last time zone" {
  play(() => {
    hal = friend("Hal", :host).client
    planning_it = Server.planning.plan(details(date: "2027-02-28"))

    // A scene starts just after 09:00 UTC on the 1st of March.
    wait(2h + 55m)
    expect hal.send(planning_it) succeeds
    wait(5m)
    expect hal.send(planning_it) fails e and e.message == "That date has already passed."
  })
}

test "each of a night's details can be changed" {
  play(() => {
    evening = planned_evening()
    starts = time.TimeOfDay.parse("20:15") else never
    changed = Details { ..details(date: "2027-03-06", stake: 7), place: "The shed", starts }
    _ = evening.hal.client.send(Server.planning.update(evening.id, Edit.of(details(), changed)))
    expect evening.board().details == changed
  })
}

test "the host can unseat someone who was disabled, or whose invitation was withdrawn"
    with test_tabs {
  play(() => {
    evening = planned_evening()
    (hal, di) = (evening.hal.client, evening.seat_guest("Di", "di"))
    hal.send(Server.people.withdraw(di))
    hal.send(Server.people.set_disabled(evening.bo.id, true))

    tab = evening.tab_of(evening.hal)
    expect tab.texts(css(".guests label")) == ["Admin", "Ann", "Bo", "Cy", "Di", "Hal"]
    for name in ["Bo", "Di"] { tab.click(css(".guests label", text: name)) }
    expect evening.board().seats.map(seat => seat.name) == ["Hal", "Ann", "Cy"]
  })
}

// A seat's plate cuts a long name short, and only a mouse can bring up the rest.
test "a player can read the whole names of those who have a seat" with test_tabs {
  play(() => {
    evening = planned_evening()
    _ = evening.bo.client.send(Server.account.rename(Edit.of("Bo", "Christopher Smith")))
    _ = evening.cy.client.send(Server.account.rename(Edit.of("Cy", "Christopher Jones")))
    expect evening.tab_of(evening.ann)
      .is_visible("Seated: Hal, Ann, Christopher Smith, Christopher Jones")
  })
}
