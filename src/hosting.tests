import calls { Edit }
import test_tabs { css }
import server/scenarios { becomes_true, wait }
import ./account { signed_in }
import ./league { details, evening_in_play, friend, planned_evening, race }
import ./main { play }
import ./people
import ./planning
import ./story

with scenarios

test "only its own host starts, reopens, closes or cancels a night" {
  play(() => {
    evening = planned_evening()
    seen = evening.seen()
    for other in [evening.ann.client, friend("Di", :host).client, signed_in("admin")] {
      for call in [
        Server.hosting.start(seen),
        Server.hosting.reopen_seats(seen),
        Server.hosting.close(seen),
        Server.hosting.cancel(seen),
      ] {
        expect other.send(call) fails e and e.message == "Only this night's host can do that."
      }
    }
  })
}

test "a night doesn't start with other players than the host saw" {
  play(() => {
    evening = planned_evening()
    seen = evening.seen()
    evening.bo.client.send(Server.planning.set_seat(evening.id, evening.bo.id, false))
    expect evening.hal.client.send(Server.hosting.start(seen)) fails e
      and e.code == "changed_elsewhere"
    evening.start()
    expect evening.board().total == 75
  })
}

test "during play the seats and the bounty are fixed, until the host reopens them" {
  play(() => {
    (evening, di) = (evening_in_play(), friend("Di"))
    hal = evening.hal.client
    sitting_down = Server.planning.set_seat(evening.id, di.id, true)
    raising = Server.planning.update(evening.id, Edit.of(details(), details(stake: 50)))
    expect di.client.send(sitting_down) fails e and e.message == "Play has already started."
    expect hal.send(raising) fails e and e.message == "Play has already started."
    expect hal.send(Server.hosting.cancel(evening.seen())) fails e and e.kind is :invalid

    hal.send(Server.hosting.reopen_seats(evening.seen()))
    di.client.send(sitting_down)
    evening.start()
    expect evening.board().seats.map(seat => seat.bounty) == [25, 25, 25, 25, 25]
  })
}

test "only an admin takes over from a host who has lost the role, and not once it's closed" {
  play(() => {
    (evening, admin) = (evening_in_play(), signed_in("admin"))
    admin.send(Server.people.set_role(evening.hal.id, :player))
    expect evening.close() fails e and e.kind is :forbidden

    taking_over = Server.hosting.take_over(evening.seen())
    expect friend("Di", :host).client.send(taking_over) fails e and e.kind is :forbidden
    admin.send(taking_over)
    admin.send(Server.hosting.close(evening.seen()))
    expect admin.send(Server.hosting.take_over(evening.seen())) fails e
      and e.message == "This night is closed, so it can't be changed."
  })
}

test "a host who is knocked out can't erase it by undoing it, reopening the seats and canceling" {
  play(() => {
    evening = evening_in_play()
    (hal, reading) = (evening.hal.client, Server.story.lines(evening.id))
    evening.knock_out(evening.hal, evening.bo)
    evening.undo(hal.send(reading)[0].undo_id else never)
    hal.send(Server.hosting.reopen_seats(evening.seen()))

    expect hal.send(Server.hosting.cancel(evening.seen())) fails e
      and e.message.starts_with("This night's story has a knockout or a ruling")
    expect evening.bo.client.send(reading).map(line => line.telling.headline) == [
      "Hal reopened the seats",
      "Hal undid a knockout",
      "Bo knocked out Hal",
      "Hal started play",
    ]
  })
}

test "a night that was only started by mistake can still be canceled" {
  play(() => {
    evening = evening_in_play()
    evening.hal.client.send(Server.hosting.reopen_seats(evening.seen()))
    evening.hal.client.send(Server.hosting.cancel(evening.seen()))
    expect evening.board() fails e and e.kind is :not_found
  })
}

// ## Through the page

test "the host changes the bounty, picks the players and starts" with test_tabs {
  play(() => {
    (evening, _) = (planned_evening(), friend("Di"))
    (hal, ann) = (evening.tab_of(evening.hal), evening.tab_of(evening.ann))
    expect ann.is_visible("Give up my seat") and not ann.is_visible("Shuffle up and deal")

    hal.click("Edit details")
    hal.type("Starting bounty", "40")
    hal.click("Save")
    hal.click("Di")
    hal.click("Bo")
    hal.click("Shuffle up and deal")
    expect becomes_true(
      5s,
      () => ann.texts(css(".middle > *")) == ["Still to be won", "160", "4 of 4 still in"],
    )
    expect ann.texts(css(".plate .name")) == ["Hal", "Ann", "Cy", "Di"]
  })
}

test "the host cancels a night, and a player who has it open is told" with test_tabs {
  play(() => {
    evening = planned_evening()
    (hal, ann) = (evening.tab_of(evening.hal), evening.tab_of(evening.ann))
    hal.click("Cancel the night")
    hal.click("Take it off")
    expect hal.is_visible("No night is planned yet.")
    expect becomes_true(5s, () => ann.is_visible("That night isn't on the calendar."))
  })
}

test "the host is told what closing pays, and it's refused if the table moves on" with test_tabs {
  play(() => {
    evening = evening_in_play()
    for victim in [evening.ann, evening.cy] { evening.knock_out(victim, evening.bo) }
    tab = evening.tab_of(evening.hal)
    tab.click("Call it early")
    expect tab.has_text(css("dialog"), "2 players are still in. Each banks their own bounty")
    evening.knock_out(evening.hal, evening.bo)
    wait(2s)
    tab.click("Bank it")
    expect tab.has_text(css("body"), "The table has just changed.")

    tab.click("Close the night")
    expect tab.has_text(css("dialog"), "Bo wins, and banks their own bounty of 64 points.")
    tab.click("Bank it")
    expect evening.purses() == "Hal 0+0, Ann 0+0, Bo 0+100, Cy 0+0"
  })
}

test "an admin takes a night over on the page, and reopens its seats" with test_tabs {
  play(() => {
    evening = evening_in_play()
    expect not evening.tab_of(evening.ann).is_visible("Take over as host")
    tab = signed_in("admin").open_tab("/nights/{evening.id}")
    tab.click("Take over as host")
    tab.click("Take over")
    tab.click("Reopen the seats")
    expect evening.board().host == "Admin" and evening.board().phase is :seating

    // It's back on the calendar, and out of the season.
    tab.click("Nights")
    expect tab.is_visible("4 seated")
    tab.click("Standings")
    expect tab.is_visible("Nobody has played yet this season.")
  })
}

test "a night doesn't start until a guest whose invitation was withdrawn is unseated"
    with test_tabs {
  play(() => {
    evening = planned_evening()
    (hal, mistyped) = (evening.hal.client, evening.seat_guest("Jo", "typo"))
    hal.send(Server.people.withdraw(mistyped))

    tab = evening.tab_of(evening.hal)
    tab.click("Shuffle up and deal")
    expect evening.board().phase is :seating
    expect tab.is_visible("Unseat Jo before you start, since their invitation was withdrawn.")

    tab.click(css(".guests label", text: "Jo"))
    _ = evening.seat_guest("Jo", "jo")
    evening.start()
    expect evening.purses() == "Hal 25+0, Ann 25+0, Bo 25+0, Cy 25+0, Jo 25+0"
  })
}

test "every withdrawn guest is named, even if the seats were reopened to withdraw them" {
  play(() => {
    evening = planned_evening()
    guests = ["Jo", "Kit", "Lu"].map(name => evening.seat_guest(name, name.lower_ascii()))
    evening.start()
    evening.hal.client.send(Server.hosting.reopen_seats(evening.seen()))
    for guest in [guests[0], guests[2]] { evening.hal.client.send(Server.people.withdraw(guest)) }
    expect evening.start() fails e
      and e.message == "Unseat Jo and Lu before you start, since their invitations were withdrawn."
  })
}

test "of a start and a withdrawal that are sent at once, only one is accepted" {
  play(() => {
    evening = planned_evening()
    guest = evening.seat_guest("Jo", "typo")
    statuses = race(
      (evening.hal.client, Server.hosting.start(evening.seen())),
      (signed_in("admin"), Server.people.withdraw(guest)),
    )
    expect statuses.sorted() == [200, 400]
  })
}
