import calls { Edit }
import server/scenarios
import ./account { signed_in }
import ./league { details, evening_in_play, friend, planned_evening }
import ./main { play }
import ./people
import ./planning

with scenarios

test "only its own host starts, reopens, closes or cancels a night" {
  play(() => {
    evening = planned_evening()
    seen = evening.seen()
    for other in [evening.ann.client, friend("Di", :host).client, signed_in("admin")] {
      for call in [
        Server.hosting.start(seen),
        Server.hosting.reopen_seats(seen),
        Server.hosting.close(seen),
        Server.hosting.cancel(seen),
      ] {
        expect other.send(call) fails e and e.message == "Only this night's host can do that."
      }
    }
  })
}

test "a night doesn't start with other players than the host saw" {
  play(() => {
    evening = planned_evening()
    seen = evening.seen()
    evening.bo.client.send(Server.planning.set_seat(evening.id, evening.bo.id, false))
    expect evening.hal.client.send(Server.hosting.start(seen)) fails e
      and e.code == "changed_elsewhere"
    evening.start()
    expect evening.board().total == 75
  })
}

test "during play the seats and the bounty are fixed, until the host reopens them" {
  play(() => {
    (evening, di) = (evening_in_play(), friend("Di"))
    hal = evening.hal.client
    sitting_down = Server.planning.set_seat(evening.id, di.id, true)
    raising = Server.planning.update(evening.id, Edit.of(details(), details(stake: 50)))
    expect di.client.send(sitting_down) fails e and e.message == "Play has already started."
    expect hal.send(raising) fails e and e.message == "Play has already started."
    expect hal.send(Server.hosting.cancel(evening.seen())) fails e and e.kind is :invalid

    hal.send(Server.hosting.reopen_seats(evening.seen()))
    di.client.send(sitting_down)
    evening.start()
    expect evening.board().seats.map(seat => seat.bounty) == [25, 25, 25, 25, 25]
  })
}

test "only an admin takes over from a host who has lost the role, and not once it's closed" {
  play(() => {
    (evening, admin) = (evening_in_play(), signed_in("admin"))
    admin.send(Server.people.set_role(evening.hal.id, :player))
    expect evening.close() fails e and e.kind is :forbidden

    taking_over = Server.hosting.take_over(evening.seen())
    expect friend("Di", :host).client.send(taking_over) fails e and e.kind is :forbidden
    admin.send(taking_over)
    admin.send(Server.hosting.close(evening.seen()))
    expect admin.send(Server.hosting.take_over(evening.seen())) fails e
      and e.message == "This night is closed, so it can't be changed."
  })
}
