// Players pick their victor by name, so no two people whom the league sees may share one.
import calls { Edit }
import server/scenarios { start }
import ./account { signed_in }
import ./league { evening_in_play, planned_evening }
import ./main { play }
import ./people { id_of }
import ./planning

with scenarios

test "a guest whose invitation was withdrawn keeps their name until they're unseated" {
  play(() => {
    evening = planned_evening()
    hal = evening.hal.client
    hal.send(Server.people.invite("Di", "typo@example.com", :player))
    guest = id_of(hal, "typo")
    hal.send(Server.planning.set_seat(evening.id, guest, true))
    hal.send(Server.people.withdraw(guest))

    inviting = Server.people.invite("Di", "di@example.com", :player)
    expect hal.send(inviting) fails e
      and e.message == "A guest called Di still has a seat on a night. Two can't share a name."
    hal.send(Server.planning.set_seat(evening.id, guest, false))
    hal.send(inviting)
  })
}

test "each admin that a start adds has a name of their own" {
  play(() => {
    for name in ["second", "third"] { start(["ADMIN_EMAIL={name}@example.com"]) }
    everyone = signed_in("third").send(Server.people.list())
    expect everyone.map(person => person.name) == ["Admin", "Admin 2", "Admin 3"]
  })
}

test "a player can't be made a newcomer, who could then take anyone's name" {
  play(() => {
    (evening, admin) = (evening_in_play(), signed_in("admin"))
    for demoting in [
      Server.people.set_role(evening.cy.id, :newcomer),
      Server.people.invite("Di", "di@example.com", :newcomer),
    ] {
      expect admin.send(demoting) fails e and e.kind is :invalid
    }

    expect evening.cy.client.send(Server.account.rename(Edit.of("Cy", "Bo"))) fails e
      and e.message.ends_with("Two can't share a name.")
  })
}
