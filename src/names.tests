import calls { Edit }
import tasks
import server/scenarios { start }
import ./account { signed_in }
import ./league { evening_in_play, planned_evening }
import ./main { play }
import ./people { id_of }
import ./planning

with scenarios

test "a guest whose invitation was withdrawn keeps their name until they're unseated" {
  play(() => {
    evening = planned_evening()
    hal = evening.hal.client
    hal.send(Server.people.invite("Di", "typo@example.com", :player))
    guest = id_of(hal, "typo")
    hal.send(Server.planning.set_seat(evening.id, guest, true))
    hal.send(Server.people.withdraw(guest))

    inviting = Server.people.invite("Di", "di@example.com", :player)
    expect hal.send(inviting) fails e
      and e.message == "A guest called Di still has a seat on a night. Two can't share a name."
    hal.send(Server.planning.set_seat(evening.id, guest, false))
    hal.send(inviting)
  })
}

test "each admin that a start adds has a name of their own" {
  play(() => {
    for name in ["second", "third"] { start(["ADMIN_EMAIL={name}@example.com"]) }
    everyone = signed_in("third").send(Server.people.list())
    expect everyone.map(person => person.name) == ["Admin", "Admin 2", "Admin 3"]
  })
}

test "a player can't be made a newcomer, who could then take anyone's name" {
  play(() => {
    (evening, admin) = (evening_in_play(), signed_in("admin"))
    for demoting in [
      Server.people.set_role(evening.cy.id, :newcomer),
      Server.people.invite("Di", "di@example.com", :newcomer),
    ] {
      expect admin.send(demoting) fails e and e.kind is :invalid
    }

    expect evening.cy.client.send(Server.account.rename(Edit.of("Cy", "Bo"))) fails e
      and e.message.ends_with("Two can't share a name.")
  })
}

test "a second space or an invisible character doesn't make a new name" {
  play(() => {
    evening = evening_in_play()
    _ = evening.bo.client.send(Server.account.rename(Edit.of("Bo", "Bo Li")))
    for name in ["Bo  Li", "Bo\u{a0}Li", "Bo Li\u{200b}"] {
      expect evening.cy.client.send(Server.account.rename(Edit.of("Cy", name))) fails e
        and e.message.ends_with("Two can't share a name.")
    }
  })
}

test "nothing that a reader can't see tells two names apart, and any letter or digit does" {
  var db = State {}
  db.names.put("bo", "Bo Li")
  (from, to) = each((0, 0x3300), (0xfe00, 0x10000), (0x1bca0, 0x1d180), (0xe0000, 0xe1000))
  for code in from..to {
    extra = Char.of(code) else continue
    at_a_gap: List<Text> = ["{extra}Bo Li", "Bo {extra}Li", "Bo Li{extra}"]
    in_a_word: Text = "B{extra}o Li"
    if extra.is_space() {
      expect at_a_gap.all(name => people_called(db, name) == ["bo"])
      expect people_called(db, "Bo{extra}Li") == ["bo"] and people_called(db, in_a_word).is_empty()
    } else if unicode.is_default_ignorable(extra) or unicode.category(extra) is :control {
      expect (at_a_gap + [in_a_word]).all(name => people_called(db, name) == ["bo"])
    } else if unicode.is_letter(extra) or unicode.is_digit(extra) {
      expect (at_a_gap + [in_a_word]).all(name => people_called(db, name).is_empty())
    }
  }
}

test "of two players who take one name at once, only one gets it" {
  play(() => {
    evening = planned_evening()
    pair = [
      (evening.ann.client, Server.account.rename(Edit.of("Ann", "Sam"))),
      (evening.bo.client, Server.account.rename(Edit.of("Bo", "Sam"))),
    ]
    statuses =
      simulate(only: [], () => tasks.map_index(2, i => pair[i].0.post_call(pair[i].1).status()))
    expect statuses.count(status => status == 200) == 1
    expect evening.board().seats.count(seat => seat.name == "Sam") == 1
  })
}
