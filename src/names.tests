import calls { Edit }
import random
import tasks
import server/scenarios { Reply, start, TestClient }
import ./account { joined, signed_in }
import ./league { details, Evening, evening_in_play, Friend, planned_evening }
import ./main { play }
import ./people { id_of, Person }
import ./planning
import ./roles { Role }
import ./seasons

with scenarios

test "a guest whose invitation was withdrawn keeps their name until they're unseated" {
  play(() => {
    evening = planned_evening()
    hal = evening.hal.client
    hal.send(Server.people.invite("Di", "typo@example.com", :player))
    guest = id_of(hal, "typo")
    hal.send(Server.planning.set_seat(evening.id, guest, true))
    hal.send(Server.people.withdraw(guest))

    inviting = Server.people.invite("Di", "di@example.com", :player)
    expect hal.send(inviting) fails e
      and e.message == "A guest called Di still has a seat on a night. Two can't share a name."
    hal.send(Server.planning.set_seat(evening.id, guest, false))
    hal.send(inviting)
  })
}

test "each admin that a start adds has a name of their own" {
  play(() => {
    for name in ["second", "third"] { start(["ADMIN_EMAIL={name}@example.com"]) }
    everyone = signed_in("third").send(Server.people.list())
    expect everyone.map(person => person.name) == ["Admin", "Admin 2", "Admin 3"]
  })
}

test "a player can't be made a newcomer, who could then take anyone's name" {
  play(() => {
    (evening, admin) = (evening_in_play(), signed_in("admin"))
    for demoting in [
      Server.people.set_role(evening.cy.id, :newcomer),
      Server.people.invite("Di", "di@example.com", :newcomer),
    ] {
      expect admin.send(demoting) fails e and e.kind is :invalid
    }

    expect evening.cy.client.send(Server.account.rename(Edit.of("Cy", "Bo"))) fails e
      and e.message.ends_with("Two can't share a name.")
  })
}

test "a second space or an invisible character doesn't make a new name" {
  play(() => {
    evening = evening_in_play()
    _ = evening.bo.client.send(Server.account.rename(Edit.of("Bo", "Bo Li")))
    for name in ["Bo  Li", "Bo\u{a0}Li", "Bo Li\u{200b}"] {
      expect evening.cy.client.send(Server.account.rename(Edit.of("Cy", name))) fails e
        and e.message.ends_with("Two can't share a name.")
    }
  })
}

test "nothing that a reader can't see tells two names apart, and any letter or digit does" {
  var db = State {}
  db.names.put("bo", "Bo Li")
  (from, to) = each((0, 0x3300), (0xfe00, 0x10000), (0x1bca0, 0x1d180), (0xe0000, 0xe1000))
  for code in from..to {
    extra = Char.of(code) else continue
    at_a_gap: List<Text> = ["{extra}Bo Li", "Bo {extra}Li", "Bo Li{extra}"]
    in_a_word: Text = "B{extra}o Li"
    if extra.is_space() {
      expect at_a_gap.all(name => people_called(db, name) == ["bo"])
      expect people_called(db, "Bo{extra}Li") == ["bo"] and people_called(db, in_a_word).is_empty()
    } else if unicode.is_default_ignorable(extra) or unicode.category(extra) is :control {
      expect (at_a_gap + [in_a_word]).all(name => people_called(db, name) == ["bo"])
    } else if unicode.is_letter(extra) or unicode.is_digit(extra) {
      expect (at_a_gap + [in_a_word]).all(name => people_called(db, name).is_empty())
    }
  }
}

test "of two players who take one name at once, only one gets it" {
  play(() => {
    evening = planned_evening()
    pair = [
      (evening.ann.client, Server.account.rename(Edit.of("Ann", "Sam"))),
      (evening.bo.client, Server.account.rename(Edit.of("Bo", "Sam"))),
    ]
    statuses =
      simulate(only: [], () => tasks.map_index(2, i => pair[i].0.post_call(pair[i].1).status()))
    expect statuses.count(status => status == 200) == 1
    expect evening.board().seats.count(seat => seat.name == "Sam") == 1
  })
}

// ## Any history of the league's people

data Club { admin: TestClient, evening: Evening, users: List<Friend> }

fn Club.people(self) -> List<Person> { @admin.send(Server.people.list()) }

// The name of everyone who is in the league, at its table or in its standings, by their id.
fn Club.shown(self) -> Map<Text, Text> {
  var names = Map.of(@people().filter(it => it.role != :newcomer), it => (it.id, it.name))
  for seat in @evening.board().seats { names[seat.id] = seat.name }
  for row in @admin.send(Server.seasons.show(none)).standings { names[row.id] = row.name }
  names
}

// A server that refused every name would have no two alike, so this says when one is accepted.
fn Club.expect_accepted_if_free(self, id: Str, name: Str, request: fn() -> Reply) {
  is_free = @shown().all((other, theirs) => other == id or theirs != name)
  expect request().status() / 100 == if is_free { 2 } else { 4 }
}

fn Club.rename(self, user: Friend, name: Str) {
  renaming = Server.account.rename(Edit.of(user.client.send(Server.account.me()).name, name))
  if @shown().has(user.id) {
    @expect_accepted_if_free(user.id, name, () => user.client.post_call(renaming))
  } else {
    expect user.client.send(renaming) == name
  }
}

// This is a second invitation if the address has had one.
fn Club.invite(self, email: Str, name: Str) {
  id: Text = @people().first_where(it => it.email == email)?.id else ""
  inviting = Server.people.invite(name, email, :player)
  @expect_accepted_if_free(id, name, () => @admin.post_call(inviting))
}

fn Club.let_in(self, person: Person) {
  letting_in = Server.people.let_in(person.id)
  @expect_accepted_if_free(person.id, person.name, () => @admin.post_call(letting_in))
}

fn Club.set_seat(self, id: Str, is_seated: Bool) {
  expect @evening.hal.client.post_call(Server.planning.set_seat(@evening.id, id, is_seated))
      .status()
    < 500
}

fn Club.play_the_night(edit self) {
  if @evening.board().seats.size < 2 { return }
  @evening.start()
  @evening.close()
  @evening = @evening.plan_another(details())
}

fn Club.take_step(edit self, edit dice: random.Rng, number: Int) {
  name = ["Ann", "Di", "Ed", "Flo", "Admin 2"][dice.below(5)]

  // The first admin and the host keep their roles, since they do the rest.
  others = @people()[2..].list()
  (person, user) = (others[dice.below(others.size)], copy @users[dice.below(@users.size)])
  match dice.below(20) {
    0..=3 => @invite("guest{dice.below(3)}@example.com", name)
    4..=6 => @rename(user, name)
    7 => @let_in(person)
    8 => @users.push(Friend { client: joined("new{number}"), id: id_of(@admin, "new{number}") })
    9 => start(["ADMIN_EMAIL=admin{number}@example.com"])
    10 => @play_the_night()
    11..=12 => {
      expect @admin.post_call(Server.people.set_role(person.id, Role.all[dice.below(4)])).status()
        < 500
    }
    13..=15 => {
      guest = others.first_where(it => it.is_invited) else return
      expect @admin.post_call(Server.people.withdraw(guest.id)).status() < 500
    }
    16 => @set_seat(@evening.board().seats.last()?.id else return, false)
    else => @set_seat(others.first_where(it => it.is_invited)?.id else person.id, true)
  }
}

test "whatever is done to the league's people, no two are shown with one name" (seed: u32) {
  set_time_limit(5m)
  play(() => {
    evening = planned_evening()
    var club = Club { admin: signed_in("admin"), users: [evening.ann, evening.bo], evening }
    var dice = random.new(seed)
    for number in 0..60 {
      club.take_step(edit dice, number)
      names = club.shown().values()
      expect Set.of(names).size == names.size
    }
  })
}
