// Draws histories of the league's people on the real server: invitations, withdrawals, renames,
// roles, seats, nights and new admins.
import calls { Edit }
import random
import server/scenarios { Reply, start, TestClient }
import ./account { joined, signed_in }
import ./league { details, Evening, Friend, planned_evening }
import ./main { play }
import ./people { id_of, Person }
import ./planning
import ./roles { Role }
import ./seasons

with scenarios

data Club { admin: TestClient, evening: Evening, users: List<Friend> }

fn Club.new() -> Club {
  evening = planned_evening()
  Club { admin: signed_in("admin"), users: [evening.ann, evening.bo], evening }
}

fn Club.people(self) -> List<Person> { @admin.send(Server.people.list()) }

// The name of everyone who is at the league's table or in its standings, by their id.
fn Club.seated(self) -> Map<Text, Text> {
  var names = Map.of(@evening.board().seats, seat => (seat.id, seat.name))
  for row in @admin.send(Server.seasons.show(none)).standings { names[row.id] = row.name }
  names
}

// The same, with everyone else who is in the league.
fn Club.shown(self) -> Map<Text, Text> {
  var names = Map.of(@people().filter(it => it.role != :newcomer), it => (it.id, it.name))
  for id, name in @seated() { names[id] = name }
  names
}

// A server that refused every name would have no two alike, so this says when one is accepted.
fn Club.expect_accepted_if_free(self, id: Str, name: Str, request: fn() -> Reply) {
  is_free = @shown().all((other, theirs) => other == id or theirs != name)
  expect request().status() / 100 == if is_free { 2 } else { 4 }
}

fn Club.rename(self, user: Friend, name: Str) {
  renaming = Server.account.rename(Edit.of(user.client.send(Server.account.me()).name, name))
  if @shown().has(user.id) {
    @expect_accepted_if_free(user.id, name, () => user.client.post_call(renaming))
  } else {
    expect user.client.send(renaming) == name
  }
}

// This is a second invitation if the address has had one.
fn Club.invite(self, email: Str, name: Str, role: Role) {
  (people, seated) = (@people(), @seated())
  id: Text = people.first_where(it => it.email == email)?.id else ""
  inviting = Server.people.invite(name, email, role)
  if seated.get(id) is some(theirs) and theirs != name {
    expect @admin.send(inviting) fails e and e.message.starts_with("That address is {theirs}'s")
  } else {
    @expect_accepted_if_free(id, name, () => @admin.post_call(inviting))
  }

  expect @seated() == seated
  ranks = Map.of(@people(), it => (it.id, it.role.rank()))
  for person in people {
    expect ranks.get(person.id) is some(rank) and rank >= person.role.rank()
  }
}

fn Club.let_in(self, person: Person) {
  letting_in = Server.people.let_in(person.id)
  @expect_accepted_if_free(person.id, person.name, () => @admin.post_call(letting_in))
}

fn Club.set_seat(self, id: Str, is_seated: Bool) {
  expect @evening.hal.client.post_call(Server.planning.set_seat(@evening.id, id, is_seated))
      .status()
    < 500
}

fn Club.play_the_night(edit self) {
  if @evening.board().seats.size < 2 { return }
  accounts = @people().map(it => it.id)
  withdrawn = @evening.board().seats.filter(seat => not accounts.has(seat.id))
  if not withdrawn.is_empty() {
    expect @evening.start() fails e and withdrawn.all(seat => e.message.contains(seat.name))
    return
  }

  @evening.start()
  @evening.close()
  @evening = @evening.plan_another(details())
}

fn Club.take_step(edit self, edit dice: random.Rng, number: Int) {
  name = ["Ann", "Di", "Ed", "Flo", "Admin 2"][dice.below(5)]

  // The first admin and the host keep their roles, since they do the rest.
  others = @people()[2..].list()
  (person, user) = (others[dice.below(others.size)], copy @users[dice.below(@users.size)])
  match dice.below(25) {
    0..=3 => @invite("guest{dice.below(3)}@example.com", name, Role.all[1 + dice.below(3)])
    4..=6 => @rename(user, name)
    7 => @let_in(person)
    8 => @users.push(Friend { client: joined("new{number}"), id: id_of(@admin, "new{number}") })
    9 => start(["ADMIN_EMAIL=admin{number}@example.com"])
    10..=12 => @play_the_night()
    13..=14 => {
      expect @admin.post_call(Server.people.set_role(person.id, Role.all[dice.below(4)])).status()
        < 500
    }
    15..=17 => {
      guest = others.first_where(it => it.is_invited) else return
      expect @admin.post_call(Server.people.withdraw(guest.id)).status() < 500
    }
    18 => @set_seat(@evening.board().seats.last()?.id else return, false)
    else => @set_seat(others.first_where(it => it.is_invited)?.id else person.id, true)
  }
}

test "whatever is done to the league's people, no two are shown with one name" (seed: u32) {
  set_time_limit(5m)
  play(() => {
    var club = Club(), dice = random.new(seed)
    for number in 0..60 {
      club.take_step(edit dice, number)
      names = club.shown().values()
      expect Set.of(names).size == names.size
    }
  })
}

// Each player's season total, which has to have an account to claim it.
fn Club.totals(self) -> Map<Text, Int> {
  (accounts, season) = (@people().map(it => it.id), @admin.send(Server.seasons.show(none)))
  expect season.standings.all(it => accounts.has(it.id))
  Map.of(season.standings, it => (it.id, it.points))
}

test "whatever is done to the league's people, nobody is parted from their points" (seed: u32) {
  set_time_limit(5m)
  play(() => {
    var club = Club(), dice = random.new(seed)
    for number in 0..60 {
      before = club.totals()
      club.take_step(edit dice, number)
      after = club.totals()
      for id, points in before { expect after.get(id) is some(now) and now >= points }
    }
  })
}
