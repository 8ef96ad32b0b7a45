import calls { Edit, Seen }
import server/access_test { Customer }
import server/request_search
import server/scenarios { TestClient, anonymous }
import server/two_worlds
import ./account { joined, signed_in }
import ./board { Version }
import ./hosting
import ./knockouts
import ./league { details, evening_in_play, Friend, friend }
import ./main { play }
import ./people { id_of, invited }
import ./rulings
import ./seasons
import ./planning

// This finds each export by itself, and tries it as each kind of person. The league's players share
// all of its nights, so what it tests is who is refused.
test "each route refuses those whose role is too low" with scenarios {
  set_time_limit(5m)
  access_test.run(play, set_up_users, [:shared("/*")])
}

// The test above lets a `:shared` route send anything. This one plays a scene twice, changing only
// a secret, and fails if any route then sends an outsider something different.
test "only hosts can tell what a player's email address is" with scenarios {
  set_time_limit(5m)
  two_worlds.run(play, worlds => {
    (admin, (bo, _)) = (signed_in("admin"), invited("bo"))
    _ = worlds.secretly_either(
      owner: admin,
      outsiders: [bo, anonymous()],
      () => admin.post_call(Server.people.invite("Ann", "ann@example.com", :player)),
      () => admin.post_call(Server.people.invite("Ann", "amy@example.com", :player)),
    )
    for outsider in [bo, anonymous()] { try_hosting(outsider) }
  })
}

test "a newcomer can't tell who has knocked out whom" with scenarios {
  set_time_limit(5m)
  two_worlds.run(play, worlds => {
    (evening, newcomer) = (evening_in_play(), joined("mal"))
    hal = evening.hal.client
    _ = worlds.secretly_either(
      owner: hal,
      outsiders: [newcomer, anonymous()],
      () => hal.post_call(Server.rulings.record(evening.id, evening.ann.id, [evening.bo.id])),
      () => hal.post_call(Server.rulings.record(evening.id, evening.bo.id, [evening.ann.id])),
    )
    (id, seen, report_id) = (evening.id, evening.seen(), evening.report(evening.cy, [evening.hal]))
    attempts = [
      Server.hosting.reopen_seats(seen),
      Server.hosting.close(seen),
      Server.knockouts.take_back(id, report_id),
      Server.knockouts.confirm(id, report_id),
      Server.knockouts.dispute(id, report_id),
      Server.rulings.settle(id, report_id, [evening.ann.id]),
      Server.rulings.dismiss(id, report_id),
      Server.rulings.undo(id, report_id),
      Server.rulings.correct(id, report_id, [evening.ann.id]),
    ]

    for outsider in [newcomer, anonymous()] {
      try_hosting(outsider)
      for attempt in attempts { _ = outsider.post_call(attempt) }
      _ = outsider.post_call(Server.rulings.possible_victors(id, report_id))
    }
  })
}

// two_worlds can't make up arguments for these, so the scenes send them.
fn try_hosting(outsider: TestClient) {
  _ = outsider.post_call(Server.planning.plan(details()))
  _ = outsider.post_call(Server.planning.update("any", Edit.of(details(), details())))
  _ = outsider.post_call(Server.seasons.end(1))
}

test "no request breaks a rule or gets a 500" (seed: request_search.Seed) with scenarios {
  set_time_limit(20m)
  request_search.run(play, seed, set_up_users)
}

// List what a lower role may use after `except`, so that a route that's added later is refused too.
const only_for_admins = """
  /_calls/people/* except /_calls/people/list /_calls/people/invite /_calls/people/withdraw
  /_calls/people/set_disabled /_calls/people/let_in
  """

const only_for_players = """
  /_calls/* except /_calls/account/* /_calls/reset/* /_calls/session /_calls/sign_out
  """

// This is called for each of two users, on one server.
fn set_up_users(name: Str) -> Customer {
  (newcomer, signed_out, admin) = (joined("new-{name}"), joined("old-{name}"), signed_in("admin"))
  expect signed_out.post("/_calls/sign_out", "").status() == 204
  (player, host, leaver) =
    (friend(name), friend("host-{name}", :host), friend("left-{name}", :host))
  admin.send(Server.people.set_disabled(leaver.id, true))
  admin.send(Server.people.invite("late-{name}", "late-{name}@example.com", :player))
  admin.send(Server.people.withdraw(id_of(admin, "late-{name}")))
  use_every_route(admin, host, player)
  Customer {
    people: [player.client],
    staff: [admin, host.client],
    staff_only: [
      "/_calls/people/*", "/_calls/hosting/*", "/_calls/rulings/*", "/_calls/seasons/end",
      "/_calls/planning/plan", "/_calls/planning/update", "/_calls/planning/guests",
    ],
    refused: [
      (signed_out, "/_calls/account/me"),
      (newcomer, only_for_players),
      (leaver.client, only_for_players),
      (host.client, "/_calls/hosting/take_over /_calls/seasons/end"),
      (host.client, only_for_admins),
    ],
  }
}

// Gives the test a request that works, for each route that it couldn't reach by guessing.
fn use_every_route(admin: TestClient, host: Friend, player: Friend) {
  id = host.client.send(Server.planning.plan(details()))
  _ = host.client.send(Server.planning.update(id, Edit.of(details(), details(stake: 5))))
  player.client.send(Server.planning.set_seat(id, player.id, true))
  host.client.send(Server.hosting.start(seen_by(host, id)))
  host.client.send(Server.hosting.reopen_seats(seen_by(host, id)))
  host.client.send(Server.hosting.start(seen_by(host, id)))
  player.client.send(Server.knockouts.take_back(id, reported(id, player, host)))
  report_id = reported(id, host, player)
  player.client.send(Server.knockouts.dispute(id, report_id))
  player.client.send(Server.knockouts.confirm(id, report_id))
  host.client.send(Server.rulings.undo(id, report_id))
  host.client.send(Server.rulings.dismiss(id, reported(id, host, player)))
  settled_id = reported(id, host, player)
  host.client.send(Server.rulings.settle(id, settled_id, [player.id]))
  host.client.send(Server.rulings.undo(id, settled_id))
  host.client.send(Server.rulings.record(id, host.id, [player.id]))
  host.client.send(Server.hosting.close(seen_by(host, id)))

  // A correction takes a third player.
  (larger, admin_id) = (host.client.send(Server.planning.plan(details())), id_of(admin, "admin"))
  player.client.send(Server.planning.set_seat(larger, player.id, true))
  admin.send(Server.planning.set_seat(larger, admin_id, true))
  host.client.send(Server.hosting.start(seen_by(host, larger)))
  knockout_id = reported(larger, host, player)
  player.client.send(Server.knockouts.confirm(larger, knockout_id))
  _ = host.client.send(Server.rulings.possible_victors(larger, knockout_id))
  host.client.send(Server.rulings.correct(larger, knockout_id, [admin_id]))
  host.client.send(Server.hosting.close(seen_by(host, larger)))

  spare = host.client.send(Server.planning.plan(details()))
  admin.send(Server.hosting.take_over(seen_by(host, spare)))
  admin.send(Server.hosting.cancel(seen_by(host, spare)))
}

// These nights have other people than an Evening's, so they can't use its helpers.
fn seen_by(person: Friend, id: Str) -> Seen<Version> {
  Seen.of(person.client.send(Server.board.show(id)).version)
}

// Returns the report's id.
fn reported(night_id: Str, victim: Friend, victor: Friend) -> Text {
  victim.client.send(Server.knockouts.report(night_id, [victor.id]))
  victim.client.send(Server.board.show(night_id)).reports.last()?.id else never
}
