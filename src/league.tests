// The people and the nights that most scenes begin with, and the steps that they take. A scene only
// spells out a request if it's sent by someone else than usual, or isn't sent straight away.
import calls { ExportCall, Seen }
import tasks
import test_tabs { BrowserTab, css }
import time
import server/scenarios { TestClient }
import ./board { Board, Version }
import ./hosting
import ./knockouts
import ./people { id_of, invited }
import ./planning { Details }
import ./roles { Role }
import ./rulings
import ./story

// ## Setting up

pub data Friend { client: TestClient, id: Text }

pub fn friend(name: Str, role: Role = :player) -> Friend {
  (client, id) = invited(name, role)
  Friend { client, id }
}

fn ids_of(friends: [Friend]) -> List<Text> { friends.map(it => it.id) }

// Hal is the host. The stake is odd, so that a wrong rounding shows.
pub data Evening { id: Text, hal: Friend, ann: Friend, bo: Friend, cy: Friend }

pub fn details(date: Str = "2027-03-05", stake: Int = 25) -> Details {
  Details {
    place: "Hal's kitchen",
    date: time.Date.parse(date) else never,
    starts: time.TimeOfDay.parse("19:30") else never,
    stake,
  }
}

pub fn planned_evening(stake: Int = 25) -> Evening {
  (hal, ann, bo, cy) = (friend("Hal", :host), friend("Ann"), friend("Bo"), friend("Cy"))
  Evening { id: "", hal, ann, bo, cy }.plan_another(details(stake: stake))
}

// Plans a night for the same four people.
pub fn Evening.plan_another(self, planned: Details) -> Evening {
  id = @hal.client.send(Server.planning.plan(planned))
  for guest in [@ann, @bo, @cy] {
    guest.client.send(Server.planning.set_seat(id, guest.id, true))
  }

  Evening { ..self, id }
}

pub fn evening_in_play(stake: Int = 25) -> Evening {
  evening = planned_evening(stake: stake)
  evening.start()
  evening
}

// Di takes a fifth seat, and is returned too.
pub fn evening_of_five(stake: Int = 100) -> (Evening, Friend) {
  evening = planned_evening(stake: stake)
  di = evening.seat_friend("Di")
  evening.start()
  (evening, di)
}

// The purses of an evening of five, while no knockout counts.
pub const untouched = "Hal 100+0, Ann 100+0, Bo 100+0, Cy 100+0, Di 100+0"

// A new player takes the next seat.
pub fn Evening.seat_friend(self, name: Str) -> Friend {
  player = friend(name)
  player.client.send(Server.planning.set_seat(@id, player.id, true))
  player
}

// Hal invites a guest at `mailbox`@example.com, and seats them before they accept. This returns
// their id.
pub fn Evening.seat_guest(self, name: Str, mailbox: Str) -> Text {
  @hal.client.send(Server.people.invite(name, "{mailbox}@example.com", :player))
  guest = id_of(@hal.client, mailbox)
  @hal.client.send(Server.planning.set_seat(@id, guest, true))
  guest
}

// On the first night Cy banks 88 and Bo 12. The second, which this returns, is for 100 points a
// head. It's still being played, and Bo has banked 50 there.
pub fn two_evenings() -> Evening {
  first = evening_in_play()
  first.knock_out(first.ann, first.bo)
  first.knock_out(first.bo, first.cy)
  first.knock_out(first.hal, first.cy)
  first.close()

  second = first.plan_another(details(date: "2027-03-12", stake: 100))
  second.start()
  second.knock_out(second.ann, second.bo)
  second
}

// ## What the players do

// Returns the report's id.
pub fn Evening.report(self, victim: Friend, victors: [Friend]) -> Text {
  victim.client.send(Server.knockouts.report(@id, ids_of(victors)))
  victim.client.send(Server.board.show(@id)).reports.last()?.id else never
}

pub fn Evening.confirm(self, victor: Friend, report_id: Str) {
  victor.client.send(Server.knockouts.confirm(@id, report_id))
}

pub fn Evening.dispute(self, victor: Friend, report_id: Str) {
  victor.client.send(Server.knockouts.dispute(@id, report_id))
}

pub fn Evening.take_back(self, victim: Friend, report_id: Str) {
  victim.client.send(Server.knockouts.take_back(@id, report_id))
}

// The victim reports it, and the victor confirms.
pub fn Evening.knock_out(self, victim: Friend, victor: Friend) {
  @confirm(victor, @report(victim, [victor]))
}

// ## What the host does

pub fn Evening.start(self) { @hal.client.send(Server.hosting.start(@seen())) }
pub fn Evening.close(self) { @hal.client.send(Server.hosting.close(@seen())) }

pub fn Evening.settle(self, report_id: Str, victors: [Friend]) {
  @hal.client.send(Server.rulings.settle(@id, report_id, ids_of(victors)))
}

pub fn Evening.dismiss(self, report_id: Str) {
  @hal.client.send(Server.rulings.dismiss(@id, report_id))
}

// Returns the knockout's id.
pub fn Evening.record(self, victim: Friend, victors: [Friend]) -> Text {
  @hal.client.send(Server.rulings.record(@id, victim.id, ids_of(victors)))
  @hal.client.send(Server.story.lines(@id))[0].undo_id else never
}

pub fn Evening.correct(self, knockout_id: Str, victors: [Friend]) {
  @hal.client.send(Server.rulings.correct(@id, knockout_id, ids_of(victors)))
}

pub fn Evening.undo(self, knockout_id: Str) {
  @hal.client.send(Server.rulings.undo(@id, knockout_id))
}

// ## Two at once

// Sends the requests at the same time, and returns their statuses. The rest of the scene is played
// once for each order that's tried.
pub fn race<T: Owned>(
  one: (TestClient, ExportCall<T>),
  other: (TestClient, ExportCall<T>),
) -> List<Int> {
  attempts = [one, other]
  simulate(only: [], () => tasks.map_index(2, i => attempts[i].0.post_call(attempts[i].1).status()))
}

// ## Reading back

pub fn Evening.board(self) -> Board { @hal.client.send(Server.board.show(@id)) }
pub fn Evening.seen(self) -> Seen<Version> { Seen.of(@board().version) }

// Each player's bounty and banked points, as in "Bo 38+12".
pub fn Evening.purses(self) -> Text {
  @board().seats.map(seat => "{seat.name} {seat.bounty}+{seat.banked}").join(", ")
}

// Those who have a place, from last upward, as in "Ann 4, Cy 3".
pub fn Evening.places(self) -> Text {
  placed = @board().seats.filter_map(seat => (try seat.place, copy seat.name))
  placed.sorted().reversed().map(((place, name)) => "{name} {place}").join(", ")
}

pub fn Evening.tab_of(self, person: Friend) -> BrowserTab {
  person.client.open_tab("/nights/{@id}")
}

// Each row of the screen's table, as in "Bo | 38 | 19".
pub fn table_rows(tab: BrowserTab, within: Str = "main") -> List<Text> {
  List.filled_by(
    tab.count(css("{within} tbody tr")),
    row => tab.texts(css("{within} tbody tr:nth-child({row + 1}) > *")).join(" | "),
  )
}

// Those whom the open question offers as a sole victor.
pub fn offered(tab: BrowserTab) -> List<Text> {
  ["Hal", "Ann", "Bo", "Cy", "Di"]
    .filter(name => tab.is_visible("Pick {name}"))
    .map(name => Text(name))
}
