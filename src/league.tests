// The people and the nights that most scenes begin with.
import calls { Seen }
import time
import server/scenarios { TestClient }
import ./board { Board, Version }
import ./hosting
import ./people { invited }
import ./planning { Details }
import ./roles { Role }

pub data Friend { client: TestClient, id: Text }

pub fn friend(name: Str, role: Role = :player) -> Friend {
  (client, id) = invited(name, role)
  Friend { client, id }
}

// Hal is the host. The stake is odd, so that a wrong rounding shows.
pub data Evening { id: Text, hal: Friend, ann: Friend, bo: Friend, cy: Friend }

pub fn details(date: Str = "2027-03-05", stake: Int = 25) -> Details {
  Details {
    place: "Hal's kitchen",
    date: time.Date.parse(date) else never,
    starts: time.TimeOfDay.parse("19:30") else never,
    stake,
  }
}

pub fn planned_evening() -> Evening {
  (hal, ann, bo, cy) = (friend("Hal", :host), friend("Ann"), friend("Bo"), friend("Cy"))
  Evening { id: "", hal, ann, bo, cy }.plan_another(details())
}

// Plans a night for the same four people.
pub fn Evening.plan_another(self, planned: Details) -> Evening {
  id = @hal.client.send(Server.planning.plan(planned))
  for guest in [@ann, @bo, @cy] {
    guest.client.send(Server.planning.set_seat(id, guest.id, true))
  }

  Evening { ..self, id }
}

pub fn evening_in_play() -> Evening {
  evening = planned_evening()
  evening.start()
  evening
}

pub fn Evening.board(self) -> Board { @hal.client.send(Server.board.show(@id)) }
pub fn Evening.seen(self) -> Seen<Version> { Seen.of(@board().version) }
pub fn Evening.start(self) { @hal.client.send(Server.hosting.start(@seen())) }
pub fn Evening.close(self) { @hal.client.send(Server.hosting.close(@seen())) }
