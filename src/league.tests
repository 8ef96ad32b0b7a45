// The people and the nights that most scenes begin with.
import time
import server/scenarios { TestClient }
import ./people { invited }
import ./planning { Details }
import ./roles { Role }

pub data Friend { client: TestClient, id: Text }

pub fn friend(name: Str, role: Role = :player) -> Friend {
  (client, id) = invited(name, role)
  Friend { client, id }
}

// Hal is the host. The stake is odd, so that a wrong rounding shows.
pub data Evening { id: Text, hal: Friend, ann: Friend, bo: Friend, cy: Friend }

pub fn details(date: Str = "2027-03-05", stake: Int = 25) -> Details {
  Details {
    place: "Hal's kitchen",
    date: time.Date.parse(date) else never,
    starts: time.TimeOfDay.parse("19:30") else never,
    stake,
  }
}

pub fn planned_evening() -> Evening {
  (hal, ann, bo, cy) = (friend("Hal", :host), friend("Ann"), friend("Bo"), friend("Cy"))
  Evening { id: "", hal, ann, bo, cy }.plan_another(details())
}

// Plans a night for the same four people.
pub fn Evening.plan_another(self, planned: Details) -> Evening {
  id = @hal.client.send(Server.planning.plan(planned))
  for guest in [@ann, @bo, @cy] {
    guest.client.send(Server.planning.set_seat(id, guest.id, true))
  }

  Evening { ..self, id }
}
