// Who may see and do what. Queries and mutations get their rows from these functions, and don't
// test the user themselves.
import calls
import server/backend { User }
import server/private_rows { Reader }
import ./night { Night }
import ./roles { Role }
import ./state { league, State }

// Someone who has been let in. Only `viewer_for` makes one, and no night can be read without it.
pub check Viewer { pub readonly id: Text, rank: Int, reader: Reader }

pub fn viewer_for(user: User) -> Viewer {
  claim succeeds == (user.role >= Role.player.rank())

  if user.role < Role.player.rank() {
    fail calls.forbidden("A host has to let you in first.").with_code("newcomer")
  }

  Viewer { id: user.id, rank: user.role, reader: private_rows.read_as(league) }
}

pub fn Viewer.night(self, db: State, id: Str) -> Night {
  stored = db.nights.get(id) else fail calls.not_found("That night isn't on the calendar.")
  stored.read(@reader) else panic("every night is the league's")
}

pub fn Viewer.nights(self, db: State) -> List<Night> {
  db.nights.all().keys().map(id => @night(db, id))
}
