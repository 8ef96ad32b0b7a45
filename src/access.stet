// Who may see and do what. Queries and mutations get their rows from these functions, and don't
// test the user themselves.
import server/backend { User }
import ./night { Night }
import ./state { State }

pub fn nights(db: State, _user: User) -> List<(Text, Night)> { db.nights.all().to_list() }
