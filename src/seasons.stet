// A season's standings, and the start of the next one.
import calls
import fields
import server/backend { User }
import ./access { viewer_for }
import ./account { name_of }
import ./schedule { Listing, listings }
import ./state { State }
import ./tally { tallies }

pub data Standing {
  key id: Text,
  name: Text,
  rank: Int,
  points: Int,
  by_night: List<Int>,
  nights: Int,
  wins: Int,
  knockouts: Int,
  is_me: Bool,
}

pub Standing is fields.Fields

pub data Season {
  number: Int,
  latest: Int,
  standings: List<Standing>,
  nights: List<Listing>,  // in the same order as each `by_night`
  may_end: Bool,
}

// With no number, this gives the season that's being played.
export query show(user: User, db: State, number: Int?) -> Season {
  viewer = viewer_for(user)
  shown = number else db.season
  if not 1 <= shown <= db.season { fail calls.not_found("There's no such season.") }

  nights = viewer.nights_of_season(db, shown)
  everyone = tallies(nights.map(night => night.game))
  standings = everyone.map(tally => Standing {
    id: tally.player,
    name: name_of(db, tally.player),
    rank: tally.rank_among(everyone),
    points: tally.points(),
    by_night: tally.by_night,
    nights: tally.nights,
    wins: tally.wins,
    knockouts: tally.knockouts,
    is_me: tally.player == viewer.id,
  })

  Season {
    number: shown,
    latest: db.season,
    standings,
    nights: listings(db, viewer, nights),
    may_end: viewer.is_admin() and shown == db.season and not nights.is_empty(),
  }
}

// It takes the season's number, so that two admins who both press the button end only one.
export mutation end(user: User, edit db: State, number: Int) {
  viewer = viewer_for(user)
  viewer.check_is_admin()
  if number != db.season {
    fail calls.invalid("That season isn't the one being played.")
  }

  nights = viewer.nights_of_season(db, number)
  if nights.is_empty() { fail calls.invalid("No night has been played this season.") }
  if nights.any(night => night.game.phase is :playing) {
    fail calls.invalid("A night is still being played. It has to be closed first.")
  }

  db.season += 1
}
