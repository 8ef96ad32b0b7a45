// A season's standings, and the start of the next one.
import calls
import fields
import server/backend { User }
import ./access { Viewer, viewer_for }
import ./account { name_of }
import ./night { Night }
import ./roles { Role }
import ./saved_nights { nights_in }
import ./schedule { Listing, listings }
import ./state { State }
import ./tally { tallies }

pub data Standing {
  key id: Text,
  name: Text,
  rank: Int,
  points: Int,
  by_night: List<Int>,
  nights: Int,
  wins: Int,
  knockouts: Int,
  is_me: Bool,
}

pub Standing is fields.Fields

pub data Season {
  number: Int,
  latest: Int,
  standings: List<Standing>,
  nights: List<Listing>,  // in the same order as each `by_night`
  may_end: Bool,
}

// With no number, this gives the season that's being played.
export query show(user: User, db: State, number: Int?) -> Season {
  claim succeeds == (user.role >= Role.player.rank() and 1 <= (number else db.season) <= db.season)
  claim if succeeds {
    result.number == (number else db.season)
      and are_standings_of(nights_in(db, result.number), result.standings)
  }

  viewer = viewer_for(user)
  shown = number else db.season
  if not 1 <= shown <= db.season { fail calls.not_found("There's no such season.") }

  nights = viewer.nights_of_season(db, shown)
  Season {
    number: shown,
    latest: db.season,
    standings: standings(db, viewer, nights),
    nights: listings(db, viewer, nights),
    may_end: viewer.is_admin() and shown == db.season and not nights.is_empty(),
  }
}

// Everyone who played is listed once, with what they've banked on these nights as their total.
spec fn are_standings_of(nights: [Night], listed: [Standing]) -> Bool {
  has_right_totals = every standing in listed {
    standing.points == nights.sum(night => night.game.banked_by(standing.id))
  }

  has_everyone = every night in nights {
    every player in night.game.players { listed.any(standing => standing.id == player) }
  }

  has_right_totals and has_everyone and listed.all_distinct(standing => standing.id)
}

fn standings(db: State, viewer: Viewer, nights: [Night]) -> List<Standing> {
  claim are_standings_of(nights, result)
  claim every standing in result {
    standing.rank == 1 + result.count(other => other.points > standing.points)
  }

  everyone = tallies(nights.map(night => night.game))
  everyone.map(tally => Standing {
    id: tally.player,
    name: name_of(db, tally.player),
    rank: tally.rank_among(everyone),
    points: tally.points(),
    by_night: tally.by_night,
    nights: tally.nights,
    wins: tally.wins,
    knockouts: tally.knockouts,
    is_me: tally.player == viewer.id,
  })
}

// It takes the season's number, so that two admins who both press the button end only one.
export mutation end(user: User, edit db: State, number: Int) {
  viewer = viewer_for(user)
  viewer.check_is_admin()
  if number != db.season {
    fail calls.invalid("That season isn't the one being played.")
  }

  nights = viewer.nights_of_season(db, number)
  if nights.is_empty() { fail calls.invalid("No night has been played this season.") }
  if nights.any(night => night.game.phase is :playing) {
    fail calls.invalid("A night is still being played. It has to be closed first.")
  }

  db.season += 1
}
