// How one night stands, as its screen shows it.
import fields
import server/backend { User }
import ./access { Viewer, viewer_for }
import ./account { name_of, names_of }
import ./game { Game, Phase }
import ./night { Answer, Night, Report }
import ./planning { Details, details_of }
import ./pot { reward_for, share_of }
import ./saved_nights { saved_night }
import ./state { State }

// The page sends this back with a decision, which is refused if the night has moved on.
pub data Version { id: Text, revision: Int }

pub fn version_of(night: Night) -> Version { Version { id: night.id, revision: night.revision } }

pub data Seat {
  key id: Text,
  name: Text,
  bounty: Int,
  banked: Int,
  reward: Int,  // what knocking them out would bank
  knockouts: Int,
  out_by: Text?,  // the names of all their victors
  place: Int?,
  is_me: Bool,
  is_most_wanted: Bool,
}

pub Seat is fields.Fields

// Someone whom a report names, with what they'd bank and add to their bounty if it counted now.
pub data Victor { key id: Text, name: Text, is_me: Bool, answer: Answer, banks: Int, adds: Int }

pub data OpenReport {
  key id: Text,
  victim: Seat,
  victors: List<Victor>,
  is_disputed: Bool,
  waits_for: Text?,  // the name of a player whose report has to be settled first
}

pub data Board {
  version: Version,
  details: Details,
  phase: Phase,
  host: Text,
  is_mine_to_run: Bool,
  may_take_over: Bool,
  total: Int,
  seats: List<Seat>,
  reports: List<OpenReport>,
  winner_id: Text?,
}

export query show(user: User, db: State, id: Text) -> Board {
  claim if succeeds {
    saved_night(db, id) is some(night) and are_seats_of(night.game, result.seats)
  }

  viewer = viewer_for(user)
  night = viewer.night(db, id)
  table_seats = seats(db, viewer, night.game)
  Board {
    version: version_of(night),
    details: details_of(night),
    phase: night.game.phase,
    host: name_of(db, night.host_id),
    is_mine_to_run: viewer.is_host_of(night),
    may_take_over: viewer.is_admin()
      and not viewer.is_host_of(night)
      and night.game.phase != :closed,
    total: night.game.pot().total,
    reports: open_reports(night, table_seats),
    seats: table_seats,
    winner_id: night.game.winner(),
  }
}

spec fn are_seats_of(game: Game, shown: [Seat]) -> Bool {
  shown.map(seat => seat.id) == game.players and every seat in shown {
    seat.bounty == game.bounty_on(seat.id)
      and seat.banked == game.banked_by(seat.id)
      and seat.place == game.place_of(seat.id)
  }
}

fn seats(db: State, viewer: Viewer, game: Game) -> List<Seat> {
  claim are_seats_of(game, result)

  (points, places, wanted) = (game.pot(), game.places(), most_wanted(game))
  game.players.map(id => Seat {
    id,
    name: name_of(db, id),
    bounty: points.purse(id).bounty,
    banked: points.purse(id).banked,
    reward: reward_for(points.purse(id).bounty),
    knockouts: game.knockouts_by(id),
    out_by: game.victors_over(id).map(victors => names_of(db, victors)),
    place: places.of(id),
    is_me: id == viewer.id,
    is_most_wanted: wanted.has(id),
  })
}

fn open_reports(night: Night, table_seats: [Seat]) -> List<OpenReport> {
  proved require every player in night.game.players { table_seats.any(seat => seat.id == player) }

  night.reports.map(report => OpenReport {
    id: report.knockout.id,
    victim: seat_of(table_seats, report.knockout.victim),
    victors: victors_of(report, table_seats),
    is_disputed: report.is_disputed(),
    waits_for: night.report_naming(report.knockout.victim)
      .map(earlier => seat_of(table_seats, earlier.knockout.victim).name),
  })
}

fn victors_of(report: Report, table_seats: [Seat]) -> List<Victor> {
  proved require table_seats.any(seat => seat.id == report.knockout.victim)
  proved require every id in report.knockout.victors { table_seats.any(seat => seat.id == id) }

  (ids, bounty) = (report.knockout.victors, seat_of(table_seats, report.knockout.victim).bounty)
  List.filled_by(ids.size, at => {
    (seat, won) = (seat_of(table_seats, ids[at]), share_of(bounty, ids.size, at))
    Victor {
      id: seat.id,
      name: seat.name,
      is_me: seat.is_me,
      answer: report.answers[at],
      banks: won.banked,
      adds: won.bounty,
    }
  })
}

fn seat_of(table_seats: [Seat], id: Str) -> Seat {
  proved require table_seats.any(seat => seat.id == id)
  claim never panics
  claim result.id == id

  table_seats.first_where(seat => seat.id == id) else panic("a report only names seated players")
}

// Those with the largest bounty, unless everyone who is still in has the same.
fn most_wanted(game: Game) -> List<Text> {
  (points, survivors) = (game.pot(), game.survivors())
  largest = survivors.map(id => points.purse(id).bounty).max()
  leaders = survivors.filter(id => points.purse(id).bounty == largest)
  if leaders.size < survivors.size { leaders } else { [] }
}
