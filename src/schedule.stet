// The league's calendar.
import server/backend { User }
import ./access { Viewer, viewer_for }
import ./account { name_of }
import ./night { Night }
import ./planning { Details, details_of }
import ./state { State }

// A night, as a list shows it.
pub data Listing {
  key id: Text,
  details: Details,
  host: Text,
  players: List<Text>,
  still_in: Int,
  has_my_seat: Bool,
  awaits_my_answer: Bool,
  winner: Text?,
  my_points: Int,
}

// `results` has this season's closed nights, with the latest first.
pub data Calendar { in_play: List<Listing>, planned: List<Listing>, results: List<Listing> }

export query calendar(user: User, db: State) -> Calendar {
  viewer = viewer_for(user)
  played = viewer.nights_of_season(db, db.season)
  Calendar {
    in_play: listings(db, viewer, played.filter(night => night.game.phase is :playing)),
    planned: listings(db, viewer, viewer.planned_nights(db)),
    results: listings(db, viewer, played.filter(night => night.game.phase is :closed)).reversed(),
  }
}

pub fn listings(db: State, viewer: Viewer, nights: [Night]) -> List<Listing> {
  nights.map(night => Listing {
    id: night.id,
    details: details_of(night),
    host: name_of(db, night.host_id),
    players: night.game.players.map(id => Text(name_of(db, id))),
    still_in: night.game.survivors().size,
    has_my_seat: night.game.players.has(viewer.id),
    awaits_my_answer: night.reports.any(it => it.answer_of(viewer.id) == :unanswered),
    winner: night.game.winner().map(id => Text(name_of(db, id))),
    my_points: night.game.pot().purse(viewer.id).banked,
  })
}
