// One player's record, over every season.
import calls
import fields
import time
import server/backend { User }
import ./access { viewer_for }
import ./account { name_of }
import ./game { Knockout }
import ./night { Night }
import ./state { State }

// How one night went for the player. `place` is none while they're still in.
pub data Outing {
  key id: Text,
  date: time.Date,
  venue: Text,
  place: Int?,
  field_size: Int,
  knockouts: Int,
  banked: Int,
}

// How often the player has knocked someone out, and been knocked out by them.
pub data Rival { key id: Text, name: Text, won: Int = 0, lost: Int = 0 }

pub Outing is fields.Fields
pub Rival is fields.Fields

// `outings` has the latest first, and `rivals` those whom they've met most often.
pub data Profile { name: Text, wins: Int, outings: List<Outing>, rivals: List<Rival> }

export query show(user: User, db: State, id: Text) -> Profile {
  nights = viewer_for(user).nights_played_by(db, id)
  if nights.is_empty() {
    fail calls.not_found("That player hasn't played a night yet.")
  }

  Profile {
    name: name_of(db, id),
    wins: nights.count(night => night.game.winner() == id),
    outings: nights.map(night => outing(night, id)).reversed(),
    rivals: rivals(db, id, nights.flat_map(night => night.game.knockouts)),
  }
}

fn outing(night: Night, player: Str) -> Outing {
  claim result.banked == night.game.banked_by(player)
  claim result.place == night.game.place_of(player)

  Outing {
    id: night.id,
    date: night.date,
    venue: night.place,
    place: night.game.place_of(player),
    field_size: night.game.players.size,
    knockouts: night.game.knockouts_by(player),
    banked: night.game.pot().purse(player).banked,
  }
}

fn rivals(db: State, player: Str, knockouts: [Knockout]) -> List<Rival> {
  var met = Map<Text, Rival>()
  for knockout in knockouts {
    if knockout.victors.has(player) { rival_in(edit met, db, knockout.victim).won += 1 }
    if knockout.victim == player {
      for victor in knockout.victors { rival_in(edit met, db, victor).lost += 1 }
    }
  }

  met.values().sorted_by(rival => -(rival.won + rival.lost))
}

fn rival_in(edit met: Map<Text, Rival>, db: State, id: Str) -> edit Rival {
  met.get_or_insert(id, Rival { id, name: name_of(db, id) })
}
