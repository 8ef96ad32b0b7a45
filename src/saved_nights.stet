// Finds a season's nights by the index, and proves that they're just the ones that a look through
// every row would find. Claims read the saved nights by the spec functions here.
import server/private_rows { Reader }
import ./night { Night }
import ./state { no_season, State }

pub spec fn saved_night(db: State, id: Text) -> Night? {
  stored = try db.nights.row(id)
  stored.read(private_rows.read_as(stored.owner))
}

pub spec fn nights_in(db: State, season: Int) -> [Night] {
  ids_in(db, season).map(id => saved_night(db, id) else never)
}

pub spec fn ids_in(db: State, season: Int) -> [Text] {
  db.nights.entries()
    .map(entry => entry.0)
    .filter(id => (saved_night(db, id)?.season else no_season) == season)
}

pub fn find_ids(db: State, season: Int) -> List<Text> {
  claim is_permutation(result, ids_in(db, season))
  claim every id in result { db.nights.row(id) is not none }

  ids = db.nights.all_with_key(it => it.season, season).keys()
  prove every id: Text { ids.has(id) == ids_in(db, season).has(id) } by {
    index_is_right(db, season, id)
  }

  prove ids.all_distinct(id => id) and ids_in(db, season).all_distinct(id => id)
  proof same_ids(ids, ids_in(db, season))
  ids
}

// On any night, planned or played.
pub fn has_a_seat(db: State, reader: Reader, player: Str) -> Bool {
  db.nights.all().values().any(stored => stored.read(reader)?.game.players.has(player) == true)
}

proof fn index_is_right(db: State, season: Int, id: Text) {
  claim db.nights.rows_with(it => it.season, season).has(id) == ids_in(db, season).has(id)

  spec is_in = saved_night(db, id) is some(night) and (night.season else no_season) == season
  prove ids_in(db, season).has(id) == is_in
  prove db.nights.rows_with(it => it.season, season).has(id) == is_in
}

proof fn same_ids<T: Exact + Equal + Copy>(a: [T], b: [T]) {
  require a.all_distinct(id => id) and b.all_distinct(id => id)
  require a.all(id => b.has(id)) and b.all(id => a.has(id))
  claim is_permutation(a, b)
}
