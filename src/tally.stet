// Adds up a season from its games.
import ./game { Game }

pub data Tally {
  player: Text,
  by_night: List<Int>,  // what they banked in each game, which is 0 if they missed it
  nights: Int = 0,
  wins: Int = 0,
  knockouts: Int = 0,
}

pub fn Tally.points(self) -> Int { @by_night.sum() }

// Returns one for everyone who has played, with the most points first.
pub fn tallies(games: [Game]) -> List<Tally> {
  var by_player = Map<Text, Tally>()
  for number, game in games {
    (points, winner) = (game.pot(), game.winner())
    for player in game.players {
      edit tally =
        by_player.get_or_insert(player, Tally { player, by_night: List.filled(games.size, 0) })
      tally.by_night[number] = points.purse(player).banked
      tally.nights += 1
      tally.knockouts += game.knockouts_by(player)
      if winner == player { tally.wins += 1 }
    }
  }

  by_player.values().sorted_by(tally => -tally.points())
}

// Players with the same points share a rank.
pub fn Tally.rank_among(self, everyone: [Tally]) -> Int {
  1 + everyone.count(other => other.points() > @points())
}
