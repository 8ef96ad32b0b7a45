// Adds up a season from its games.
import ./game { Game }

pub data Tally {
  player: Text,
  by_night: List<Int>,  // what they banked in each game, which is 0 if they missed it
  nights: Int = 0,
  wins: Int = 0,
  knockouts: Int = 0,
}

pub fn Tally.points(self) -> Int { @by_night.sum() }

// Returns one for everyone who has played, with the most points first.
pub fn tallies(games: [Game]) -> List<Tally> {
  claim every tally in result {
    tally.by_night == games.map(game => game.banked_by(tally.player))
  }

  // Nobody who has played is left out, or listed twice.
  claim every game in games {
    every player in game.players { result.any(tally => tally.player == player) }
  }

  claim every i in 0..result.size {
    every j in 0..i { result[j].player != result[i].player }
  }

  claim every i in 1..result.size { result[i - 1].points() >= result[i].points() }

  tallies_by_player(games).values().sorted_by(tally => -tally.points())
}

fn tallies_by_player(games: [Game]) -> Map<Text, Tally> {
  claim every player, tally in result { tally.is_right_up_to(games.size, games, player) }
  claim every game in games {
    every player in game.players { result.has(player) }
  }

  var by_player = Map<Text, Tally>()
  for number, game in games {
    invariant every player, tally in by_player { tally.is_right_up_to(number, games, player) }
    invariant every i in 0..number {
      every player in games[i].players { by_player.has(player) }
    }

    (points, winner) = (game.pot(), game.winner())
    for seat, player in game.players {
      invariant every other, tally in by_player {
        done = if game.players[..seat].has(other) { number + 1 } else { number }
        tally.is_right_up_to(done, games, other)
      }

      invariant every i in 0..number {
        every other in games[i].players { by_player.has(other) }
      }

      invariant every i in 0..seat { by_player.has(game.players[i]) }

      edit tally =
        by_player.get_or_insert(player, Tally { player, by_night: List.filled(games.size, 0) })
      tally.by_night[number] = points.purse(player).banked
      tally.nights += 1
      tally.knockouts += game.knockouts_by(player)
      if winner == player { tally.wins += 1 }
    }
  }

  by_player
}

// It's this player's tally, and has their points from the first `done` games.
spec fn Tally.is_right_up_to(self, done: Int, games: [Game], player: Str) -> Bool {
  @player == player and @by_night.size == games.size and every i in 0..games.size {
    @by_night[i] == if i < done { games[i].banked_by(player) } else { 0 }
  }
}

// Players with the same points share a rank.
pub fn Tally.rank_among(self, everyone: [Tally]) -> Int {
  1 + everyone.count(other => other.points() > @points())
}
