// Works out everyone's points from a game's knockouts.
part of game

pub fn Game.pot(self) -> Pot {
  spec in_play = @pot_in_play()
  claim result.total == @stake * @players.size
  claim if @phase is :closed {
    every player in @players {
      result.purse(player).bounty == 0
        and result.purse(player).banked
          == in_play.purse(player).banked + in_play.purse(player).bounty
    }
  } else {
    identical(result, in_play)
  }

  claim every player: Text {
    result.purse(player).bounty == @bounty_on(player)
      and result.purse(player).banked == @banked_by(player)
  }

  var points = @pot_in_play()
  if @phase is :closed {
    for player in @players {
      invariant every owner, _ in points.purses { @players.has(owner) }

      points.bank_own(player)
    }
  }

  points
}

// Everyone's points before the close, which is when the last player banks their own bounty.
fn Game.pot_in_play(self) -> Pot {
  claim result.total == @stake * @players.size
  claim if @knockouts.is_empty() {
    every player in @players { result.purse(player) == Purse { bounty: @stake } }
  }

  // Each bounty goes to the players who won it.
  claim every player in @players {
    result.purse(player).bounty == bounty_after(@knockouts, @stake, player)
      and result.purse(player).banked == winnings_after(@knockouts, @stake, player)
  }

  // Every point is with a player, and none is left on the head of someone who is out.
  claim every player, _ in result.purses { @players.has(player) }
  claim every knockout in @knockouts { result.purse(knockout.victim).bounty == 0 }

  var points = Pot(@players, @stake)
  for done, knockout in @knockouts {
    invariant every i in 0..done { points.purse(@knockouts[i].victim).bounty == 0 }
    invariant every player in @players {
      points.purse(player).bounty == bounty_after(@knockouts[..done], @stake, player)
        and points.purse(player).banked == winnings_after(@knockouts[..done], @stake, player)
    }

    points.knock_out(knockout.victim, knockout.victors)
  }

  points
}

// ## What claims say of the points

// A player's points, as claims speak of them. `pot` is proved to give these.
pub spec fn Game.bounty_on(self, player: Str) -> Int {
  if @phase is :closed or not @players.has(player) { return 0 }
  bounty_after(@knockouts, @stake, player)
}

pub spec fn Game.banked_by(self, player: Str) -> Int {
  if not @players.has(player) { return 0 }
  own_bounty = if @phase is :closed { bounty_after(@knockouts, @stake, player) } else { 0 }
  winnings_after(@knockouts, @stake, player) + own_bounty
}

// What's on a seated player's head after these knockouts, as NOTES.md tells it. This and
// `winnings_after` judge the Pot, so they mustn't use it.
spec fn bounty_after(knockouts: [Knockout], stake: Int, player: Str) -> Int {
  claim stake < 0 or result >= 0

  latest = knockouts.last() else return stake
  earlier = knockouts[..knockouts.size - 1]
  if player == latest.victim { return 0 }

  held = bounty_after(earlier, stake, player)
  at = latest.victors.find(player) else return held
  (prize, ways) = (bounty_after(earlier, stake, latest.victim), latest.victors.size)
  held + (prize / ways + 1) / 2 + if at < prize % ways { 1 } else { 0 }
}

// What a player has banked from these knockouts.
spec fn winnings_after(knockouts: [Knockout], stake: Int, player: Str) -> Int {
  latest = knockouts.last() else return 0
  earlier = knockouts[..knockouts.size - 1]
  held = winnings_after(earlier, stake, player)
  if not latest.victors.has(player) { return held }
  held + bounty_after(earlier, stake, latest.victim) / latest.victors.size / 2
}
