// The points of one evening, and the only two ways in which they move.

// The bounty that every player starts with.
pub type Stake = Int where 1 <= it <= 100_000, "Choose a whole number of points, from 1 to 100,000."

// `bounty` is on the player's head, and `banked` is theirs for the season.
pub data Purse { bounty: Int, banked: Int = 0 }

pub type Pot { pub readonly purses: Map<Text, Purse>, pub readonly total: Int }
  // Bounties and banked points always add up to what the evening started with.
  claim @purses.values().sum(purse => purse.bounty + purse.banked) == @total
  claim every _, purse in @purses { purse.bounty >= 0 and purse.banked >= 0 }

pub fn are_distinct(players: [Text]) -> Bool {
  every i in 0..players.size {
    every j in 0..i { players[j] != players[i] }
  }
}

pub fn Pot.new(players: [Text], stake: Stake) -> Pot {
  claim every player in players { result.purses.get(player) == Purse { bounty: stake } }
  claim every player, _ in result.purses { players.has(player) }
  claim if are_distinct(players) { result.total == stake * players.size }

  var purses = Map<Text, Purse>()
  for player in players { purses[player] = Purse { bounty: stake } }
  total = stake * purses.size
  Pot { purses, total }
}

// What a sole victor banks of a bounty. It rounds down, so that an odd point stays in play.
pub fn reward_for(bounty: Int) -> Int { bounty / 2 }

// What one of a knockout's victors gets. `at` is their position among them, counting from 0.
pub fn share_of(bounty: Int, victor_count: Int, at: Int) -> Purse {
  require 0 <= at < victor_count

  share = bounty / victor_count
  left_over = if at < bounty % victor_count { 1 } else { 0 }
  Purse { bounty: share - reward_for(share) + left_over, banked: reward_for(share) }
}

pub fn Pot.purse(self, player: Str) -> Purse {
  // The code and the other claims both call this, so only these would notice a mistake in it.
  claim every owner, purse in @purses { owner != player or result == purse }
  claim @purses.has(player) or (result.bounty == 0 and result.banked == 0)

  @purses.get(player) else Purse { bounty: 0 }
}

// Points that are left over from the division go to the victors who are listed first.
pub fn Pot.knock_out(edit self, victim: Str, victors: [Text]) {
  require not victors.is_empty() and are_distinct(victors) and not victors.has(victim)
  spec prize = old @purse(victim).bounty
  spec share = prize / victors.size

  // Each victor gets their share in two halves, and any odd points go on their head.
  claim every at in 0..victors.size {
    (held, now) = ((old self).purse(victors[at]), @purse(victors[at]))
    now.banked == held.banked + share / 2
      and now.bounty
        == held.bounty + (share + 1) / 2 + if at < prize % victors.size { 1 } else { 0 }
  }

  claim @purse(victim) == Purse { bounty: 0, banked: old @purse(victim).banked }
  claim every other: Text {
    other == victim or victors.has(other) or @purse(other) == (old self).purse(other)
  }

  // Nobody ever loses a point that they've banked.
  claim every player: Text { @purse(player).banked >= (old self).purse(player).banked }
  claim @total == old @total
  claim every player, _ in @purses {
    (old @purses).has(player) or player == victim or victors.has(player)
  }

  bounty = @purse(victim).bounty
  for done, victor in victors {
    invariant @total == old @total
    invariant every player, _ in @purses {
      (old @purses).has(player) or player == victim or victors.has(player)
    }

    invariant @purse(victim).bounty == prize - done * share - min(done, prize % victors.size)
    invariant @purse(victim).banked == old @purse(victim).banked
    invariant every at in 0..done {
      (held, now) = ((old self).purse(victors[at]), @purse(victors[at]))
      now.banked == held.banked + share / 2
        and now.bounty
          == held.bounty + (share + 1) / 2 + if at < prize % victors.size { 1 } else { 0 }
    }

    invariant every other: Text {
      other == victim or victors[..done].has(other) or @purse(other) == (old self).purse(other)
    }

    @hand_over(victim, victor, share_of(bounty, victors.size, done))
  }
}

fn Pot.hand_over(edit self, victim: Str, victor: Str, won: Purse) {
  require victim != victor and won.bounty >= 0 and won.banked >= 0
  require won.bounty + won.banked <= @purse(victim).bounty

  (lost, held) = (@purse(victim), @purse(victor))
  @purses[victim] = Purse { ..lost, bounty: lost.bounty - won.bounty - won.banked }
  @purses[victor] = Purse { bounty: held.bounty + won.bounty, banked: held.banked + won.banked }
}

// At the end of the night, whoever still has a bounty banks it.
pub fn Pot.bank_own(edit self, player: Str) {
  spec held = old @purse(player)
  claim @purse(player).bounty == 0 and @purse(player).banked == held.banked + held.bounty
  claim every other: Text { other == player or @purse(other) == (old self).purse(other) }
  claim @total == old @total

  purse = @purse(player)
  @purses[player] = Purse { bounty: 0, banked: purse.banked + purse.bounty }
}
