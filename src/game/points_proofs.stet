// What's proved about the points, beyond the claims on the functions that move them.
part of game

// ## A split

// However a bounty is divided, its victors get exactly all of it, and none can feel cheated.
pub proof fn a_split_is_whole_and_even(before: Game, after: Game, knockout: Knockout) {
  require before.phase is :playing and after.phase is :playing
  require after.players == before.players and after.stake == before.stake
  require after.knockouts == before.knockouts + [knockout]
  claim knockout.victors.sum(it => banked(before, after, it) + added(before, after, it))
    == before.bounty_on(knockout.victim)
  claim every one in knockout.victors {
    every other in knockout.victors {
      banked(before, after, one) == banked(before, after, other)
        and added(before, after, one) - added(before, after, other) <= 1
    }
  }

  spec victors = knockout.victors
  spec prize = before.bounty_on(knockout.victim)
  prove after.knockouts[before.knockouts.size] == knockout
  prove after.knockouts[..after.knockouts.size - 1] == before.knockouts
  prove every at in 0..victors.size {
    banked(before, after, victors[at]) + added(before, after, victors[at])
      == prize / victors.size + if at < prize % victors.size { 1 } else { 0 }
  } by {
    prove victors.find(victors[at]) == at
    prove before.players.has(victors[at]) and victors[at] != knockout.victim
    prove banked(before, after, victors[at]) == prize / victors.size / 2
  }

  shares_add_up(prize, victors, it => banked(before, after, it) + added(before, after, it))
}

proof fn shares_add_up(prize: Int, victors: [Text], gain: fn(Text) -> Int) {
  require prize >= 0 and victors.size > 0
  require every at in 0..victors.size {
    gain(victors[at]) == prize / victors.size + if at < prize % victors.size { 1 } else { 0 }
  }

  claim victors.sum(gain) == prize

  prove every done in 0..=victors.size {
    victors[..done].sum(gain) == done * (prize / victors.size) + min(done, prize % victors.size)
  }
}

spec fn banked(before: Game, after: Game, player: Str) -> Int {
  after.banked_by(player) - before.banked_by(player)
}

spec fn added(before: Game, after: Game, player: Str) -> Int {
  after.bounty_on(player) - before.bounty_on(player)
}

// ## An undo

// A knockout that has just counted can always be undone, which leaves no trace in the game.
pub proof fn undo_puts_the_game_back(before: Game, knockout: Knockout) {
  require are_in_seat_order(before.players, knockout.victors)
  claim identical(counted_and_undone(before, knockout), some(before))
}

// Only the claim above calls this.
fn counted_and_undone(take game: Game, knockout: Knockout) -> Game? {
  proved require are_in_seat_order(game.players, knockout.victors)

  game.knock_out(knockout) catch _ { return game }
  _ = game.undo(knockout.id) catch _ { return none }
  game
}

// ## Corrections

// However a game in play has been corrected or ruled on, each of its knockouts would have been
// accepted as it now stands, one after another from the start, and would have given everyone the
// same points.
pub proof fn corrections_leave_no_trace_in_the_points(game: Game, player: Str) {
  require game.phase is :playing
  claim played_again(game) is some(again) and again.pot().purse(player) == game.pot().purse(player)
}

// Only the claim above calls this.
fn played_again(game: Game) -> Game? {
  claim result is some(again)
    and again.phase is :playing
    and (again.stake, again.players, again.knockouts) == (game.stake, game.players, game.knockouts)

  var again = Game { stake: game.stake, phase: :playing, players: game.players }
  for done, knockout in game.knockouts {
    invariant again.phase is :playing
      and again.stake == game.stake
      and again.players == game.players
    invariant again.knockouts == game.knockouts[..done]

    again.knock_out(knockout) catch _ { return none }
  }

  again
}
