// Whom the host can name in place of a knockout's victors, by a correction or by settling a report.
part of game

// ## Who can be named

// They have a seat, and were still in when the knockout at this position counted, or else are
// placed above its victim.
spec fn Game.could_have_made(self, at: Int, player: Str) -> Bool {
  require 0 <= at < @knockouts.size

  victim = @knockouts[at].victim
  was_in = every i in 0..at { @knockouts[i].victim != player }
  is_above = @place_of(player) is some(own) and @place_of(victim) is some(theirs) and own < theirs
  @players.has(player) and player != victim and (was_in or is_above)
}

spec fn Game.could_have_shared(self, at: Int, victors: [Text]) -> Bool {
  require 0 <= at < @knockouts.size

  not victors.is_empty()
    and are_distinct(victors)
    and every victor in victors { @could_have_made(at, victor) }
}

// Those who went out before the knockout at this position, both by when theirs counted and by
// place.
fn Game.out_by_then(self, at: Int) -> List<Text> {
  require 0 <= at < @knockouts.size
  claim every player in @players {
    @could_have_made(at, player) == (player != @knockouts[at].victim and not result.has(player))
  }

  claim not result.has(@knockouts[at].victim)

  proof who_has_a_place(self, @knockouts[at].victim)
  prove every earlier in @knockouts[..at] {
    @place_of(earlier.victim) is not none
      and @place_of(earlier.victim) != @place_of(@knockouts[at].victim)
  } by {
    who_has_a_place(self, earlier.victim)
    none_who_are_out_share_a_place(self, earlier.victim, @knockouts[at].victim)
  }

  places = @places()
  victims_place = places.of(@knockouts[at].victim) else panic("everyone who is out has a place")
  @knockouts[..at]
    .map(it => it.victim)
    .filter(id => places.of(id) is some(own) and own > victims_place)
}

// Everyone to whom this knockout can be corrected, in the order of their seats.
pub fn Game.possible_victors(self, knockout_id: Str) -> List<Text> {
  spec position = @knockouts.find_where(it => it.id == knockout_id)
  claim every player: Text {
    result.has(player) == (position is some(i) and @could_have_made(i, player))
  }

  at = @knockouts.find_where(it => it.id == knockout_id) else return []
  too_early = @out_by_then(at)
  @players.filter(player => player != @knockouts[at].victim and not too_early.has(player))
}

// ## Correcting a knockout

// Gives a knockout other victors, and returns it as it was.
pub fn Game.correct(edit self, knockout_id: Str, victors: [Text]) -> Knockout {
  proved require are_in_seat_order(@players, victors)
  spec was = old @knockouts
  spec position = was.find_where(it => it.id == knockout_id)
  claim succeeds
    == (old @phase == :playing and position is some(i) and (old self).could_have_shared(i, victors))

  claim if fails { identical(self, old self) }
  claim identical(self, Game { ..old self, knockouts: @knockouts })
  claim if succeeds {
    position is some(i)
      and result == was[i]
      and @knockouts == order_after_correcting(was, i, victors)
  }

  // Every knockout keeps its victim and its turn, and none moves unless a victor's own was earlier.
  claim if succeeds and position is some(i) {
    in_place = was[..i] + [Knockout { ..was[i], victors }] + was[i + 1..]
    is_permutation(@knockouts, in_place)
      and (was[..i].any(it => victors.has(it.victim)) or @knockouts == in_place)
  }

  // Nobody comes back in, or goes out.
  claim every player: Text { @is_out(player) == (old self).is_out(player) }

  @check_phase(:playing)
  at = @knockouts.find_where(it => it.id == knockout_id) else fail Refusal.does_not_count
  knockout = copy @knockouts[at]
  @reassign(at, victors)
  knockout
}

// What a correction does, once it has found the knockout. That moves if a victor went out earlier.
fn Game.reassign(edit self, at: Int, victors: [Text]) {
  proved require @phase is :playing and 0 <= at < @knockouts.size
  proved require are_in_seat_order(@players, victors)
  claim succeeds == (old self).could_have_shared(at, victors)
  claim if succeeds {
    @knockouts == order_after_correcting(old @knockouts, at, victors)
  } else {
    identical(self, old self)
  }

  claim identical(self, Game { ..old self, knockouts: @knockouts })
  claim every player: Text { @is_out(player) == (old self).is_out(player) }

  too_early = @out_by_then(at)
  for victor in victors {
    if not @players.has(victor) { fail Refusal.not_seated(victor) }
    if too_early.has(victor) { fail Refusal.out_by_then(victor) }
  }

  Knockout { ..@knockouts[at], victors }.check_is_well_formed()
  proof new_victors_are_fair(self, at, victors)
  @knockouts = order_after_correcting(@knockouts, at, victors)
}

// ## Settling a report

// A report's victim has no place until it counts. So whom the host can name for it is asked of this
// copy of the game, in which it has counted as it stands.
pub fn Game.if_counted(self, report: Knockout) -> Game {
  proved require are_in_seat_order(@players, report.victors)

  var game = copy self
  game.knock_out(report)
  game
}

// The game once a report is settled for someone who is out. Only a correction can name them, so the
// report counts as it stands and is corrected at once.
pub fn Game.counted_and_corrected(self, report: Knockout, victors: [Text]) -> Game {
  proved require are_in_seat_order(@players, report.victors)
  proved require are_in_seat_order(@players, victors)
  claim succeeds == @could_settle(report, victors)
  claim if succeeds {
    result.knockouts == order_after_adding(@knockouts, Knockout { ..report, victors })
      and result.only_puts_out(report.victim, self)
  }

  var game = @if_counted(report)

  // `out_by_then` speaks of "that knockout", but the host is looking at a report. So they read what
  // anyone does who names a player who is out, which says that an undo would bring them back.
  game.reassign(@knockouts.size, victors) catch :out_by_then(victor) {
    fail Refusal.already_out(victor)
  }

  game
}

// These two are for claims. They're opaque because the proof of `State.rules` meets them on
// `Night.settle`, doesn't need what's in them, and runs out of search if it looks.

// A report can be settled for those to whom it could be corrected if it counted as it stands.
pub spec fn Game.could_settle(self, report: Knockout, victors: [Text]) -> Bool {
  opaque

  require are_in_seat_order(@players, report.victors)

  counted(self, report) is some(as_it_stands)
    and as_it_stands.could_have_shared(@knockouts.size, victors)
}

// This player is out now, and is placed by their turn. Nothing has changed but the knockouts.
pub spec fn Game.only_puts_out(self, victim: Str, before: Game) -> Bool {
  opaque

  by_turn = before.placed_by_turn + 1
  identical(self, Game { ..before, knockouts: @knockouts, placed_by_turn: by_turn })
    and every player: Text {
      @is_out(player) == (before.is_out(player) or player == victim)
    }
}
