// Where each player of an evening comes.
import ./game { Knockout }

pub data Places { field_size: Int, from_last: List<Knockout>, sharing_first: List<Text> }

pub fn Places.of(self, player: Str) -> Int? {
  if @from_last.find_where(it => it.victim == player) is some(at) { return @field_size - at }
  if @sharing_first.has(player) { 1 } else { none }
}

// Those who have no place yet are above everyone who has one.
pub spec fn Places.rank(self, player: Str) -> Int { @of(player) else 0 }

// None of the first `count` victims makes a knockout after their own.
pub spec fn victims_stay_out(knockouts: [Knockout], count: Int) -> Bool {
  every i in 0..knockouts.size {
    every j in 0..min(i + 1, count) { not knockouts[i].victors.has(knockouts[j].victim) }
  }
}

// Puts the knockouts in the order of their victims' places, from last upward. Each is placed in its
// turn, but a player's own victims come first, so that a late report can't lift one above them.
pub fn from_last_place(in_turn: [Knockout]) -> List<Knockout> {
  claim is_permutation(result, in_turn)
  claim victims_stay_out(result, result.size)
  claim every i in 0..in_turn.size {
    if victims_stay_out(in_turn, i + 1) { result[i] == in_turn[i] }
  }

  var waiting = in_turn.list(), placed = List<Knockout>()
  while not waiting.is_empty() {
    invariant is_permutation(placed + waiting, in_turn)
    invariant victims_stay_out(placed, placed.size)  // Nobody is placed before their own victims.
    invariant every done in placed { waiting.all(it => not it.victors.has(done.victim)) }
    invariant if victims_stay_out(in_turn, placed.size) { waiting == in_turn[placed.size..] }

    // Until a report comes late, the order is that of the turns.
    invariant every i in 0..placed.size {
      if victims_stay_out(in_turn, i + 1) { placed[i] == in_turn[i] }
    }

    // This ends, since a game's knockouts never go round in a circle.
    var next = 0
    while waiting.find_where(it => it.victors.has(waiting[next].victim)) is some(at) {
      invariant if victims_stay_out(in_turn, placed.size + 1) { next == 0 }

      next = at
    }

    placed.push(waiting.remove(next))
  }

  placed
}
