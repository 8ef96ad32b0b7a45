// The order in which players who are out get their places.
import ./game { Knockout }

// Puts the knockouts in the order of their victims' places, from last upward. Each is placed in its
// turn, but a player's own victims come first, so that a late report can't lift one above them.
pub fn from_last_place(take in_turn: List<Knockout>) -> List<Knockout> {
  var waiting = in_turn, placed = List<Knockout>()
  while not waiting.is_empty() {
    // This ends, since a game's knockouts never go round in a circle.
    var next = 0
    while waiting.find_where(it => it.victor == waiting[next].victim) is some(at) { next = at }
    placed.push(waiting.remove(next))
  }

  placed
}
