// Where a knockout counts among the others. Each has to come before its victors' own, or their
// shares would be left on heads that nobody can win.
import ./game { Knockout }

// Adds a knockout at the end, unless one of its victors is out. It then goes just before the first
// of their knockouts, along with any since then that fed its victim's bounty.
pub fn with_knockout(earlier: [Knockout], knockout: Knockout) -> List<Knockout> {
  first = earlier.find_where(it => knockout.victors.has(it.victim)) else earlier.size
  between = earlier[first..]
  feeding = feeding_into(knockout.victim, between)
  earlier[..first]
    + between.filter(it => feeding.has(it.victim))
    + [knockout]
    + between.filter(it => not feeding.has(it.victim))
}

// This player, those whom they knocked out, those whom any of them knocked out, and so on.
fn feeding_into(player: Str, knockouts: [Knockout]) -> Set<Text> {
  var found = Set<Text>()
  found.add(player)
  for knockout in reverse knockouts {
    if knockout.victors.any(victor => found.has(victor)) { found.add(knockout.victim) }
  }

  found
}

// Gives the knockout at this position other victors.
pub fn with_victors(knockouts: [Knockout], at: Int, victors: [Text]) -> List<Knockout> {
  require 0 <= at < knockouts.size

  with_knockout(knockouts[..at], Knockout { ..knockouts[at], victors }) + knockouts[at + 1..]
}
