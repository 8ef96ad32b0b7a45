// Where a knockout counts among the others. Each has to come before its victors' own, or their
// shares would be left on heads that nobody can win. The proofs that rest on the claims here are in
// game/order_proofs.stet.
import ./game { victims_stay_out_when_joined, Knockout }
import ./places { victims_stay_out, Places }

// Adds a knockout at the end, unless one of its victors is out. It then goes just before the first
// of their knockouts, along with any since then that fed its victim's bounty.
pub fn order_after_adding(earlier: [Knockout], knockout: Knockout) -> List<Knockout> {
  claim never panics
  claim is_permutation(result, earlier + [knockout])
  claim if earlier.all(it => not knockout.victors.has(it.victim)) { result == earlier + [knockout] }

  // Nothing ahead of the victors' own knockouts moves.
  claim every count in 0..=earlier.size {
    if every i in 0..count { not knockout.victors.has(earlier[i].victim) } {
      result[..count] == earlier[..count]
    }
  }

  // Nobody is left making a knockout after their own.
  claim every places: Places {
    if puts_victors_above_victims(places, earlier, knockout) {
      victims_stay_out(result, result.size)
    }
  }

  first = earlier.find_where(it => knockout.victors.has(it.victim)) else earlier.size
  var moved: List<Knockout> = [knockout], passed = List<Knockout>()
  for at in reverse first..earlier.size {
    invariant is_permutation(moved + passed, earlier[at..] + [knockout])
    invariant if at == earlier.size { moved == [knockout] and passed.is_empty() }

    invariant if victims_stay_out(earlier, earlier.size) {
      every done in earlier[..at] {
        passed.all(it => not it.victors.has(done.victim))
          and moved.all(it => it == knockout or not it.victors.has(done.victim))
      }
    }

    // What moves is placed below the victim, so it's never a victor's own knockout.
    invariant every places: Places {
      if puts_victors_above_victims(places, earlier, knockout) {
        moved.all(it => places.rank(it.victim) >= places.rank(knockout.victim))
          and victims_stay_out(moved, moved.size)
          and victims_stay_out(passed, passed.size)
          and every done in moved { passed.all(it => not it.victors.has(done.victim)) }
      }
    }

    if moved.any(it => earlier[at].victors.has(it.victim)) {
      moved.insert(0, earlier[at])
    } else {
      passed.insert(0, earlier[at])
    }
  }

  proof victims_stay_out_when_joined(earlier[..first], moved)
  proof victims_stay_out_when_joined(earlier[..first] + moved, passed)
  earlier[..first] + moved + passed
}

// These places put each earlier victor above their victim, and those of this knockout's victors who
// are out above its own. Also, nobody makes a knockout after their own, or knocks themselves out.
pub spec fn puts_victors_above_victims(
  places: Places,
  earlier: [Knockout],
  knockout: Knockout,
) -> Bool {
  victims_stay_out(earlier, earlier.size)
    and not knockout.victors.has(knockout.victim)
    and every made in earlier {
      made.victors.all(victor => places.rank(victor) < places.rank(made.victim))
        and (not knockout.victors.has(made.victim)
          or places.rank(made.victim) < places.rank(knockout.victim))
    }
}

// Gives the knockout at this position other victors, and moves it as if it were added with them.
pub fn order_after_correcting(knockouts: [Knockout], at: Int, victors: [Text]) -> List<Knockout> {
  require 0 <= at < knockouts.size

  order_after_adding(knockouts[..at], Knockout { ..knockouts[at], victors }) + knockouts[at + 1..]
}
