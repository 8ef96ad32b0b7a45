// Nights whose reports are drawn at random, and confirmed in a random order. Players are named by
// their seats, as in the model.
import random
import ./game { Knockout }
import ./model { Deed }
import ./night { Night }
import ./sample_nights { confirm_all, night_in_play }

// Everyone but the first seat names one to three players in earlier ones, and they report in any
// order.
pub fn draw_reports(edit dice: random.Rng, seats: Int) -> List<Deed> {
  var victims = List.filled_by(seats - 1, i => i + 1)
  dice.shuffle(edit victims)
  List.filled_by(victims.size, turn => Deed {
    id: turn.zero_pad(2),  // The server's ids sort in the order that they're made, too.
    victim: victims[turn],
    victors: Set.of(List.filled_by(1 + dice.below(3), _ => dice.below(victims[turn]))).keys(),
    turn,
  })
}

pub fn knockout_for(deed: Deed) -> Knockout {
  Knockout {
    id: deed.id,
    victim: "{deed.victim}",
    victors: deed.victors.sorted().map(seat => Text("{seat}")),
  }
}

// `open` and `counted` are the night's reports and knockouts, as the model has them.
pub data DrawnNight { night: Night, open: List<Deed>, counted: List<Deed> = [] }

// The reports are made in their turns, and nobody has answered yet.
pub fn DrawnNight.new(seats: Int, reports: [Deed]) -> DrawnNight {
  var night = night_in_play(List.filled_by(seats, seat => Text("{seat}")), 1001)
  open = reports.sorted_by(deed => deed.turn)
  for deed in open { night.report(knockout_for(deed)) }
  DrawnNight { night, open }
}

// Confirms one of the reports that wait for no other.
pub fn DrawnNight.confirm_any(edit self, edit dice: random.Rng) {
  var at = dice.below(@open.size)
  while @open.any(it => it.victors.has(@open[at].victim)) { at = dice.below(@open.size) }
  confirm_all(edit @night, knockout_for(@open[at]))
  @counted.push(@open.remove(at))
}

pub fn confirmed_in_any_order(
  edit dice: random.Rng,
  seats: Int,
  reports: [Deed],
) -> (Night, List<Deed>) {
  var drawn = DrawnNight(seats, reports)
  while not drawn.open.is_empty() { drawn.confirm_any(edit dice) }
  (drawn.night, drawn.counted)
}
