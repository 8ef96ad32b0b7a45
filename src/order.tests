// Where a knockout counts once the host has named other victors. slow_answers.tests has the scenes.
import random
import ./drawn_nights { confirmed_in_any_order, draw_reports, knockout_for }
import ./game { Refusal }
import ./model { Deed, order_with_victors }
import ./night { Night }
import ./sample_nights { by_host, confirm_each, forget_turns, night_with_reports, places_in }

fn draw_others(edit dice: random.Rng, seats: Int, victim: Int) -> List<Int> {
  others = List.filled_by(1 + dice.below(3), _ => (victim + 1 + dice.below(seats - 1)) % seats)
  Set.of(others).keys().sorted()
}

fn expect_as_if_named_at_first(edit dice: random.Rng, night: Night, counted: [Deed]) {
  (at_first, _) = confirmed_in_any_order(edit dice, night.game.players.size, counted)
  expect night.game.pot() == at_first.game.pot() and places_in(night) == places_in(at_first)
  expect night.game.knockouts == counted.map(knockout_for)
}

test "in whatever order they counted, a knockout can go to anyone above its victim" (seed: u32) {
  var dice = random.new(seed)
  seats = 3 + dice.below(10)
  reports = draw_reports(edit dice, seats)
  var (night, counted) = confirmed_in_any_order(edit dice, seats, reports)
  for _ in 0..10 {
    at = dice.below(counted.size)
    victors = draw_others(edit dice, seats, counted[at].victim)
    named = knockout_for(Deed { ..counted[at], victors })
    if order_with_victors(counted, at, victors, seats) is some(order) {
      night.correct(by_host, named.id, named.victors)
      counted = order
    } else {
      expect night.correct(by_host, named.id, named.victors) fails Refusal.out_by_then(_)
    }

    expect_as_if_named_at_first(edit dice, night, counted)
  }
}

test "however late it's settled, a report can go to anyone above its victim" (seed: u32) {
  var dice = random.new(seed)
  seats = 3 + dice.below(10)
  var reports = draw_reports(edit dice, seats)

  // Any report that only names the winner can be left until the others have counted.
  left = reports.remove(reports.find_where(deed => deed.victim == 1) else never)
  (others, counted) = confirmed_in_any_order(edit dice, seats, reports)
  for _ in 0..10 {
    var night = copy others
    night.report(knockout_for(left))
    victors = draw_others(edit dice, seats, left.victim)
    named = knockout_for(Deed { ..left, victors })
    order = order_with_victors(counted + [left], counted.size, victors, seats) else {
      expect night.settle(by_host, knockout_for(left), named.victors) fails Refusal.already_out(_)
      continue
    }

    night.settle(by_host, knockout_for(left), named.victors)
    expect_as_if_named_at_first(edit dice, night, order)

    // The entry has the bounty that was on the victim's head where the knockout now counts.
    var then = copy night.game
    while then.is_out(named.victim) { _ = then.undo(then.knockouts.last()?.id else never) }
    bounty = then.pot().purse(named.victim).bounty
    expect night.story.last()?.event
      == if victors == [0] { :ruled(named, bounty) } else { :ruled_earlier(named, bounty) }
  }
}

test "nothing moves ahead of a knockout that was placed by the order of counting" {
  var night = night_with_reports(["ann", "bo", "cy", "hal"], ["ann hal", "bo hal", "cy hal"])
  confirm_each(edit night, ["cy"])
  forget_turns(edit night)
  confirm_each(edit night, ["bo", "ann"])
  expect night.correct(by_host, "0", ["cy"]) fails Refusal.out_by_then("cy")
  night.correct(by_host, "0", ["bo"])
  expect night.game.knockouts.map(it => it.victim) == ["cy", "ann", "bo"]
  expect places_in(night) == [3, 2, 4]
}
