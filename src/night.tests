import random
import ./game { as_once_saved, out, split }
import ./model { Deed, order_with_victors, places_after }
import ./sample_nights {
  by_host, confirm_all, confirm_each, night_in_play, night_with_reports, places_in, signed,
}

test "a player's own knockout waits for the one that they made" {
  var night = night_in_play(["ann", "bo", "cy"])
  night.report(out("bo", "cy"))
  night.report(out("ann", "bo"))
  expect night.confirm(signed("cy"), out("bo", "cy")) fails Refusal.settle_first("ann")

  night.confirm(signed("bo"), out("ann", "bo"))
  night.confirm(signed("cy"), out("bo", "cy"))
  expect night.story.last()?.event == :confirmed(out("bo", "cy"), 38)
}

test "reports can't go round in a circle" {
  var night = night_in_play(["ann", "bo", "cy", "di"])
  night.report(out("ann", "bo"))
  expect night.report(out("bo", "ann")) fails Refusal.went_out_earlier("ann")
  night.report(out("bo", "cy"))
  expect night.report(out("cy", "ann")) fails Refusal.went_out_earlier("ann")
  night.report(out("cy", "di"))
}

test "a circle of the whole table is refused, whichever report comes last" {
  size = each(2..=9)
  last = each(0..size)
  var night = night_in_play(List.filled_by(size, seat => Text("{seat}")))
  circle = List.filled_by(size, seat => out("{seat}", "{(seat + 1) % size}"))
  for seat, knockout in circle {
    if seat != last { night.report(knockout) }
  }

  expect night.report(circle[last]) fails Refusal.went_out_earlier(_)
}

// Each digit of `choices` says whom one player names, or that they name nobody if it's their own.
// Renumbering the seats gives every other order of reporting, so one order is enough.
test "of all that six players could report, only a circle is refused, and the rest can count" {
  players = List.filled_by(6, seat => Text("{seat}"))
  for choices in 0..6.pow(6) {
    var night = night_in_play(players), named = Map<Int, Int>()
    for victim in 0..6 {
      victor = choices / 6.pow(victim) % 6
      if victor == victim { continue }

      var last_in = victor
      while named.get(last_in) is some(next) { last_in = next }
      reporting = out(players[victim], players[victor])
      if last_in == victim {
        expect night.report(reporting) fails Refusal.went_out_earlier(_)
      } else {
        night.report(reporting)
        named[victim] = victor
      }
    }

    for _ in 0..named.size {
      ready = night.reports.first_where(it => night.report_naming(it.knockout.victim) is none)
      knockout = copy (ready else panic("the reports wait for each other")).knockout
      confirm_all(edit night, knockout)
    }

    expect night.reports.is_empty() and night.game.knockouts.size == named.size
  }
}

// Each digit of `choices` has a bit for each player whom one player names.
test "of all the split pots that four players could report, only a circle is refused" {
  players = List.filled_by(4, seat => Text("{seat}"))
  for choices in 0..16.pow(4) {
    named = List.filled_by(4, victim => {
      digit = choices / 16.pow(victim) % 16
      List.filled_by(4, seat => seat).filter(seat => ((digit >> seat) & 1) == 1)
    })

    if any seat in 0..4 { named[seat].has(seat) } { continue }

    var night = night_in_play(players), accepted = List.filled<List<Int>>(4, [])
    for victim, victors in named {
      if victors.is_empty() { continue }
      reporting = split(players[victim], victors.map(seat => players[seat]))
      if victors.any(victor => leads_to(accepted, victor, victim)) {
        expect night.report(reporting) fails Refusal.went_out_earlier(_)
      } else {
        night.report(reporting)
        accepted[victim] = victors
      }
    }

    for _ in 0..night.reports.size {
      ready = night.reports.first_where(it => night.report_naming(it.knockout.victim) is none)
      knockout = copy (ready else panic("the reports wait for each other")).knockout
      confirm_all(edit night, knockout)
    }

    expect night.game.knockouts.size == accepted.count(victors => not victors.is_empty())
  }
}

fn leads_to(named: [List<Int>], from: Int, to: Int) -> Bool {
  from == to or named[from].any(next => leads_to(named, next, to))
}

test "an open report stops a second one, a reopening and a close" {
  var night = night_in_play(["ann", "bo", "cy"])
  night.report(out("ann", "bo"))
  expect night.report(out("ann", "cy")) fails Refusal.already_reported("ann")
  expect night.reopen_seats(by_host) fails Refusal.play_has_begun
  expect night.close(by_host) fails Refusal.settle_first("ann")
}

test "a settlement that has two faults is refused for the first, and changes nothing" {
  var night = night_with_reports(["ann", "bo", "cy", "di", "hal"], ["di hal", "bo hal", "cy hal"])
  confirm_each(edit night, ["di", "cy"])
  (bos, before) = (copy night.reports[0].knockout, copy night)
  expect night.settle(by_host, bos, ["di", "ed"]) fails Refusal.already_out("di")
  expect night.settle(by_host, bos, ["bo", "cy", "ed"]) fails Refusal.not_seated("ed")
  expect night.settle(by_host, bos, ["bo", "cy", "cy"]) fails Refusal.own_victim
  expect night == before

  // While it waits, the victors are only looked at first if none of them is out.
  night.report(out("ann", "bo"))
  expect night.settle(by_host, bos, ["hal", "hal"]) fails Refusal.named_twice
  expect night.settle(by_host, bos, ["cy", "cy"]) fails Refusal.settle_first("ann")
  expect night.settle(by_host, bos, ["di"]) fails Refusal.settle_first("ann")
}

// ## Places

test "a player's victims are placed in their turns, each just after their own victims" {
  reports = ["ann hal", "di cy", "bo ann", "cy ann"]
  var night = night_with_reports(["ann", "bo", "cy", "di", "hal"], reports)
  confirm_each(edit night, ["di", "cy", "bo", "ann"])
  expect places_in(night) == [2, 5, 3, 4]
}

test "a night that was closed while places went by the order of counting keeps them" {
  var night = night_with_reports(["hal", "ann", "bo", "cy"], ["ann bo", "cy hal"], stake: 100)
  confirm_each(edit night, ["cy", "ann"])
  night.close(by_host)
  night.game = as_once_saved(night.game)
  expect places_in(night) == [1, 3, 1, 4]
  expect night.game.players.map(player => night.game.pot().purse(player).banked) == [200, 0, 200, 0]
}

test "a night that was in play then keeps the places so far, and its open reports their turns" {
  reports = ["ann hal", "bo hal", "cy hal", "di hal"]
  var night = night_with_reports(["ann", "bo", "cy", "di", "hal"], reports)
  confirm_each(edit night, ["di", "cy"])
  night.game = as_once_saved(night.game)
  confirm_each(edit night, ["bo", "ann"])
  expect places_in(night) == [3, 2, 4, 5]

  // Undoing Cy's gives up that place, so Cy then takes a turn like anyone else.
  for id in ["0", "1", "2"] { night.undo(by_host, id) }
  night.report(Knockout { id: "4", victim: "ann", victors: ["hal"] })
  night.rule(by_host, Knockout { id: "5", victim: "cy", victors: ["hal"] })
  confirm_each(edit night, ["ann"])
  expect places_in(night) == [4, 3, 5]
}

test "a knockout that was placed by the order of counting keeps that place when it's corrected" {
  var night = night_with_reports(["ann", "bo", "cy", "hal"], ["ann hal", "bo hal", "cy hal"])
  confirm_each(edit night, ["cy", "bo"])
  night.game = as_once_saved(night.game)
  confirm_each(edit night, ["ann"])
  night.correct(by_host, "2", ["ann", "bo"])
  night.correct(by_host, "1", ["ann"])
  expect places_in(night) == [2, 3, 4]
}

// Everyone but the first seat names one to three players in earlier ones, and they report in any
// order.
fn draw_reports(edit dice: random.Rng, seats: Int) -> List<Deed> {
  var victims = List.filled_by(seats - 1, i => i + 1)
  dice.shuffle(edit victims)
  List.filled_by(victims.size, turn => Deed {
    id: turn.zero_pad(2),  // The server's ids sort in the order that they're made, too.
    victim: victims[turn],
    victors: Set.of(List.filled_by(1 + dice.below(3), _ => dice.below(victims[turn]))).keys(),
    turn,
  })
}

fn knockout_for(deed: Deed) -> Knockout {
  Knockout {
    id: deed.id,
    victim: "{deed.victim}",
    victors: deed.victors.sorted().map(seat => Text("{seat}")),
  }
}

test "the same reports give the same places, in whatever order they're confirmed" (seed: u32) {
  var dice = random.new(seed)
  players = List.filled_by(2 + dice.below(11), seat => Text("{seat}"))
  var night = night_in_play(players), open = draw_reports(edit dice, players.size)
  for deed in open { night.report(knockout_for(deed)) }

  var counted = List<Deed>()
  while not open.is_empty() {
    at = dice.below(open.size)
    if open.any(it => it.victors.has(open[at].victim)) { continue }
    confirm_all(edit night, knockout_for(open[at]))
    counted.push(open.remove(at))
    expect players.map(player => night.game.place_of(player)) == places_after(counted, players.size)
  }

  night.close(by_host)
  places = players.filter_map(player => night.game.place_of(player))
  expect places.sorted() == List.filled_by(players.size, i => i + 1)
  for deed in counted {
    expect deed.victors.all(victor => places[victor] < places[deed.victim])
  }
}

// ## Naming other victors

// These are reported in their turns, and then confirmed in any order that's allowed.
fn confirmed_in_any_order(
  edit dice: random.Rng,
  seats: Int,
  reports: [Deed],
) -> (Night, List<Deed>) {
  var night = night_in_play(List.filled_by(seats, seat => Text("{seat}")), 1001)
  var open = reports.sorted_by(deed => deed.turn), counted = List<Deed>()
  for deed in open { night.report(knockout_for(deed)) }
  while not open.is_empty() {
    at = dice.below(open.size)
    if open.any(it => it.victors.has(open[at].victim)) { continue }
    confirm_all(edit night, knockout_for(open[at]))
    counted.push(open.remove(at))
  }

  (night, counted)
}

fn draw_others(edit dice: random.Rng, seats: Int, victim: Int) -> List<Int> {
  others = List.filled_by(1 + dice.below(3), _ => (victim + 1 + dice.below(seats - 1)) % seats)
  Set.of(others).keys().sorted()
}

fn expect_as_if_named_at_first(edit dice: random.Rng, night: Night, counted: [Deed]) {
  (at_first, _) = confirmed_in_any_order(edit dice, night.game.players.size, counted)
  expect night.game.pot() == at_first.game.pot() and places_in(night) == places_in(at_first)
  expect night.game.knockouts == counted.map(knockout_for)
}

test "in whatever order they counted, a knockout can go to anyone above its victim" (seed: u32) {
  var dice = random.new(seed)
  seats = 3 + dice.below(10)
  reports = draw_reports(edit dice, seats)
  var (night, counted) = confirmed_in_any_order(edit dice, seats, reports)
  for _ in 0..10 {
    at = dice.below(counted.size)
    victors = draw_others(edit dice, seats, counted[at].victim)
    named = knockout_for(Deed { ..counted[at], victors })
    if order_with_victors(counted, at, victors, seats) is some(order) {
      night.correct(by_host, named.id, named.victors)
      counted = order
    } else {
      expect night.correct(by_host, named.id, named.victors) fails Refusal.out_by_then(_)
    }

    expect_as_if_named_at_first(edit dice, night, counted)
  }
}

test "however late it's settled, a report can go to anyone above its victim" (seed: u32) {
  var dice = random.new(seed)
  seats = 3 + dice.below(10)
  var reports = draw_reports(edit dice, seats)

  // Any report that only names the winner can be left until the others have counted.
  left = reports.remove(reports.find_where(deed => deed.victim == 1) else never)
  (others, counted) = confirmed_in_any_order(edit dice, seats, reports)
  for _ in 0..10 {
    var night = copy others
    night.report(knockout_for(left))
    victors = draw_others(edit dice, seats, left.victim)
    named = knockout_for(Deed { ..left, victors })
    order = order_with_victors(counted + [left], counted.size, victors, seats) else {
      expect night.settle(by_host, knockout_for(left), named.victors) fails Refusal.already_out(_)
      continue
    }

    night.settle(by_host, knockout_for(left), named.victors)
    expect_as_if_named_at_first(edit dice, night, order)

    // The entry has the bounty that was on the victim's head where the knockout now counts.
    var then = copy night.game
    while then.is_out(named.victim) { _ = then.undo(then.knockouts.last()?.id else never) }
    bounty = then.pot().purse(named.victim).bounty
    expect night.story.last()?.event
      == if victors == [0] { :ruled(named, bounty) } else { :ruled_earlier(named, bounty) }
  }
}

test "nothing moves ahead of a knockout that was placed by the order of counting" {
  var night = night_with_reports(["ann", "bo", "cy", "hal"], ["ann hal", "bo hal", "cy hal"])
  confirm_each(edit night, ["cy"])
  night.game = as_once_saved(night.game)
  confirm_each(edit night, ["bo", "ann"])
  expect night.correct(by_host, "0", ["cy"]) fails Refusal.out_by_then("cy")
  night.correct(by_host, "0", ["bo"])
  expect night.game.knockouts.map(it => it.victim) == ["cy", "ann", "bo"]
  expect places_in(night) == [3, 2, 4]
}

// ## Tampering

// Other tests use these to make nights that no method would. They have to be in this file, since no
// other can reach a Night's private parts.

// Changes the game behind the night's back, as a faulty method could.
pub fn tamper(edit night: Night, change: fn(edit Game) fails Refusal) { change(edit night.game) }

// Counts a knockout as confirmed, whoever has answered, as a faulty method could.
pub fn count_as_confirmed(edit night: Night, stamp: Stamp, knockout: Knockout) {
  bounty = night.count(knockout)
  night.note(stamp, :confirmed(knockout, bounty))
}

// Changes an answer to the latest report, and leaves the story alone.
pub fn forge_answer(edit night: Night, at: Int, answer: Answer) {
  night.reports[night.reports.size - 1].answers[at] = answer
}
