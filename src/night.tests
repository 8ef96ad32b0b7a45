import ./game { out, split }
import ./sample_nights {
  by_host, confirm_all, confirm_each, night_in_play, night_with_reports, signed,
}

test "a player's own knockout waits for the one that they made" {
  var night = night_in_play(["ann", "bo", "cy"])
  night.report(out("bo", "cy"))
  night.report(out("ann", "bo"))
  expect night.confirm(signed("cy"), out("bo", "cy")) fails Refusal.settle_first("ann")

  night.confirm(signed("bo"), out("ann", "bo"))
  night.confirm(signed("cy"), out("bo", "cy"))
  expect night.story.last()?.event == :confirmed(out("bo", "cy"), 38)
}

test "reports can't go round in a circle" {
  var night = night_in_play(["ann", "bo", "cy", "di"])
  night.report(out("ann", "bo"))
  expect night.report(out("bo", "ann")) fails Refusal.went_out_earlier("ann")
  night.report(out("bo", "cy"))
  expect night.report(out("cy", "ann")) fails Refusal.went_out_earlier("ann")
  night.report(out("cy", "di"))
}

test "a circle of the whole table is refused, whichever report comes last" {
  size = each(2..=9)
  last = each(0..size)
  var night = night_in_play(List.filled_by(size, seat => Text("{seat}")))
  circle = List.filled_by(size, seat => out("{seat}", "{(seat + 1) % size}"))
  for seat, knockout in circle {
    if seat != last { night.report(knockout) }
  }

  expect night.report(circle[last]) fails Refusal.went_out_earlier(_)
}

// Each digit of `choices` says whom one player names, or that they name nobody if it's their own.
// Renumbering the seats gives every other order of reporting, so one order is enough.
test "of all that six players could report, only a circle is refused, and the rest can count" {
  players = List.filled_by(6, seat => Text("{seat}"))
  for choices in 0..6.pow(6) {
    var night = night_in_play(players), named = Map<Int, Int>()
    for victim in 0..6 {
      victor = choices / 6.pow(victim) % 6
      if victor == victim { continue }

      var last_in = victor
      while named.get(last_in) is some(next) { last_in = next }
      reporting = out(players[victim], players[victor])
      if last_in == victim {
        expect night.report(reporting) fails Refusal.went_out_earlier(_)
      } else {
        night.report(reporting)
        named[victim] = victor
      }
    }

    for _ in 0..named.size {
      ready = night.reports.first_where(it => night.report_naming(it.knockout.victim) is none)
      knockout = copy (ready else panic("the reports wait for each other")).knockout
      confirm_all(edit night, knockout)
    }

    expect night.reports.is_empty() and night.game.knockouts.size == named.size
  }
}

// Each digit of `choices` has a bit for each player whom one player names.
test "of all the split pots that four players could report, only a circle is refused" {
  players = List.filled_by(4, seat => Text("{seat}"))
  for choices in 0..16.pow(4) {
    named = List.filled_by(4, victim => {
      digit = choices / 16.pow(victim) % 16
      List.filled_by(4, seat => seat).filter(seat => ((digit >> seat) & 1) == 1)
    })

    if any seat in 0..4 { named[seat].has(seat) } { continue }

    var night = night_in_play(players), accepted = List.filled<List<Int>>(4, [])
    for victim, victors in named {
      if victors.is_empty() { continue }
      reporting = split(players[victim], victors.map(seat => players[seat]))
      if victors.any(victor => leads_to(accepted, victor, victim)) {
        expect night.report(reporting) fails Refusal.went_out_earlier(_)
      } else {
        night.report(reporting)
        accepted[victim] = victors
      }
    }

    for _ in 0..night.reports.size {
      ready = night.reports.first_where(it => night.report_naming(it.knockout.victim) is none)
      knockout = copy (ready else panic("the reports wait for each other")).knockout
      confirm_all(edit night, knockout)
    }

    expect night.game.knockouts.size == accepted.count(victors => not victors.is_empty())
  }
}

fn leads_to(named: [List<Int>], from: Int, to: Int) -> Bool {
  from == to or named[from].any(next => leads_to(named, next, to))
}

test "an open report stops a second one, a reopening and a close" {
  var night = night_in_play(["ann", "bo", "cy"])
  night.report(out("ann", "bo"))
  expect night.report(out("ann", "cy")) fails Refusal.already_reported("ann")
  expect night.reopen_seats(by_host) fails Refusal.play_has_begun
  expect night.close(by_host) fails Refusal.settle_first("ann")
}

test "a settlement that has two faults is refused for the first, and changes nothing" {
  var night = night_with_reports(["ann", "bo", "cy", "di", "hal"], ["di hal", "bo hal", "cy hal"])
  confirm_each(edit night, ["di", "cy"])
  (bos, before) = (copy night.reports[0].knockout, copy night)
  expect night.settle(by_host, bos, ["di", "ed"]) fails Refusal.already_out("di")
  expect night.settle(by_host, bos, ["bo", "cy", "ed"]) fails Refusal.not_seated("ed")
  expect night.settle(by_host, bos, ["bo", "cy", "cy"]) fails Refusal.own_victim
  expect night == before

  // While it waits, the victors are only looked at first if none of them is out.
  night.report(out("ann", "bo"))
  expect night.settle(by_host, bos, ["hal", "hal"]) fails Refusal.named_twice
  expect night.settle(by_host, bos, ["cy", "cy"]) fails Refusal.settle_first("ann")
  expect night.settle(by_host, bos, ["di"]) fails Refusal.settle_first("ann")
}

// ## Tampering

// Other tests use these to make nights that no method would. They have to be in this file, since no
// other can reach a Night's private parts.

// Changes the game behind the night's back, as a faulty method could.
pub fn tamper(edit night: Night, change: fn(edit Game) fails Refusal) { change(edit night.game) }

// Counts a knockout as confirmed, whoever has answered, as a faulty method could.
pub fn count_as_confirmed(edit night: Night, stamp: Stamp, knockout: Knockout) {
  bounty = night.count(knockout)
  night.note(stamp, :confirmed(knockout, bounty))
}

// Changes an answer to the latest report, and leaves the story alone.
pub fn forge_answer(edit night: Night, at: Int, answer: Answer) {
  night.reports[night.reports.size - 1].answers[at] = answer
}
