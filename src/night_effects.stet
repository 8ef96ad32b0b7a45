// Words for what a Night's methods change, which serve the proof of `State.rules`. A method in
// night.stet claims one of these, and a rule in night_changes.stet claims that the same one is
// enough to pass it.
//
// They're opaque so that the prover matches the two claims by name. If it looked inside, it would
// work through the lists again for each mutation and each rule, and run out of search.
import ./game { Knockout }
import ./night { Report }
import ./order { order_after_correcting }

// Nobody else has taken or given up a seat.
pub spec fn seats_the_same_but(player: Str, earlier: [Text], later: [Text]) -> Bool {
  opaque

  later.filter(id => id != player) == earlier.filter(id => id != player)
}

// No report is new, and none has a new answer.
pub spec fn adds_none(earlier: [Report], later: [Report]) -> Bool {
  opaque

  every report in later { earlier.has(report) }
}

// Everyone's report is still open, with the same answers, except perhaps this victim's.
pub spec fn keeps_all_but(victim: Str, earlier: [Report], later: [Report]) -> Bool {
  opaque

  every report in earlier { report.knockout.victim == victim or later.has(report) }
}

// The reports are the same but for this victor's answers, and the only new dispute is of
// `disputed`.
pub spec fn only_answers(
  victor: Str,
  disputed: Knockout?,
  earlier: [Report],
  later: [Report],
) -> Bool {
  opaque

  later.size == earlier.size and every i in 0..later.size {
    (was, now) = (earlier[i], later[i])
    now.knockout == was.knockout and every at in 0..now.answers.size {
      is_fair =
        now.answers[at] is :confirmed or (now.answers[at] is :disputed and disputed == now.knockout)
      now.answers[at] == was.answers[at] or (now.knockout.victors[at] == victor and is_fair)
    }
  }
}

// Its report is open, and every victor but this one has confirmed it.
pub spec fn awaits_only(victor: Str, knockout: Knockout, reports: [Report]) -> Bool {
  opaque

  any report in reports {
    report.knockout == knockout and every at in 0..report.answers.size {
      report.answers[at] is :confirmed or knockout.victors[at] == victor
    }
  }
}

// This knockout has other victors, and only what has to move for them has moved.
pub spec fn only_new_victors(
  knockout: Knockout,
  victors: [Text],
  earlier: [Knockout],
  later: [Knockout],
) -> Bool {
  opaque

  victors != knockout.victors
    and earlier.find(knockout) is some(at)
    and later == order_after_correcting(earlier, at, victors)
}
