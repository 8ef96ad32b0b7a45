// What one change may do to a saved night. `State.rules` holds every mutation to these, apart from
// the checks that the mutations make themselves. Each is given the night as it was and as it is.
// The claims here are short cuts for the proof that every mutation passes (see night_effects.stet).
import ./night { Event, Night, Report, Stamp }
import ./game { Knockout }
import ./night_effects {
  adds_none, awaits_only, keeps_all_but, only_answers, only_new_victors, seats_the_same_but,
}
import ./order { order_after_adding, order_after_correcting }

// What the change added to the story.
fn new_event(was: Night, now: Night) -> Event? { now.story.get(was.story.size)?.event }

pub fn keeps_the_field(was: Night, now: Night) -> Bool {
  was.game.phase is :seating
    or (now.game.players == was.game.players and has_same_details(was, now))
}

fn has_same_details(was: Night, now: Night) -> Bool {
  (now.place, now.date, now.starts) == (was.place, was.date, was.starts)
    and now.game.stake == was.game.stake
}

pub fn keeps_the_story(was: Night, now: Night) -> Bool {
  now.story.size >= was.story.size and now.story[..was.story.size] == was.story
}

// The other rules only read one new entry, so they rely on this.
pub fn adds_one_signed_entry_at_most(stamp: Stamp, was: Night, now: Night) -> Bool {
  entry = now.story.get(was.story.size) else return true
  entry.stamp == stamp and now.story.size == was.story.size + 1
}

// It compares whole lists, since the points depend on the order.
pub fn tells_of_each_knockout(was: Night, now: Night) -> Bool {
  match new_event(was, now) {
    some(:confirmed(knockout, _)) | some(:ruled(knockout, _)) =>
      now.game.knockouts == was.game.knockouts + [knockout]
    some(:ruled_earlier(knockout, _)) =>
      is_moved_up(knockout, was.game.knockouts, now.game.knockouts)
    some(:undone(knockout)) => was.game.knockouts == now.game.knockouts + [knockout]
    some(:corrected(knockout, victors)) =>
      has_new_victors(knockout, victors, was.game.knockouts, now.game.knockouts)
    else => now.game.knockouts == was.game.knockouts
  }
}

// One of its victors was out, and it has been added ahead of their knockout.
fn is_moved_up(knockout: Knockout, was: [Knockout], now: [Knockout]) -> Bool {
  was.any(it => knockout.victors.has(it.victim)) and now == order_after_adding(was, knockout)
}

// This knockout's victors are all that has changed, but for what has to move for them.
fn has_new_victors(knockout: Knockout, victors: [Text], was: [Knockout], now: [Knockout]) -> Bool {
  claim if only_new_victors(knockout, victors, was, now) { result }

  at = was.find(knockout) else return false
  victors != knockout.victors and now == order_after_correcting(was, at, victors)
}

// `season` is the one that's being played.
pub fn tells_of_each_stage(season: Int, was: Night, now: Night) -> Bool {
  (earlier, later) = (was.game.phase, now.game.phase)
  match new_event(was, now) {
    some(:started) => earlier is :seating and later is :playing and now.season == season
    some(:reopened) => earlier is :playing and later is :seating and now.season is none
    some(:closed) => earlier is :playing and later is :closed and now.season == was.season
    else => later == earlier and now.season == was.season
  }
}

pub fn changes_host_only_to(actor: Str, is_admin: Bool, was: Night, now: Night) -> Bool {
  if new_event(was, now) == :taken_over {
    is_admin and now.host_id == actor
  } else {
    now.host_id == was.host_id
  }
}

spec fn is_an_answer(actor: Str, was: Night, now: Night) -> Bool {
  match new_event(was, now) {
    some(:disputed(knockout)) => only_answers(actor, knockout, was.reports, now.reports)
    else => only_answers(actor, none, was.reports, now.reports)
  }
}

pub fn reports_only_for(actor: Str, was: Night, now: Night) -> Bool {
  claim if adds_none(was.reports, now.reports) { result }
  claim if is_an_answer(actor, was, now) { result }

  now.reports.all(report => {
    report.knockout.victim == actor or was.reports.any(it => it.knockout == report.knockout)
  })
}

// A new report has no answers, and after that each is only changed by the victor whose it is.
pub fn keeps_others_answers(actor: Str, was: Night, now: Night) -> Bool {
  claim if adds_none(was.reports, now.reports) { result }
  claim if is_an_answer(actor, was, now) { result }

  now.reports.all(report => {
    if was.reports.has(report) { return true }
    if was.reports.all(it => it.knockout != report.knockout) {
      return report.answers.all(answer => answer is :unanswered)
    }

    is_told = new_event(was, now) == :disputed(report.knockout)
    was.reports.any(it => has_new_answer(actor, is_told, it, report))
  })
}

// The new answer can only be a dispute if the story tells of it.
fn has_new_answer(actor: Str, is_told: Bool, was: Report, now: Report) -> Bool {
  now.knockout == was.knockout and every at in 0..now.answers.size {
    is_fair = now.answers[at] is :confirmed or (now.answers[at] is :disputed and is_told)
    now.answers[at] == was.answers[at] or (now.knockout.victors[at] == actor and is_fair)
  }
}

fn knockout_settled_by(event: Event?) -> Knockout? {
  match try event {
    :confirmed(knockout, _) | :dismissed(knockout) => knockout
    :ruled(knockout, _) | :ruled_earlier(knockout, _) => knockout
    else => none
  }
}

pub fn accounts_for_each_report(actor: Str, was: Night, now: Night) -> Bool {
  claim if keeps_all_but(actor, was.reports, now.reports) { result }
  claim if is_an_answer(actor, was, now) { result }
  claim if knockout_settled_by(new_event(was, now)) is some(knockout) {
    if keeps_all_but(knockout.victim, was.reports, now.reports) { result }
  }

  settled = knockout_settled_by(new_event(was, now))
  was.reports.all(report => {
    report.knockout.victim == actor
      or settled?.victim == report.knockout.victim
      or now.reports.any(it => it.knockout == report.knockout)
  })
}

pub fn answers_only_for(actor: Str, was: Night, now: Night) -> Bool {
  match new_event(was, now) {
    some(:confirmed(knockout, _)) | some(:disputed(knockout)) =>
      knockout.victors.has(actor) and was.reports.any(it => it.knockout == knockout)
    else => true
  }
}

// The actor gives the last confirmation, so every other victor must have given theirs.
pub fn waits_for_every_victor(actor: Str, was: Night, now: Night) -> Bool {
  claim if new_event(was, now) is some(:confirmed(counted, _)) {
    if awaits_only(actor, counted, was.reports) { result }
  }

  some(:confirmed(knockout, _)) = new_event(was, now) else return true
  was.reports.any(report => {
    report.knockout == knockout and every at in 0..report.answers.size {
      report.answers[at] is :confirmed or knockout.victors[at] == actor
    }
  })
}

fn keeps_the_other_seats(actor: Str, was: Night, now: Night) -> Bool {
  claim if seats_the_same_but(actor, was.game.players, now.game.players) { result }

  now.game.players.filter(id => id != actor) == was.game.players.filter(id => id != actor)
}

// What someone other than the night's host may do. The stage, the season and the knockouts only
// change with an entry in the story, so this limits those by their entries.
pub fn leaves_the_running_to_the_host(actor: Str, was: Night, now: Night) -> Bool {
  no_ruling =
    new_event(was, now) is none | some(:confirmed(_, _)) | some(:disputed(_)) | some(:taken_over)

  has_same_details(was, now) and keeps_the_other_seats(actor, was, now) and no_ruling
}

pub fn is_fresh(night: Night) -> Bool {
  night.game.phase is :seating and night.season is none and night.story.is_empty()
}
