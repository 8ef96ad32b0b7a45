// One evening of the league: its game, the reports that don't count yet, and the story so far.
import time
import server/store
import ./game { are_in_seat_order, Game, Knockout, Refusal }
import ./night_effects {
  adds_none, awaits_only, keeps_all_but, only_answers, only_new_victors, seats_the_same_but,
}
import ./order { order_after_adding }
import ./pot { Stake }

// A form shows the message that follows each `where`.
pub type Venue = Text
  where not it.is_blank() and it.char_count() <= 60, "Say where it is, in up to 60 characters."

pub type Answer = unanswered | confirmed | disputed

// A knockout as its victim tells it, with each victor's latest answer, in the same order. It moves
// no points until they've all confirmed it, or it's ruled on.
pub data Report { knockout: Knockout, answers: List<Answer> }
  where answers.size == knockout.victors.size

pub Report is store.Row {
  version = 2
  fn upgrade(take old: ReportV1) -> Report {
    answer: Answer = if old.is_disputed { :disputed } else { :unanswered }
    Report { answers: List.filled(old.knockout.victors.size, answer), knockout: old.knockout }
  }
}

// As it was saved while a report had one victor.
data ReportV1 { knockout: Knockout, is_disputed: Bool = false }
pub ReportV1 is store.Row

pub fn Report.new(knockout: Knockout) -> Report {
  Report { knockout, answers: List.filled(knockout.victors.size, Answer.unanswered) }
}

// It's none for someone who isn't named.
pub fn Report.answer_of(self, player: Str) -> Answer? {
  @answers[try @knockout.victors.find(player)]
}

pub fn Report.is_disputed(self) -> Bool { @answers.has(:disputed) }

// `bounty` is what was on the victim's head. `ruled_earlier` is a report that was settled for
// someone who was out, so that it counts before their knockout. A correction has the knockout as it
// was, and its new victors.
pub type Event =
  | started
  | reopened
  | disputed(Knockout)
  | confirmed(knockout: Knockout, bounty: Int)
  | ruled(knockout: Knockout, bounty: Int)
  | ruled_earlier(knockout: Knockout, bounty: Int)
  | dismissed(Knockout)
  | undone(Knockout)
  | corrected(knockout: Knockout, victors: List<Text>)
  | taken_over
  | closed

table Event.is_about_a_knockout(self) -> Bool {
  :started or :reopened or :taken_over or :closed => false
  :confirmed(_, _) or :ruled(_, _) or :undone(_)  => true
  :disputed(_) or :dismissed(_)                   => true
  :ruled_earlier(_, _) or :corrected(_, _)        => true
}

// Who did something, and when.
pub data Stamp { actor: Text, at: Moment }

pub data Entry { stamp: Stamp, event: Event }

pub type Night {
  pub readonly id: Text,
  pub host_id: Text,
  pub place: Venue,  // It's saved under this name. Elsewhere a place is where a player comes.
  // The date and the time are those on the host's wall, so they have no time zone.
  pub date: time.Date,
  pub starts: time.TimeOfDay,
  pub readonly game: Game,
  pub season: Int? = none,  // set when play starts
  pub readonly reports: List<Report> = [],
  pub story: List<Entry> = [],
  pub revision: Int = 0,  // goes up with each save
}
  // Every open report could still count: it only names players who are still in.
  claim @reports.is_empty() or @game.phase is :playing
  claim every report in @reports {
    @game.is_in(report.knockout.victim)
      and report.knockout.victors.all(victor => @game.is_in(victor))
      and report.knockout.is_well_formed()
      and are_in_seat_order(@game.players, report.knockout.victors)
  }
  // A player has one open report at most.
  // allow(slow-guard): there are fewer reports than players at the table
  claim every i in 0..@reports.size {
    every j in 0..i { @reports[j].knockout.victim != @reports[i].knockout.victim }
  }
  // Once play has started, only these change the game. So a report moves no points until it counts.
  claim every method except [reopen_seats, confirm, rule, settle, count, undo, correct, close] {
    old @game.phase == :seating or identical(@game, old @game)
  }

pub Night is store.Row

pub fn Night.new(
  id: Text,
  host_id: Text,
  venue: Venue,
  date: time.Date,
  starts: time.TimeOfDay,
  stake: Stake,
) -> Night {
  Night { id, host_id, place: venue, date, starts, game: Game(stake) }
}

pub fn Night.note(edit self, stamp: Stamp, event: Event) { @story.push(Entry { stamp, event }) }

// This stays true after an undo, and after the seats are reopened.
pub fn Night.tells_of_a_knockout(self) -> Bool {
  @story.any(entry => entry.event.is_about_a_knockout())
}

// ## Before play

pub fn Night.set_seated(edit self, player: Str, is_seated: Bool) {
  claim seats_the_same_but(player, old @game.players, @game.players)

  @game.set_seated(player, is_seated)
}

pub fn Night.set_stake(edit self, stake: Stake) { @game.set_stake(stake) }

// ## Starting and closing

pub fn Night.start(edit self, stamp: Stamp, season: Int) {
  @game.start()
  @season = season
  @note(stamp, :started)
}

pub fn Night.reopen_seats(edit self, stamp: Stamp) {
  if not @reports.is_empty() { fail Refusal.play_has_begun }
  @game.reopen_seats()
  @season = none
  @note(stamp, :reopened)
}

pub fn Night.close(edit self, stamp: Stamp) {
  claim succeeds == (old @game.phase == :playing and (old @reports).is_empty())
  claim if succeeds {
    @game.phase == :closed and @game.knockouts == old @game.knockouts
  }

  if @reports.first() is some(open) { fail Refusal.settle_first(open.knockout.victim) }
  @game.close()
  @note(stamp, :closed)
}

// ## Reports

pub fn Night.report_by(self, victim: Str) -> Report? {
  @reports.first_where(it => it.knockout.victim == victim)
}

pub fn Night.report_naming(self, victor: Str) -> Report? {
  @reports.first_where(it => it.knockout.victors.has(victor))
}

spec fn Night.has_reported(self, player: Str) -> Bool {
  any report in @reports { report.knockout.victim == player }
}

pub fn Night.report(edit self, knockout: Knockout) {
  proved require are_in_seat_order(@game.players, knockout.victors)

  // Only a victor who has a report of their own can be part of a circle.
  claim if knockout.victors.all(victor => not (old self).has_reported(victor)) {
    succeeds == (old @game.allows(knockout) and not old @has_reported(knockout.victim))
  }

  claim if succeeds {
    @reports == old @reports + [Report(knockout)]
  } else {
    identical(self, old self)
  }

  claim keeps_all_but(knockout.victim, old @reports, @reports)

  @game.check_could_happen(knockout)
  if @report_by(knockout.victim) is not none { fail Refusal.already_reported(knockout.victim) }

  // If Ann says that Bo knocked her out, Bo can't say that she did it to him, even by way of
  // others. Each report in such a circle would wait for the one before it.
  earlier = @out_before(knockout.victim)
  if knockout.victors.first_where(it => earlier.has(it)) is some(victor) {
    fail Refusal.went_out_earlier(victor)
  }

  @reports.push(Report(knockout))
}

// Those whose open reports name this player, those whose reports name them, and so on.
fn Night.out_before(self, player: Str) -> Set<Text> {
  claim every victim in result { @has_reported(victim) }

  var found = Set<Text>(), to_follow: List<Text> = [player]
  while to_follow.pop() is some(victor) {
    for report in @reports {
      victim = report.knockout.victim
      if not found.has(victim) and report.knockout.victors.has(victor) {
        found.add(victim)
        to_follow.push(victim)
      }
    }
  }

  found
}

pub fn Night.drop_report(edit self, victim: Str) {
  claim adds_none(old @reports, @reports) and keeps_all_but(victim, old @reports, @reports)

  @reports.retain(it => it.knockout.victim != victim)
}

// Returns the position of an open report, and that of this victor's answer in it.
fn Night.find_answer(self, victor: Str, knockout: Knockout) -> (Int, Int) {
  at = @reports.find_where(it => it.knockout == knockout) else panic("the report isn't open")
  (at, knockout.victors.find(victor) else panic("only a victor answers a report"))
}

pub fn Night.dispute(edit self, stamp: Stamp, knockout: Knockout) {
  claim identical(self, old self) or only_answers(stamp.actor, knockout, old @reports, @reports)

  (at, own) = @find_answer(stamp.actor, knockout)
  if @reports[at].answers[own] is :disputed { return }
  @reports[at].answers[own] = :disputed
  @note(stamp, :disputed(knockout))
}

pub fn Night.dismiss(edit self, stamp: Stamp, knockout: Knockout) {
  @drop_report(knockout.victim)
  @note(stamp, :dismissed(knockout))
}

// ## Knockouts

spec fn Night.can_count(self, knockout: Knockout) -> Bool {
  @game.allows(knockout) and @reports.all(it => not it.knockout.victors.has(knockout.victim))
}

// A player's own knockouts are settled before they go out, so that their bounty is complete, and no
// report is left naming someone who is out.
fn Night.check_can_count(self, knockout: Knockout) {
  claim succeeds == @can_count(knockout)

  @game.check_could_happen(knockout)
  if @report_naming(knockout.victim) is some(earlier) {
    fail Refusal.settle_first(earlier.knockout.victim)
  }
}

// The knockout counts if this is the last confirmation that it needs.
pub fn Night.confirm(edit self, stamp: Stamp, knockout: Knockout) {
  claim succeeds == old @can_count(knockout)
  claim if succeeds {
    if awaits_only(stamp.actor, knockout, old @reports) {
      @game.knockouts == old @game.knockouts + [knockout]
        and @story
          == old @story
            + [Entry { stamp, event: :confirmed(knockout, old @game.bounty_on(knockout.victim)) }]
        and adds_none(old @reports, @reports)
        and keeps_all_but(knockout.victim, old @reports, @reports)
    } else {
      identical(self, Night { ..old self, reports: @reports })
        and only_answers(stamp.actor, none, old @reports, @reports)
    }
  }

  @check_can_count(knockout)
  (at, own) = @find_answer(stamp.actor, knockout)
  answers = @reports[at].answers
  if every i in 0..answers.size { i == own or answers[i] is :confirmed } {
    bounty = @count(knockout)
    @note(stamp, :confirmed(knockout, bounty))
  } else {
    @reports[at].answers[own] = :confirmed
  }
}

pub fn Night.rule(edit self, stamp: Stamp, knockout: Knockout) {
  proved require are_in_seat_order(@game.players, knockout.victors)
  claim succeeds == old @can_count(knockout)
  claim if succeeds { @game.knockouts == old @game.knockouts + [knockout] }

  bounty = @count(knockout)
  @note(stamp, :ruled(knockout, bounty))
}

// Everyone whom the host can name for this open report or knockout. There's nobody if it's neither.
pub fn Night.possible_victors(self, id: Str) -> List<Text> {
  report = @reports.first_where(it => it.knockout.id == id) else return @game.possible_victors(id)
  as_it_stands = @game.if_counted(report.knockout) catch _ {
    panic("every open report could count")
  }

  as_it_stands.possible_victors(id)
}

// Counts an open report for these victors, who may be out if they're placed above its victim.
pub fn Night.settle(edit self, stamp: Stamp, report: Knockout, victors: [Text]) {
  proved require are_in_seat_order(@game.players, report.victors)
  proved require are_in_seat_order(@game.players, victors)
  spec was = old @game.knockouts
  spec moves = was.any(it => victors.has(it.victim))
  claim identical(self, Night { ..old self, game: @game, reports: @reports, story: @story })
  claim (@game.phase, @game.players, @game.stake) == old (@game.phase, @game.players, @game.stake)
  claim if succeeds {
    (added, won) = (Knockout { ..report, victors }, old @game.bounty_on(report.victim))
    event: Event = if moves { :ruled_earlier(added, won) } else { :ruled(added, won) }
    @story == old @story + [Entry { stamp, event }]
      and (if moves {
        @game.knockouts == order_after_adding(was, added)
      } else {
        @game.knockouts == was + [added]
      })
      and adds_none(old @reports, @reports)
      and keeps_all_but(report.victim, old @reports, @reports)
  } else {
    identical(self, old self)
  }

  claim if moves {
    succeeds == (old @can_count(report) and old @game.could_settle(report, victors))
      and (fails or @game.only_puts_out(report.victim, old @game))
  } else {
    succeeds == old @can_count(Knockout { ..report, victors })
  }

  knockout = Knockout { ..report, victors }
  if not @game.knockouts.any(it => victors.has(it.victim)) { return @rule(stamp, knockout) }

  @check_can_count(report)
  settled = @game.counted_and_corrected(report, victors)
  bounty = @forfeit(report.victim)
  @game = settled
  @note(stamp, :ruled_earlier(knockout, bounty))
}

// Returns the bounty that was won.
fn Night.count(edit self, knockout: Knockout) -> Int {
  proved require are_in_seat_order(@game.players, knockout.victors)
  claim if succeeds {
    result == old @game.bounty_on(knockout.victim)
      and adds_none(old @reports, @reports)
      and keeps_all_but(knockout.victim, old @reports, @reports)
  } else {
    identical(self, old self)
  }

  @check_can_count(knockout)
  bounty = @forfeit(knockout.victim)
  @game.knock_out(knockout)
  bounty
}

// For a player whose knockout is about to count. Drops their report, and returns their bounty.
fn Night.forfeit(edit self, victim: Str) -> Int {
  @drop_report(victim)
  @game.pot().purse(victim).bounty
}

pub fn Night.undo(edit self, stamp: Stamp, knockout_id: Str) {
  spec before = old @game
  claim succeeds == (before.phase == :playing and before.knockouts.last()?.id == knockout_id)
  claim if succeeds {
    @game.knockouts == before.knockouts[..before.knockouts.size - 1]
  }

  claim @game.phase == before.phase and @reports == old @reports

  knockout = @game.undo(knockout_id)
  @note(stamp, :undone(knockout))
}

// Naming the victors that it already has changes nothing.
pub fn Night.correct(edit self, stamp: Stamp, knockout_id: Str, victors: [Text]) {
  proved require are_in_seat_order(@game.players, victors)
  spec asked_for = (old @game.knockouts).first_where(it => it.id == knockout_id)
  claim @reports == old @reports and adds_none(old @reports, @reports)
  claim if succeeds and asked_for is some(knockout) and knockout.victors != victors {
    only_new_victors(knockout, victors, old @game.knockouts, @game.knockouts)
      and @story == old @story + [Entry { stamp, event: :corrected(knockout, victors) }]
  } else {
    identical(self, old self)
  }

  was = @game.correct(knockout_id, victors)
  if was.victors != victors { @note(stamp, :corrected(was, victors)) }
}
