// The rules of an evening's play. A Game saves who played and who knocked out whom, and the points
// are worked out from that, so there's no saved total that could drift. It doesn't know who is
// asking, which is for access.stet.
import server/store
import ./order { agrees_with, with_knockout, with_victors }
import ./places { are_done, from_last_place, Places }
import ./pot { are_distinct, Pot, Purse, Stake }

part game/points_proofs, game/places_proofs, game/order_proofs

pub type Phase = seating | playing | closed

// The id is made with the report, or when the host enters a knockout that has none. Later ids sort
// after earlier ones, even if the clock goes back, so it also gives the knockout its turn.
pub data Knockout { id: Text, victim: Text, victors: List<Text> }

pub Knockout is store.Row {
  version = 2
  fn upgrade(take old: KnockoutV1) -> Knockout {
    Knockout { id: old.id, victim: old.victim, victors: [old.victor] }
  }
}

// As it was saved before a knockout could be shared.
data KnockoutV1 { id: Text, victim: Text, victor: Text }
pub KnockoutV1 is store.Row

pub type Game {
  pub readonly stake: Stake,
  pub readonly phase: Phase = :seating,
  pub readonly players: List<Text> = [],
  pub readonly knockouts: List<Knockout> = [],  // in the order that they count
  // How many of the latest knockouts are placed by their turns. Any others were saved by a release
  // that went by the order in which they counted, and they keep the places that it gave them.
  placed_by_turn: Int = 0,
}
  claim 0 <= @placed_by_turn <= @knockouts.size
  claim are_distinct(@players)
  claim is_fair(@players, @knockouts)
  claim every knockout in @knockouts { are_in_seat_order(@players, knockout.victors) }
  claim if @phase is :seating { @knockouts.is_empty() }
  // What the evening started with is fixed during play, and a closed game never changes.
  claim every method {
    old @phase == :seating or (@players == old @players and @stake == old @stake)
  }
  claim every method { old @phase != :closed or identical(self, old self) }

pub Game is store.Row

pub fn Game.new(stake: Stake) -> Game { Game { stake } }

// A case that holds a Text has the id of the player that it's about.
pub type Refusal =
  | wrong_phase(Phase)
  | too_few_players
  | play_has_begun
  | not_seated(Text)
  | already_out(Text)
  | own_victim
  | no_victor
  | named_twice
  | not_the_latest
  | does_not_count
  | out_by_then(Text)
  | already_reported(Text)
  | went_out_earlier(Text)
  | settle_first(Text)

// It has a victim and some victors, who are all different.
pub fn Knockout.is_well_formed(self) -> Bool {
  not @victors.is_empty() and are_distinct(@victors) and not @victors.has(@victim)
}

// Nobody is knocked out twice, by themselves, by someone who is already out, or by a bystander.
fn is_fair(players: [Text], knockouts: [Knockout]) -> Bool {
  every i in 0..knockouts.size {
    knockouts[i].is_well_formed()
      and players.has(knockouts[i].victim)
      and knockouts[i].victors.all(victor => players.has(victor))
      and every j in 0..i {
        knockouts[j].victim != knockouts[i].victim
          and not knockouts[i].victors.has(knockouts[j].victim)
      }
  }
}

// ## Seats

// Someone with no seat comes after everyone who has one.
fn seat_number(players: [Text], player: Str) -> Int { players.find(player) else players.size }

pub fn are_in_seat_order(players: [Text], victors: [Text]) -> Bool {
  every i in 1..victors.size {
    seat_number(players, victors[i - 1]) <= seat_number(players, victors[i])
  }
}

// Victors are kept in the order of their seats, which is how they get odd points and are named.
// Nobody is left out here, so that a list that can't be right is still refused.
pub fn Game.in_seat_order(self, named: [Text]) -> List<Text> {
  claim is_permutation(result, named) and are_in_seat_order(@players, result)

  named.sorted_by(player => seat_number(@players, player))
}

// ## How things stand

pub fn Game.is_out(self, player: Str) -> Bool { @knockouts.any(it => it.victim == player) }
pub fn Game.is_in(self, player: Str) -> Bool { @players.has(player) and not @is_out(player) }
pub fn Game.survivors(self) -> List<Text> { @players.filter(player => not @is_out(player)) }

pub fn Game.knockouts_by(self, player: Str) -> Int {
  @knockouts.count(it => it.victors.has(player))
}

pub fn Game.victors_over(self, player: Str) -> List<Text>? {
  @knockouts.first_where(it => it.victim == player)?.victors
}

// A night that was called early has no winner.
pub fn Game.winner(self) -> Text? {
  if @phase is :closed and @survivors() is [last] { last } else { none }
}

// ## Places

fn Game.in_turn(self) -> List<Knockout> {
  kept = @knockouts.size - @placed_by_turn
  @knockouts[..kept] + @knockouts[kept..].sorted_by(it => it.id[..])
}

// The first player out comes last, and those who are still in at the close share first place.
pub fn Game.places(self) -> Places {
  Places {
    field_size: @players.size,
    from_last: from_last_place(@in_turn()),
    sharing_first: if @phase is :closed { @survivors() } else { [] },
  }
}

pub fn Game.place_of(self, player: Str) -> Int? { @places().of(player) }

// ## Points

// What's on a seated player's head after these knockouts, as NOTES.md tells it. This and
// `winnings_after` judge the Pot, so they mustn't use it.
spec fn bounty_after(knockouts: [Knockout], stake: Int, player: Str) -> Int {
  claim stake < 0 or result >= 0

  latest = knockouts.last() else return stake
  earlier = knockouts[..knockouts.size - 1]
  if player == latest.victim { return 0 }

  held = bounty_after(earlier, stake, player)
  at = latest.victors.find(player) else return held
  (prize, ways) = (bounty_after(earlier, stake, latest.victim), latest.victors.size)
  held + (prize / ways + 1) / 2 + if at < prize % ways { 1 } else { 0 }
}

// What a player has banked from these knockouts.
spec fn winnings_after(knockouts: [Knockout], stake: Int, player: Str) -> Int {
  latest = knockouts.last() else return 0
  earlier = knockouts[..knockouts.size - 1]
  held = winnings_after(earlier, stake, player)
  if not latest.victors.has(player) { return held }
  held + bounty_after(earlier, stake, latest.victim) / latest.victors.size / 2
}

// A player's points, as claims speak of them. `pot` is proved to give these.
pub spec fn Game.bounty_on(self, player: Str) -> Int {
  if @phase is :closed or not @players.has(player) { return 0 }
  bounty_after(@knockouts, @stake, player)
}

pub spec fn Game.banked_by(self, player: Str) -> Int {
  if not @players.has(player) { return 0 }
  own_bounty = if @phase is :closed { bounty_after(@knockouts, @stake, player) } else { 0 }
  winnings_after(@knockouts, @stake, player) + own_bounty
}

// Everyone's points before the close, which is when the last player banks their own bounty.
fn Game.pot_in_play(self) -> Pot {
  claim result.total == @stake * @players.size
  claim if @knockouts.is_empty() {
    every player in @players { result.purse(player) == Purse { bounty: @stake } }
  }

  // Each bounty goes to the players who won it.
  claim every player in @players {
    result.purse(player).bounty == bounty_after(@knockouts, @stake, player)
      and result.purse(player).banked == winnings_after(@knockouts, @stake, player)
  }

  // Every point is with a player, and none is left on the head of someone who is out.
  claim every player, _ in result.purses { @players.has(player) }
  claim every knockout in @knockouts { result.purse(knockout.victim).bounty == 0 }

  var points = Pot(@players, @stake)
  for done, knockout in @knockouts {
    invariant every i in 0..done { points.purse(@knockouts[i].victim).bounty == 0 }
    invariant every player in @players {
      points.purse(player).bounty == bounty_after(@knockouts[..done], @stake, player)
        and points.purse(player).banked == winnings_after(@knockouts[..done], @stake, player)
    }

    points.knock_out(knockout.victim, knockout.victors)
  }

  points
}

pub fn Game.pot(self) -> Pot {
  spec in_play = @pot_in_play()
  claim result.total == @stake * @players.size
  claim if @phase is :closed {
    every player in @players {
      result.purse(player).bounty == 0
        and result.purse(player).banked
          == in_play.purse(player).banked + in_play.purse(player).bounty
    }
  } else {
    identical(result, in_play)
  }

  claim every player: Text {
    result.purse(player).bounty == @bounty_on(player)
      and result.purse(player).banked == @banked_by(player)
  }

  var points = @pot_in_play()
  if @phase is :closed {
    for player in @players {
      invariant every owner, _ in points.purses { @players.has(owner) }

      points.bank_own(player)
    }
  }

  points
}

// ## Checks

pub fn Game.check_phase(self, phase: Phase) {
  if @phase != phase { fail Refusal.wrong_phase(@phase) }
}

fn Game.check_is_in(self, player: Str) {
  if not @players.has(player) { fail Refusal.not_seated(player) }
  if @is_out(player) { fail Refusal.already_out(player) }
}

pub spec fn Game.allows(self, knockout: Knockout) -> Bool {
  @phase == :playing
    and @is_in(knockout.victim)
    and knockout.victors.all(victor => @is_in(victor))
    and knockout.is_well_formed()
}

pub fn Game.check_could_happen(self, knockout: Knockout) {
  @check_phase(:playing)
  @check_is_in(knockout.victim)
  for victor in knockout.victors { @check_is_in(victor) }
  knockout.check_is_well_formed()
}

fn Knockout.check_is_well_formed(self) {
  if @victors.is_empty() { fail Refusal.no_victor }
  if @victors.has(@victim) { fail Refusal.own_victim }
  if not are_distinct(@victors) { fail Refusal.named_twice }
}

// ## Before play

pub fn Game.set_seated(edit self, player: Str, is_seated: Bool) {
  claim succeeds == (old @phase == :seating)
  claim if succeeds { @players.has(player) == is_seated }
  claim @players.filter(id => id != player) == (old @players).filter(id => id != player)

  @check_phase(:seating)
  if not is_seated {
    @players.retain(other => other != player)
  } else if not @players.has(player) {
    @players.push(player)
  }
}

pub fn Game.set_stake(edit self, stake: Stake) {
  @check_phase(:seating)
  @stake = stake
}

pub fn Game.start(edit self) {
  claim succeeds == (old @phase == :seating and old @players.size >= 2)

  @check_phase(:seating)
  if @players.size < 2 { fail Refusal.too_few_players }
  @phase = :playing
}

// This is how a latecomer gets a seat.
pub fn Game.reopen_seats(edit self) {
  @check_phase(:playing)
  if not @knockouts.is_empty() { fail Refusal.play_has_begun }
  @phase = :seating
}

// ## During play

pub fn Game.knock_out(edit self, knockout: Knockout) {
  proved require are_in_seat_order(@players, knockout.victors)

  // The type's claims would hold if every knockout were refused, so this says when one counts.
  claim succeeds == old @allows(knockout)
  claim if succeeds { @knockouts == old @knockouts + [knockout] } else { identical(self, old self) }
  claim if succeeds { @placed_by_turn == old @placed_by_turn + 1 }

  // Each victor gets a share in two halves, odd points go by seat, and nobody else's points move.
  spec victim = knockout.victim
  spec victors = knockout.victors
  spec prize = old @bounty_on(victim)
  claim if succeeds {
    every at in 0..victors.size {
      (victor, share) = (victors[at], prize / victors.size)
      left_over = if at < prize % victors.size { 1 } else { 0 }
      @banked_by(victor) == (old self).banked_by(victor) + share / 2
        and @bounty_on(victor) == (old self).bounty_on(victor) + (share + 1) / 2 + left_over
    }
  }

  claim if succeeds {
    @banked_by(victim) == old @banked_by(victim) and @bounty_on(victim) == 0
  }

  claim every other: Text {
    if other != victim and not victors.has(other) {
      @bounty_on(other) == (old self).bounty_on(other)
        and @banked_by(other) == (old self).banked_by(other)
    }
  }

  @check_could_happen(knockout)
  @knockouts.push(knockout)
  @placed_by_turn += 1
}

// Only the latest can be undone, since each bounty depends on the knockouts before it.
pub fn Game.undo(edit self, knockout_id: Str) -> Knockout {
  claim succeeds == (old @phase == :playing and (old @knockouts).last()?.id == knockout_id)
  claim if succeeds { old @knockouts == @knockouts + [result] } else { identical(self, old self) }
  claim identical(self, Game { ..old self, knockouts: @knockouts, placed_by_turn: @placed_by_turn })
  claim if succeeds { @placed_by_turn == max(0, old @placed_by_turn - 1) }

  @check_phase(:playing)
  if @knockouts.last()?.id != knockout_id { fail Refusal.not_the_latest }
  if @placed_by_turn > 0 { @placed_by_turn -= 1 }
  @knockouts.remove(@knockouts.size - 1)
}

// ## Naming other victors

// They have a seat, and were still in when the knockout at this position counted, or else are
// placed above its victim.
spec fn Game.could_have_made(self, at: Int, player: Str) -> Bool {
  require 0 <= at < @knockouts.size

  victim = @knockouts[at].victim
  was_in = every i in 0..at { @knockouts[i].victim != player }
  is_above = @place_of(player) is some(own) and @place_of(victim) is some(theirs) and own < theirs
  @players.has(player) and player != victim and (was_in or is_above)
}

spec fn Game.could_have_shared(self, at: Int, victors: [Text]) -> Bool {
  require 0 <= at < @knockouts.size

  not victors.is_empty()
    and are_distinct(victors)
    and every victor in victors { @could_have_made(at, victor) }
}

// Those who went out before the knockout at this position, both by when theirs counted and by
// place.
fn Game.out_by_then(self, at: Int) -> List<Text> {
  require 0 <= at < @knockouts.size
  claim every player in @players {
    @could_have_made(at, player) == (player != @knockouts[at].victim and not result.has(player))
  }

  claim not result.has(@knockouts[at].victim)

  proof who_has_a_place(self, @knockouts[at].victim)
  prove every earlier in @knockouts[..at] {
    @place_of(earlier.victim) is not none
      and @place_of(earlier.victim) != @place_of(@knockouts[at].victim)
  } by {
    who_has_a_place(self, earlier.victim)
    none_who_are_out_share_a_place(self, earlier.victim, @knockouts[at].victim)
  }

  places = @places()
  victims_place = places.of(@knockouts[at].victim) else panic("everyone who is out has a place")
  @knockouts[..at]
    .map(it => it.victim)
    .filter(id => places.of(id) is some(own) and own > victims_place)
}

// Everyone to whom this knockout can be corrected, in the order of their seats.
pub fn Game.possible_victors(self, knockout_id: Str) -> List<Text> {
  spec position = @knockouts.find_where(it => it.id == knockout_id)
  claim every player: Text {
    result.has(player) == (position is some(i) and @could_have_made(i, player))
  }

  at = @knockouts.find_where(it => it.id == knockout_id) else return []
  too_early = @out_by_then(at)
  @players.filter(player => player != @knockouts[at].victim and not too_early.has(player))
}

// Gives a knockout other victors, and returns it as it was.
pub fn Game.correct(edit self, knockout_id: Str, victors: [Text]) -> Knockout {
  proved require are_in_seat_order(@players, victors)
  spec was = old @knockouts
  spec position = was.find_where(it => it.id == knockout_id)
  claim succeeds
    == (old @phase == :playing and position is some(i) and (old self).could_have_shared(i, victors))

  claim if fails { identical(self, old self) }
  claim identical(self, Game { ..old self, knockouts: @knockouts })
  claim if succeeds {
    position is some(i) and result == was[i] and @knockouts == with_victors(was, i, victors)
  }

  // Every knockout keeps its victim and its turn, and none moves unless a victor's own was earlier.
  claim if succeeds and position is some(i) {
    in_place = was[..i] + [Knockout { ..was[i], victors }] + was[i + 1..]
    is_permutation(@knockouts, in_place)
      and (was[..i].any(it => victors.has(it.victim)) or @knockouts == in_place)
  }

  // Nobody comes back in, or goes out.
  claim every player: Text { @is_out(player) == (old self).is_out(player) }

  @check_phase(:playing)
  at = @knockouts.find_where(it => it.id == knockout_id) else fail Refusal.does_not_count
  knockout = copy @knockouts[at]
  @give_to(at, victors)
  knockout
}

// The game once a report has counted for these victors. It's as if the report counted as it stands,
// and was corrected at once.
pub fn Game.settled(self, report: Knockout, victors: [Text]) -> Game {
  proved require are_in_seat_order(@players, report.victors)
  proved require are_in_seat_order(@players, victors)
  claim succeeds
    == (counted(self, report) is some(as_it_stands)
      and as_it_stands.could_have_shared(@knockouts.size, victors))
  claim if succeeds {
    result.knockouts == with_knockout(@knockouts, Knockout { ..report, victors })
      and identical(result, Game {
        ..self,
        knockouts: result.knockouts,
        placed_by_turn: @placed_by_turn + 1,
      })
      and every player: Text {
        result.is_out(player) == (@is_out(player) or player == report.victim)
      }
  }

  var game = copy self
  game.knock_out(report)
  game.give_to(@knockouts.size, victors) catch :out_by_then(victor) {
    fail Refusal.already_out(victor)
  }

  game
}

fn Game.give_to(edit self, at: Int, victors: [Text]) {
  proved require @phase is :playing and 0 <= at < @knockouts.size
  proved require are_in_seat_order(@players, victors)
  claim succeeds == (old self).could_have_shared(at, victors)
  claim if succeeds {
    @knockouts == with_victors(old @knockouts, at, victors)
  } else {
    identical(self, old self)
  }

  claim identical(self, Game { ..old self, knockouts: @knockouts })
  claim every player: Text { @is_out(player) == (old self).is_out(player) }

  too_early = @out_by_then(at)
  for victor in victors {
    if not @players.has(victor) { fail Refusal.not_seated(victor) }
    if too_early.has(victor) { fail Refusal.out_by_then(victor) }
  }

  Knockout { ..@knockouts[at], victors }.check_is_well_formed()
  proof new_victors_are_fair(self, at, victors)
  @knockouts = with_victors(@knockouts, at, victors)
}

// ## The close

pub fn Game.close(edit self) {
  claim succeeds == (old @phase == :playing)
  claim if succeeds {
    every player: Text {
      @banked_by(player) == (old self).banked_by(player) + (old self).bounty_on(player)
        and @bounty_on(player) == 0
    }
  }

  @check_phase(:playing)
  @phase = :closed
}
