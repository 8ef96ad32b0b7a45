// The rules of an evening's play. A Game saves who played and who knocked out whom, and the points
// are worked out from that, so there's no saved total that could drift. It doesn't know who is
// asking, which is for access.stet.
//
// This file follows an evening from seating to the close. In game/, points.stet works out the
// points, other_victors.stet has the host's corrections, and the other files only have proofs.
import server/store
import ./order { puts_victors_above_victims, order_after_adding, order_after_correcting }
import ./places { victims_stay_out, from_last_place, Places }
import ./pot { are_distinct, Pot, Purse, Stake }

part game/points, game/other_victors
part game/points_proofs, game/places_proofs, game/order_proofs

pub type Phase = seating | playing | closed

// The id is made with the report, or when the host enters a knockout that has none. Later ids sort
// after earlier ones, even if the clock goes back, so it also gives the knockout its turn.
pub data Knockout { id: Text, victim: Text, victors: List<Text> }

pub Knockout is store.Row {
  version = 2
  fn upgrade(take old: KnockoutV1) -> Knockout {
    Knockout { id: old.id, victim: old.victim, victors: [old.victor] }
  }
}

// As it was saved before a knockout could be shared.
data KnockoutV1 { id: Text, victim: Text, victor: Text }
pub KnockoutV1 is store.Row

pub type Game {
  pub readonly stake: Stake,
  pub readonly phase: Phase = :seating,
  pub readonly players: List<Text> = [],
  pub readonly knockouts: List<Knockout> = [],  // in the order that they count
  // How many of the latest knockouts are placed by their turns. Any others were saved by a release
  // that went by the order in which they counted, and they keep the places that it gave them.
  placed_by_turn: Int = 0,
}
  claim 0 <= @placed_by_turn <= @knockouts.size
  claim are_distinct(@players)
  claim is_fair(@players, @knockouts)
  claim every knockout in @knockouts { are_in_seat_order(@players, knockout.victors) }
  claim if @phase is :seating { @knockouts.is_empty() }
  // What the evening started with is fixed during play, and a closed game never changes.
  claim every method {
    old @phase == :seating or (@players == old @players and @stake == old @stake)
  }
  claim every method { old @phase != :closed or identical(self, old self) }

pub Game is store.Row

pub fn Game.new(stake: Stake) -> Game { Game { stake } }

// A case that holds a Text has the id of the player that it's about.
pub type Refusal =
  | wrong_phase(Phase)
  | too_few_players
  | play_has_begun
  | not_seated(Text)
  | already_out(Text)
  | own_victim
  | no_victor
  | named_twice
  | not_the_latest
  | does_not_count
  | out_by_then(Text)
  | already_reported(Text)
  | went_out_earlier(Text)
  | settle_first(Text)

// It has a victim and some victors, who are all different.
pub fn Knockout.is_well_formed(self) -> Bool {
  not @victors.is_empty() and are_distinct(@victors) and not @victors.has(@victim)
}

// Nobody is knocked out twice, by themselves, by someone who is already out, or by a bystander.
fn is_fair(players: [Text], knockouts: [Knockout]) -> Bool {
  every i in 0..knockouts.size {
    knockouts[i].is_well_formed()
      and players.has(knockouts[i].victim)
      and knockouts[i].victors.all(victor => players.has(victor))
      and every j in 0..i {
        knockouts[j].victim != knockouts[i].victim
          and not knockouts[i].victors.has(knockouts[j].victim)
      }
  }
}

pub fn Game.check_phase(self, phase: Phase) {
  if @phase != phase { fail Refusal.wrong_phase(@phase) }
}

// ## Seating

pub fn Game.set_seated(edit self, player: Str, is_seated: Bool) {
  claim succeeds == (old @phase == :seating)
  claim if succeeds { @players.has(player) == is_seated }
  claim @players.filter(id => id != player) == (old @players).filter(id => id != player)

  @check_phase(:seating)
  if not is_seated {
    @players.retain(other => other != player)
  } else if not @players.has(player) {
    @players.push(player)
  }
}

pub fn Game.set_stake(edit self, stake: Stake) {
  @check_phase(:seating)
  @stake = stake
}

pub fn Game.start(edit self) {
  claim succeeds == (old @phase == :seating and old @players.size >= 2)

  @check_phase(:seating)
  if @players.size < 2 { fail Refusal.too_few_players }
  @phase = :playing
}

// This is how a latecomer gets a seat.
pub fn Game.reopen_seats(edit self) {
  @check_phase(:playing)
  if not @knockouts.is_empty() { fail Refusal.play_has_begun }
  @phase = :seating
}

// Victors are kept in the order of their seats, which is how they get odd points and are named.
// Nobody is left out here, so that a list that can't be right is still refused.
pub fn Game.in_seat_order(self, named: [Text]) -> List<Text> {
  claim is_permutation(result, named) and are_in_seat_order(@players, result)

  named.sorted_by(player => seat_number(@players, player))
}

pub fn are_in_seat_order(players: [Text], victors: [Text]) -> Bool {
  every i in 1..victors.size {
    seat_number(players, victors[i - 1]) <= seat_number(players, victors[i])
  }
}

// Someone with no seat comes after everyone who has one.
fn seat_number(players: [Text], player: Str) -> Int { players.find(player) else players.size }

// ## Play

pub fn Game.knock_out(edit self, knockout: Knockout) {
  proved require are_in_seat_order(@players, knockout.victors)

  // The type's claims would hold if every knockout were refused, so this says when one counts.
  claim succeeds == old @allows(knockout)
  claim if succeeds { @knockouts == old @knockouts + [knockout] } else { identical(self, old self) }
  claim if succeeds { @placed_by_turn == old @placed_by_turn + 1 }

  // Each victor gets a share in two halves, odd points go by seat, and nobody else's points move.
  spec victim = knockout.victim
  spec victors = knockout.victors
  spec prize = old @bounty_on(victim)
  claim if succeeds {
    every at in 0..victors.size {
      (victor, share) = (victors[at], prize / victors.size)
      left_over = if at < prize % victors.size { 1 } else { 0 }
      @banked_by(victor) == (old self).banked_by(victor) + share / 2
        and @bounty_on(victor) == (old self).bounty_on(victor) + (share + 1) / 2 + left_over
    }
  }

  claim if succeeds {
    @banked_by(victim) == old @banked_by(victim) and @bounty_on(victim) == 0
  }

  claim every other: Text {
    if other != victim and not victors.has(other) {
      @bounty_on(other) == (old self).bounty_on(other)
        and @banked_by(other) == (old self).banked_by(other)
    }
  }

  @check_could_happen(knockout)
  @knockouts.push(knockout)
  @placed_by_turn += 1
}

pub spec fn Game.allows(self, knockout: Knockout) -> Bool {
  @phase == :playing
    and @is_in(knockout.victim)
    and knockout.victors.all(victor => @is_in(victor))
    and knockout.is_well_formed()
}

pub fn Game.check_could_happen(self, knockout: Knockout) {
  @check_phase(:playing)
  @check_is_in(knockout.victim)
  for victor in knockout.victors { @check_is_in(victor) }
  knockout.check_is_well_formed()
}

fn Game.check_is_in(self, player: Str) {
  if not @players.has(player) { fail Refusal.not_seated(player) }
  if @is_out(player) { fail Refusal.already_out(player) }
}

fn Knockout.check_is_well_formed(self) {
  if @victors.is_empty() { fail Refusal.no_victor }
  if @victors.has(@victim) { fail Refusal.own_victim }
  if not are_distinct(@victors) { fail Refusal.named_twice }
}

// Only the latest can be undone, since each bounty depends on the knockouts before it.
pub fn Game.undo(edit self, knockout_id: Str) -> Knockout {
  claim succeeds == (old @phase == :playing and (old @knockouts).last()?.id == knockout_id)
  claim if succeeds { old @knockouts == @knockouts + [result] } else { identical(self, old self) }
  claim identical(self, Game { ..old self, knockouts: @knockouts, placed_by_turn: @placed_by_turn })
  claim if succeeds { @placed_by_turn == max(0, old @placed_by_turn - 1) }

  @check_phase(:playing)
  if @knockouts.last()?.id != knockout_id { fail Refusal.not_the_latest }
  if @placed_by_turn > 0 { @placed_by_turn -= 1 }
  @knockouts.remove(@knockouts.size - 1)
}

// ## The close

pub fn Game.close(edit self) {
  claim succeeds == (old @phase == :playing)
  claim if succeeds {
    every player: Text {
      @banked_by(player) == (old self).banked_by(player) + (old self).bounty_on(player)
        and @bounty_on(player) == 0
    }
  }

  @check_phase(:playing)
  @phase = :closed
}

// ## How things stand

pub fn Game.is_out(self, player: Str) -> Bool { @knockouts.any(it => it.victim == player) }
pub fn Game.is_in(self, player: Str) -> Bool { @players.has(player) and not @is_out(player) }
pub fn Game.survivors(self) -> List<Text> { @players.filter(player => not @is_out(player)) }

pub fn Game.knockouts_by(self, player: Str) -> Int {
  @knockouts.count(it => it.victors.has(player))
}

pub fn Game.victors_over(self, player: Str) -> List<Text>? {
  @knockouts.first_where(it => it.victim == player)?.victors
}

// A night that was called early has no winner.
pub fn Game.winner(self) -> Text? {
  if @phase is :closed and @survivors() is [last] { last } else { none }
}

// The first player out comes last, and those who are still in at the close share first place.
pub fn Game.places(self) -> Places {
  Places {
    field_size: @players.size,
    from_last: from_last_place(@in_turn()),
    sharing_first: if @phase is :closed { @survivors() } else { [] },
  }
}

pub fn Game.place_of(self, player: Str) -> Int? { @places().of(player) }

fn Game.in_turn(self) -> List<Knockout> {
  kept = @knockouts.size - @placed_by_turn
  @knockouts[..kept] + @knockouts[kept..].sorted_by(it => it.id[..])
}
