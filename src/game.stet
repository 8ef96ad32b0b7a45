// The rules of an evening's play. A Game saves who played and who knocked out whom, and the points
// are worked out from that, so there's no saved total that could drift. It doesn't know who is
// asking, which is for access.stet.
import server/store
import ./pot { are_distinct, Pot, Purse, Stake }

pub type Phase = seating | playing | closed

pub data Knockout { id: Text, victim: Text, victor: Text }

pub type Game {
  pub readonly stake: Stake,
  pub readonly phase: Phase = :seating,
  pub readonly players: List<Text> = [],
  pub readonly knockouts: List<Knockout> = [],  // in the order that they counted
}
  claim are_distinct(@players)
  claim is_fair(@players, @knockouts)
  claim if @phase is :seating { @knockouts.is_empty() }

pub Game is store.Row

pub fn Game.new(stake: Stake) -> Game { Game { stake } }

// A case that holds a Text has the id of the player that it's about.
pub type Refusal =
  | wrong_phase(Phase)
  | too_few_players
  | play_has_begun
  | not_seated(Text)
  | already_out(Text)
  | own_victim
  | not_the_latest
  | already_reported(Text)
  | went_out_earlier(Text)
  | settle_first(Text)

// Nobody is knocked out twice, by themselves, by someone who is already out, or by a bystander.
fn is_fair(players: [Text], knockouts: [Knockout]) -> Bool {
  every i in 0..knockouts.size {
    players.has(knockouts[i].victim)
      and players.has(knockouts[i].victor)
      and knockouts[i].victim != knockouts[i].victor
      and every j in 0..i {
        knockouts[j].victim != knockouts[i].victim and knockouts[j].victim != knockouts[i].victor
      }
  }
}

// ## How things stand

pub fn Game.is_out(self, player: Str) -> Bool { @knockouts.any(it => it.victim == player) }
pub fn Game.is_in(self, player: Str) -> Bool { @players.has(player) and not @is_out(player) }
pub fn Game.survivors(self) -> List<Text> { @players.filter(player => not @is_out(player)) }

pub fn Game.knockouts_by(self, player: Str) -> Int { @knockouts.count(it => it.victor == player) }

pub fn Game.victor_over(self, player: Str) -> Text? {
  @knockouts.first_where(it => it.victim == player)?.victor
}

// The first player out comes last, and those who are still in at the close share first place.
pub fn Game.place_of(self, player: Str) -> Int? {
  if @knockouts.find_where(it => it.victim == player) is some(at) { return @players.size - at }
  if @phase is :closed and @players.has(player) { 1 } else { none }
}

// A night that was called early has no winner.
pub fn Game.winner(self) -> Text? {
  if @phase is :closed and @survivors() is [last] { last } else { none }
}

// Everyone's points before the close, which is when the last player banks their own bounty.
fn Game.pot_in_play(self) -> Pot {
  claim result.total == @stake * @players.size
  claim if @knockouts.is_empty() {
    every player in @players { result.purse(player) == Purse { bounty: @stake } }
  }

  // Every point is with a player, and none is left on the head of someone who is out.
  claim every player, _ in result.purses { @players.has(player) }
  claim every knockout in @knockouts { result.purse(knockout.victim).bounty == 0 }

  var points = Pot(@players, @stake)
  for done, knockout in @knockouts {
    invariant every i in 0..done { points.purse(@knockouts[i].victim).bounty == 0 }

    points.knock_out(knockout.victim, knockout.victor)
  }

  points
}

pub fn Game.pot(self) -> Pot {
  spec in_play = @pot_in_play()
  claim result.total == @stake * @players.size
  claim if @phase is :closed {
    every player in @players {
      result.purse(player).bounty == 0
        and result.purse(player).banked
          == in_play.purse(player).banked + in_play.purse(player).bounty
    }
  } else {
    identical(result, in_play)
  }

  var points = @pot_in_play()
  if @phase is :closed {
    for player in @players { points.bank_own(player) }
  }

  points
}

pub fn Game.check_phase(self, phase: Phase) {
  if @phase != phase { fail Refusal.wrong_phase(@phase) }
}

fn Game.check_is_in(self, player: Str) {
  if not @players.has(player) { fail Refusal.not_seated(player) }
  if @is_out(player) { fail Refusal.already_out(player) }
}

pub fn Game.check_could_happen(self, knockout: Knockout) {
  @check_phase(:playing)
  @check_is_in(knockout.victim)
  @check_is_in(knockout.victor)
  if knockout.victim == knockout.victor { fail Refusal.own_victim }
}

// ## Before play

pub fn Game.set_seated(edit self, player: Str, is_seated: Bool) {
  @check_phase(:seating)
  if not is_seated {
    @players.retain(other => other != player)
  } else if not @players.has(player) {
    @players.push(player)
  }
}

pub fn Game.set_stake(edit self, stake: Stake) {
  @check_phase(:seating)
  @stake = stake
}

pub fn Game.start(edit self) {
  @check_phase(:seating)
  if @players.size < 2 { fail Refusal.too_few_players }
  @phase = :playing
}

// This is how a latecomer gets a seat.
pub fn Game.reopen_seats(edit self) {
  @check_phase(:playing)
  if not @knockouts.is_empty() { fail Refusal.play_has_begun }
  @phase = :seating
}

// ## During play

pub fn Game.knock_out(edit self, knockout: Knockout) {
  // The type's claims would hold if every knockout were refused, so this says when one counts.
  claim succeeds
    == (old @phase == :playing
      and old @is_in(knockout.victim)
      and old @is_in(knockout.victor)
      and knockout.victim != knockout.victor)
  claim if succeeds { @knockouts == old @knockouts + [knockout] } else { identical(self, old self) }

  @check_could_happen(knockout)
  @knockouts.push(knockout)
}

// Only the latest can be undone, since each bounty depends on the knockouts before it.
pub fn Game.undo(edit self, knockout_id: Str) -> Knockout {
  @check_phase(:playing)
  if @knockouts.last()?.id != knockout_id { fail Refusal.not_the_latest }
  @knockouts.remove(@knockouts.size - 1)
}

pub fn Game.close(edit self) {
  @check_phase(:playing)
  @phase = :closed
}
