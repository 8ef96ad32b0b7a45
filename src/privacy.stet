// Proves that the league's screens tell a newcomer nothing, even by how they're refused. Nothing
// calls this. access.tests tries the same on the whole server, with its writes.
import server/backend { User }
import ./account
import ./board
import ./profiles
import ./roles { Role }
import ./rulings
import ./schedule
import ./seasons
import ./state { State }
import ./story

pub type Screen =
  | me
  | calendar
  | board(Text)
  | story(Text)
  | possible_victors(Text, Text)
  | profile(Text)
  | season(Int?)

type Outcome<T, E> = replied(T) | refused(E)

fn outcome<T, E>(ask: fn() -> T fails E) -> Outcome<T, E> {
  :replied(ask() catch failure { return :refused(failure) })
}

fn looks_alike<T, E>(one: State, other: State, ask: fn(State) -> T fails E) -> ProofOnly<Bool> {
  (first, second) = (outcome(() => ask(one)), outcome(() => ask(other)))
  proof_only(identical(first, second))
}

// The two leagues may differ in everything but the newcomer's own name.
pub fn newcomer_sees_no_difference(
  user: User,
  one: State,
  other: State,
  screen: Screen,
) -> ProofOnly<Bool> fails nothing {
  claim result

  if user.role >= Role.player.rank() { return proof_only(true) }
  if one.names.get(user.id) != other.names.get(user.id) { return proof_only(true) }

  match screen {
    :me => looks_alike(one, other, db => account.me(user, db))
    :calendar => looks_alike(one, other, db => schedule.calendar(user, db))
    :board(id) => looks_alike(one, other, db => board.show(user, db, id))
    :story(id) => looks_alike(one, other, db => story.lines(user, db, id))
    :possible_victors(id, knockout_id) =>
      looks_alike(one, other, db => rulings.possible_victors(user, db, id, knockout_id))
    :profile(id) => looks_alike(one, other, db => profiles.show(user, db, id))
    :season(number) => looks_alike(one, other, db => seasons.show(user, db, number))
  }
}
