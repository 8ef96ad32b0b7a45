// What's proved about where the players of a game come.
part of game

// Those who are out fill the last places, and the rest have none until they share first.
pub proof fn who_has_a_place(game: Game, player: Str) {
  spec (size, place) = (game.players.size, game.place_of(player))
  claim if game.is_out(player) {
    place is some(number) and size - game.knockouts.size < number <= size
  } else {
    place == if game.phase is :closed and game.players.has(player) { some(1) } else { none }
  }
}

pub proof fn none_who_are_out_share_a_place(game: Game, one: Str, other: Str) {
  require game.is_out(one) and game.is_out(other) and one != other
  claim game.place_of(one) != game.place_of(other)
}

pub proof fn no_victor_is_below_their_victim(game: Game, knockout: Knockout, victor: Str) {
  require game.knockouts.has(knockout) and knockout.victors.has(victor)
  claim if game.place_of(victor) is some(place) {
    game.place_of(knockout.victim) is some(victims_place) and place < victims_place
  }

  // The latest victors are still in, so nobody who is out has first place.
  spec last_victor = game.knockouts[game.knockouts.size - 1].victors[0]
  prove game.knockouts.all_distinct(it => it.victim)
  prove game.players.has(last_victor) and not game.is_out(last_victor)
  pigeonhole(game.knockouts, it => it.victim, game.players)
  prove game.knockouts.size < game.players.size
  who_has_a_place(game, knockout.victim)
  who_has_a_place(game, victor)
}

// The same knockouts give the same places, in whatever order they counted.
pub proof fn places_ignore_the_order_of_counting(one: Game, other: Game, player: Str) {
  require one.players == other.players and one.phase == other.phase
  require is_permutation(one.knockouts, other.knockouts) and one.knockouts.all_distinct(it => it.id)
  require one.placed_by_turn == one.knockouts.size and other.placed_by_turn == other.knockouts.size
  claim one.place_of(player) == other.place_of(player)

  prove is_permutation(one.in_turn(), other.in_turn())

  permutation_distinct(other.in_turn(), one.knockouts, it => it.id)
  permutation_sorted(one.in_turn(), other.in_turn(), (a, b) => a.id < b.id)
  prove identical(one.in_turn(), other.in_turn())
  prove identical(one.places().from_last, other.places().from_last)
  prove one.is_out(player) == other.is_out(player)
  who_has_a_place(one, player)
  who_has_a_place(other, player)
}

// Unless a victim reported after one of their victors did, the earlier report has the lower place.
pub proof fn the_first_to_report_comes_last(game: Game, first: Knockout, second: Knockout) {
  require game.placed_by_turn == game.knockouts.size
  require every made in game.knockouts {
    every own in game.knockouts { not made.victors.has(own.victim) or made.id < own.id }
  }

  require game.knockouts.has(first) and game.knockouts.has(second) and first.id < second.id
  claim (game.place_of(first.victim) else 0) > (game.place_of(second.victim) else 0)

  prove victims_stay_out(game.in_turn(), game.knockouts.size)
  prove game.places().from_last == game.in_turn()
}

pub proof fn an_earlier_releases_places_stay(game: Game, at: Int) {
  require 0 <= at < game.knockouts.size - game.placed_by_turn
  claim game.place_of(game.knockouts[at].victim) == game.players.size - at

  prove victims_stay_out(game.in_turn(), at + 1)
}
