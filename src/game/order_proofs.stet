// What's proved about the order of a game's knockouts, once the host has named other victors.
part of game

// ## The new order is fair

proof fn new_victors_are_fair(game: Game, at: Int, victors: [Text]) {
  require 0 <= at < game.knockouts.size and game.could_have_shared(at, victors)
  claim is_fair(game.players, order_after_correcting(game.knockouts, at, victors))

  spec (earlier, later) = (game.knockouts[..at], game.knockouts[at + 1..])
  spec corrected = Knockout { ..game.knockouts[at], victors }
  spec reordered = order_after_correcting(game.knockouts, at, victors)
  fair_means(game.players, game.knockouts)
  new_victors_are_still_in(game, at, victors)
  prove victims_stay_out(later, later.size)
  victims_stay_out_when_joined(order_after_adding(earlier, corrected), later)
  prove victims_stay_out(reordered, reordered.size)
  prove (earlier + [corrected] + later).all_distinct(it => it.victim)
  permutation_distinct(reordered, earlier + [corrected] + later, it => it.victim)
}

proof fn new_victors_are_still_in(game: Game, at: Int, victors: [Text]) {
  require 0 <= at < game.knockouts.size and game.could_have_shared(at, victors)

  spec earlier = game.knockouts[..at]
  spec corrected = Knockout { ..game.knockouts[at], victors }
  claim victims_stay_out(order_after_adding(earlier, corrected), at + 1)

  fair_means(game.players, game.knockouts)
  prove every made in earlier {
    every victor in made.victors { game.places().rank(victor) < game.places().rank(made.victim) }
  } by {
    victors_are_higher(game, made, victor)
  }

  prove puts_victors_above_victims(game.places(), earlier, corrected)
}

proof fn victors_are_higher(game: Game, knockout: Knockout, victor: Str) {
  require game.knockouts.has(knockout) and knockout.victors.has(victor)
  claim game.places().rank(victor) < game.places().rank(knockout.victim)

  // There are no more victims than players, so the victim's place is at least 1.
  pigeonhole(game.knockouts, it => it.victim, game.players)
  no_victor_is_below_their_victim(game, knockout, victor)
}

proof fn fair_means(players: [Text], knockouts: [Knockout]) {
  claim is_fair(players, knockouts)
    == (victims_stay_out(knockouts, knockouts.size)
      and knockouts.all_distinct(it => it.victim)
      and every knockout in knockouts {
        knockout.is_well_formed()
          and players.has(knockout.victim)
          and knockout.victors.all(victor => players.has(victor))
      })
}

pub proof fn victims_stay_out_when_joined(front: [Knockout], back: [Knockout]) {
  spec are_apart = every done in front { back.all(it => not it.victors.has(done.victim)) }
  claim if victims_stay_out(front, front.size) and victims_stay_out(back, back.size) and are_apart {
    victims_stay_out(front + back, front.size + back.size)
  }
}

// ## An earlier release's places stay

// Those who were placed by the order of counting are below everyone else, so no move reaches them.
pub proof fn a_move_leaves_an_earlier_releases_places(
  game: Game,
  at: Int,
  victors: [Text],
  kept: Int,
) {
  require 0 <= at < game.knockouts.size and game.could_have_shared(at, victors)
  require 0 <= kept < game.knockouts.size - game.placed_by_turn
  claim order_after_correcting(game.knockouts, at, victors)[kept].victim
    == game.knockouts[kept].victim

  prove every i in 0..min(kept + 1, at) { not victors.has(game.knockouts[i].victim) } by {
    kept_places_are_the_lowest(game, i, at)
    prove not game.could_have_made(at, game.knockouts[i].victim)
  }
}

proof fn kept_places_are_the_lowest(game: Game, kept: Int, at: Int) {
  require 0 <= kept < game.knockouts.size - game.placed_by_turn and kept < at < game.knockouts.size
  claim game.places().rank(game.knockouts[at].victim)
    < game.places().rank(game.knockouts[kept].victim)

  spec victim = game.knockouts[at].victim
  spec from_last = game.players.size - game.places().rank(victim)
  who_has_a_place(game, victim)
  an_earlier_releases_places_stay(game, kept)
  if from_last <= kept {
    an_earlier_releases_places_stay(game, from_last)
    none_who_are_out_share_a_place(game, victim, game.knockouts[from_last].victim)
  }
}

// ## For claims about a report

// `knock_out` as a function that a claim can call. It judges `if_counted`, so no code uses it.
fn counted(take game: Game, knockout: Knockout) -> Game? {
  proved require are_in_seat_order(game.players, knockout.victors)

  game.knock_out(knockout) catch _ { return none }
  game
}
