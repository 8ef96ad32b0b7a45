pub fn game_of(players: List<Text>) -> Game {
  var game = Game(25)
  for player in players { game.set_seated(player, true) }
  game.start()
  game
}

// Each knockout's id is its victim's.
pub fn out(victim: Str, victor: Str) -> Knockout { split(victim, [victor]) }

pub fn split(victim: Str, victors: List<Text>) -> Knockout {
  Knockout { id: victim, victim, victors }
}

// Leaves just the fields that were saved while places went by the order of counting.
pub fn as_once_saved(game: Game) -> Game {
  Game { stake: game.stake, phase: game.phase, players: game.players, knockouts: game.knockouts }
}

test "the last player banks their own bounty when the night is closed" {
  var game = game_of(["ann", "bo", "cy"])
  game.knock_out(out("ann", "bo"))
  game.knock_out(out("bo", "cy"))
  expect game.pot().purse("cy").banked == 19 and game.winner() is none

  game.close()
  expect game.players.map(player => game.pot().purse(player).banked) == [0, 12, 63]
  expect game.winner() == "cy"
}

test "if a night is called early, each survivor banks their bounty and nobody wins" {
  var game = game_of(["ann", "bo", "cy"])
  game.knock_out(out("ann", "bo"))
  game.close()
  expect game.players.map(player => game.pot().purse(player).banked) == [0, 50, 25]
  expect game.players.filter_map(player => game.place_of(player)) == [3, 1, 1]
  expect game.winner() is none
}

test "nobody is knocked out twice, by themselves, by someone who is out, or by a bystander" {
  var game = game_of(["ann", "bo", "cy"])
  game.knock_out(out("ann", "bo"))
  expect game.knock_out(out("ann", "cy")) fails Refusal.already_out("ann")
  expect game.knock_out(out("cy", "ann")) fails Refusal.already_out("ann")
  expect game.knock_out(out("cy", "cy")) fails Refusal.own_victim
  expect game.knock_out(out("cy", "di")) fails Refusal.not_seated("di")
}

test "every victor is checked, and there has to be one" {
  var game = game_of(["ann", "bo", "cy", "di"])
  game.knock_out(out("di", "bo"))
  expect game.knock_out(split("ann", [])) fails Refusal.no_victor
  expect game.knock_out(split("ann", ["bo", "bo"])) fails Refusal.named_twice
  expect game.knock_out(split("bo", ["ann", "bo"])) fails Refusal.own_victim
  expect game.knock_out(split("ann", ["bo", "di"])) fails Refusal.already_out("di")
  expect game.knock_out(split("ann", ["bo", "ed"])) fails Refusal.not_seated("ed")
}

test "someone who gives up their seat and takes another is named last" {
  var game = Game(25)
  for player in ["ann", "bo", "cy"] { game.set_seated(player, true) }
  for is_seated in [false, true] { game.set_seated("ann", is_seated) }
  expect game.in_seat_order(["cy", "ann", "bo"]) == ["bo", "cy", "ann"]
}

test "knockouts are undone from the latest back, and the points follow" {
  var game = game_of(["ann", "bo", "cy"])
  game.knock_out(out("ann", "bo"))
  earlier = copy game
  game.knock_out(out("bo", "cy"))
  expect game.undo("ann") fails Refusal.not_the_latest
  expect game.undo("bo") == out("bo", "cy")
  expect game == earlier
  expect game.undo("bo") fails Refusal.not_the_latest
}

test "a corrected knockout keeps its position, and can go to someone who has gone out since" {
  var game = game_of(["ann", "bo", "cy", "di"])
  game.knock_out(out("ann", "bo"))
  game.knock_out(out("cy", "di"))
  expect game.correct("ann", ["cy"]) == out("ann", "bo")
  expect game.knockouts == [out("ann", "cy"), out("cy", "di")]
  expect game.players.map(player => game.pot().purse(player).banked) == [0, 0, 12, 19]
  expect game.undo("ann") fails Refusal.not_the_latest
}

test "a correction can't name someone who was already out, or change what doesn't count" {
  var game = game_of(["ann", "bo", "cy", "di"])
  game.knock_out(out("ann", "bo"))
  game.knock_out(out("cy", "bo"))
  expect game.correct("cy", ["ann", "di"]) fails Refusal.out_by_then("ann")
  expect game.correct("cy", []) fails Refusal.no_victor
  expect game.correct("cy", ["cy"]) fails Refusal.own_victim
  expect game.correct("cy", ["di", "di"]) fails Refusal.named_twice
  expect game.correct("cy", ["di", "ed"]) fails Refusal.not_seated("ed")
  _ = game.undo("cy")
  expect game.correct("cy", ["di"]) fails Refusal.does_not_count
  game.close()
  expect game.correct("ann", ["di"]) fails Refusal.wrong_phase(:closed)
}

// Each digit of `choices` has a bit for each player who is named for one knockout.
fn victors_for(choices: Int, at: Int, players: [Text]) -> List<Text> {
  players.filter(player => ((choices >> (4 * at + (players.find(player) else never))) & 1) == 1)
}

// Returns none if any of them is refused.
fn played(players: List<Text>, knockouts: [Knockout]) -> Game? {
  var game = game_of(players)
  for knockout in knockouts {
    game.knock_out(knockout) catch _ { return none }
  }

  game
}

test "at a table of four, every correction ends as naming those victors at first would have" {
  players: List<Text> = ["ann", "bo", "cy", "di"]
  victims = ["cy", "ann", "di"]
  for choices in 0..16.pow(3) {
    told = List.filled_by(3, at => split(victims[at], victors_for(choices, at, players)))
    before = played(players, told) else continue
    for at in 0..3 {
      for choice in 0..16 {
        var game = copy before, truth = copy told
        truth[at].victors = victors_for(choice, 0, players)
        victors = copy truth[at].victors

        // Ann's turn is before Cy's, so hers counts first if it goes to him.
        if at == 1 and victors.has("cy") { truth.swap(0, 1) }
        if played(players, truth) is some(expected) {
          _ = game.correct(victims[at], victors)
          expect game == expected
        } else {
          expect game.correct(victims[at], victors) fails _
          expect game == before
        }
      }
    }
  }
}

test "a game needs two players, and sitting down twice is one seat" {
  var game = Game(25)
  game.set_seated("ann", true)
  game.set_seated("ann", true)
  expect game.start() fails Refusal.too_few_players
}

test "a latecomer can only be seated before the first knockout" {
  var game = game_of(["ann", "bo"])
  expect game.set_seated("cy", true) fails Refusal.wrong_phase(:playing)
  game.reopen_seats()
  game.set_seated("cy", true)
  game.start()
  expect game.pot().total == 75

  game.knock_out(out("ann", "bo"))
  expect game.reopen_seats() fails Refusal.play_has_begun
}
