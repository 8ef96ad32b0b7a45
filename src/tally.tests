import ./game { game_of, out }

test "someone who misses a night has nothing for it, and equal totals share a rank" {
  var first = game_of(["ann", "bo"]), second = game_of(["cy", "bo"])
  first.knock_out(out("bo", "ann"))
  first.close()
  second.knock_out(out("bo", "cy"))
  second.close()

  everyone = tallies([first, second])
  expect everyone == [
    Tally { player: "ann", by_night: [50, 0], nights: 1, wins: 1, knockouts: 1 },
    Tally { player: "cy", by_night: [0, 50], nights: 1, wins: 1, knockouts: 1 },
    Tally { player: "bo", by_night: [0, 0], nights: 2 },
  ]
  expect everyone.map(tally => tally.rank_among(everyone)) == [1, 1, 3]
}

expect tallies([]).is_empty()
