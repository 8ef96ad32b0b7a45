test "a victor banks half of a bounty, and the odd point goes on their head" {
  var pot = Pot(["ann", "bo", "cy"], 25)
  pot.knock_out("ann", ["bo"])
  expect pot.purse("ann") == Purse { bounty: 0, banked: 0 }
  expect pot.purse("bo") == Purse { bounty: 38, banked: 12 }

  pot.knock_out("bo", ["cy"])
  expect pot.purse("bo") == Purse { bounty: 0, banked: 12 }
  expect pot.purse("cy") == Purse { bounty: 44, banked: 19 }

  pot.bank_own("cy")
  expect pot.purse("cy") == Purse { bounty: 0, banked: 63 }
  expect pot.total == 75
}

test "a bounty of one point banks nothing" {
  var pot = Pot(["ann", "bo"], 1)
  pot.knock_out("ann", ["bo"])
  expect pot.purse("bo") == Purse { bounty: 2, banked: 0 }
}

test "101 points among three gives each 16 to bank, and adds 18, 18 and 17 to their heads" {
  var pot = Pot(["ann", "bo", "cy", "di"], 101)
  pot.knock_out("ann", ["bo", "cy", "di"])
  expect pot.purses.values().map(it => (it.bounty, it.banked))
    == [(0, 0), (119, 16), (119, 16), (118, 16)]
}

test "a bounty that's too small to go round goes on the first heads" {
  var pot = Pot(["ann", "bo", "cy"], 1)
  pot.knock_out("ann", ["bo", "cy"])
  expect pot.purses.values().map(it => (it.bounty, it.banked)) == [(0, 0), (2, 0), (1, 0)]
}
