test "a victor banks half of a bounty, and the odd point goes on their head" {
  var pot = Pot(["ann", "bo", "cy"], 25)
  pot.knock_out("ann", "bo")
  expect pot.purse("ann") == Purse { bounty: 0, banked: 0 }
  expect pot.purse("bo") == Purse { bounty: 38, banked: 12 }

  pot.knock_out("bo", "cy")
  expect pot.purse("bo") == Purse { bounty: 0, banked: 12 }
  expect pot.purse("cy") == Purse { bounty: 44, banked: 19 }

  pot.bank_own("cy")
  expect pot.purse("cy") == Purse { bounty: 0, banked: 63 }
  expect pot.total == 75
}

test "a bounty of one point banks nothing" {
  var pot = Pot(["ann", "bo"], 1)
  pot.knock_out("ann", "bo")
  expect pot.purse("bo") == Purse { bounty: 2, banked: 0 }
}
