// A night that was saved before a knockout could be shared.
import bytes
import codec
import ./night { Night, signed }

// That release wrote this row. It's for 100 points a head, and seats Hal, Ann, Bo, Cy and Di. Ann
// named Bo, who confirmed. Cy named Hal, who disputed it. Di named Bo, who hasn't answered.
const row = """
  iisIVS86Rdhdc3hOlXy0jrn70ir6GZJRowLGDa8ugq1CNtkARGhvc3TAx9uCrUI22QBCYm/CrleDQR3YXWm/Q2Fu
  bkExQmJvGGSCrUI22QBDaGFswS7xg0Ed2F1pv0JjeUEyQ2hhbAFFbmlnaHREaG9zdIUHB9UTK1tvrXjoZUNoYWxD
  YW5uQmJvQmN5QmRpGGQBoQNBHdhdab9DYW5uQTFCYm/A2ikbwCovBACiAgOaMqGDQR3YXWm/QmN5QTJDaGFsAYNB
  Hdhdab9CZGlBM0JibwBLVGhlIGtpdGNoZW4=
  """

pub fn night_saved_before_split_pots() -> Night {
  bytes.read_row<Night>(codec.from_base64(row.replace("\n", "")) else never) else never
}

fn purses(night: Night) -> List<(Int, Int)> {
  night.game.pot().purses.values().map(purse => (purse.bounty, purse.banked))
}

test "an old night keeps its points and places, and its open reports can still be answered" {
  var night = night_saved_before_split_pots()
  expect purses(night) == [(100, 0), (0, 0), (150, 50), (100, 0), (100, 0)]
  expect night.report_by("cy")?.answer_of("hal") == :disputed
  expect night.report_by("di")?.answer_of("bo") == :unanswered

  night.confirm(signed("hal"), night.report_by("cy")?.knockout else never)
  expect purses(night) == [(150, 50), (0, 0), (150, 50), (0, 0), (100, 0)]
  expect night.game.place_of("ann") == 5 and night.game.place_of("cy") == 4
}
