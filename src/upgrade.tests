// Nights that earlier releases saved.
import bytes
import codec
import ./night { Night }
import ./sample_nights { by_host, signed }

// This row was written before a knockout could be shared. It's for 100 points a head, and seats
// Hal, Ann, Bo, Cy and Di. Ann named Bo, who confirmed. Cy named Hal, who disputed it. Di named Bo,
// who hasn't answered.
const row = """
  iisIVS86Rdhdc3hOlXy0jrn70ir6GZJRowLGDa8ugq1CNtkARGhvc3TAx9uCrUI22QBCYm/CrleDQR3YXWm/Q2Fu
  bkExQmJvGGSCrUI22QBDaGFswS7xg0Ed2F1pv0JjeUEyQ2hhbAFFbmlnaHREaG9zdIUHB9UTK1tvrXjoZUNoYWxD
  YW5uQmJvQmN5QmRpGGQBoQNBHdhdab9DYW5uQTFCYm/A2ikbwCovBACiAgOaMqGDQR3YXWm/QmN5QTJDaGFsAYNB
  Hdhdab9CZGlBM0JibwBLVGhlIGtpdGNoZW4=
  """

// The same table, from before a knockout could be corrected. The host entered that Bo and Di
// knocked out Ann, and entered and undid Bo's knockout. Cy named Hal and Di, and Hal has confirmed.
const row_before_corrections = """
  iisIVS86Rdhdc3hOlXy0jrn70ir6GZJRpQLGDa8ugq1CNtkARGhvc3TAx9uCrUI22QBEaG9zdMLaU4QAAEEdqlvY
  XQJDYW5uYkJib0JkaUExGGSCrUI22QBEaG9zdMLaU4QAAEEdqlvYXQJCYm9hQ2hhbEEzGH2CrUI22QBEaG9zdMEg
  B4QAAEEdqlvYXQJCYm9hQ2hhbEEzgq1CNtkARGhvc3TA/QcBRW5pZ2h0RGhvc3SFBwfVEytbb6146GVDaGFsQ2Fu
  bkJib0JjeUJkaRhkAaEEAABBHapb2F0CQ2FubmJCYm9CZGlBMcDaKRvAKi8EAKEDAABsKAOaAmLArlfA9bGEAABB
  Hapb2F0CQmN5YkNoYWxCZGlBMktUaGUga2l0Y2hlbg==
  """

fn night_in(encoded: Str) -> Night {
  bytes.read_row<Night>(codec.from_base64(encoded.replace("\n", "")) else never) else never
}

pub fn night_saved_before_split_pots() -> Night { night_in(row) }

fn purses(night: Night) -> List<(Int, Int)> {
  night.game.pot().purses.values().map(purse => (purse.bounty, purse.banked))
}

test "an old night keeps its points and places, and its open reports can still be answered" {
  var night = night_saved_before_split_pots()
  expect purses(night) == [(100, 0), (0, 0), (150, 50), (100, 0), (100, 0)]
  expect night.report_by("cy")?.answer_of("hal") == :disputed
  expect night.report_by("di")?.answer_of("bo") == :unanswered

  night.confirm(signed("hal"), night.report_by("cy")?.knockout else never)
  expect purses(night) == [(150, 50), (0, 0), (150, 50), (0, 0), (100, 0)]
  expect night.game.place_of("ann") == 5 and night.game.place_of("cy") == 4
}

test "a night that was in play before there were corrections can be corrected" {
  var night = night_in(row_before_corrections)
  expect purses(night) == [(100, 0), (0, 0), (125, 25), (100, 0), (125, 25)]
  expect night.story[3..].map(entry => entry.event) is [:undone(_), :taken_over]
  expect night.correct(by_host, "3", ["di"]) fails :does_not_count

  night.correct(by_host, "1", ["cy"])
  night.confirm(signed("di"), night.report_by("cy")?.knockout else never)
  expect purses(night) == [(138, 37), (0, 0), (100, 0), (0, 50), (138, 37)]
}
