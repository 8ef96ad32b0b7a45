// Nights for the tests that call the rules as plain functions, with no server.
import time
import ./game { as_once_saved, Knockout }
import ./night { Night, Stamp, tamper }

pub const by_host = Stamp { actor: "host", at: Moment.epoch() }

pub fn signed(actor: Str) -> Stamp { Stamp { actor, at: Moment.epoch() } }

pub fn planned_night(players: List<Text>, stake: Int = 25) -> Night {
  date = time.Date.parse("2027-03-05") else never
  starts = time.TimeOfDay.parse("19:30") else never
  var night = Night("night", "host", "The kitchen", date, starts, stake)
  for player in players { night.set_seated(player, true) }
  night
}

pub fn night_in_play(players: List<Text>, stake: Int = 25) -> Night {
  var night = planned_night(players, stake)
  night.start(by_host, 1)
  night
}

// Makes these reports in order, as in "ann bo" for Ann naming Bo.
pub fn night_with_reports(players: List<Text>, reports: [Str], stake: Int = 25) -> Night {
  var night = night_in_play(players, stake)
  for turn, names in reports {
    (victim, victor) = names.cut(' ')
    night.report(Knockout { id: "{turn}", victim, victors: [victor else never] })
  }

  night
}

pub fn confirm_all(edit night: Night, knockout: Knockout) {
  for victor in knockout.victors { night.confirm(signed(victor), knockout) }
}

pub fn confirm_each(edit night: Night, victims: [Str]) {
  for victim in victims {
    confirm_all(edit night, night.report_by(victim)?.knockout else never)
  }
}

pub fn places_in(night: Night) -> List<Int> {
  night.game.players.filter_map(player => night.game.place_of(player))
}

// Leaves the night as it was saved while places went by the order of counting.
pub fn forget_turns(edit night: Night) {
  tamper(edit night, game => { game = as_once_saved(game) })
}
