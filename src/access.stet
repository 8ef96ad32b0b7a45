// Who may see and do what. Queries and mutations get their rows from these functions, and don't
// test the user themselves.
import calls
import server/backend { User }
import server/members
import server/private_rows { Reader }
import ./game { Knockout }
import ./night { Night }
import ./roles { Role }
import ./saved_nights
import ./saved_nights { nights_in, saved_night }
import ./state { league, State }

// Someone who has been let in. Only `viewer_for` makes one, and no night can be read without it.
pub check Viewer { pub readonly id: Text, rank: Int, reader: Reader }

pub fn viewer_for(user: User) -> Viewer {
  claim succeeds == (user.role >= Role.player.rank())

  if user.role < Role.player.rank() {
    fail calls.forbidden("A host has to let you in first.").with_code("newcomer")
  }

  Viewer { id: user.id, rank: user.role, reader: private_rows.read_as(league) }
}

// ## Reading

pub fn Viewer.night(self, db: State, id: Str) -> Night {
  claim succeeds == (db.nights.row(id) is not none)
  claim if succeeds { identical(saved_night(db, id), some(result)) }

  stored = db.nights.get(id) else fail calls.not_found("That night isn't on the calendar.")
  night = stored.read(@reader) else panic("every night is the league's")
  if night.id != id { panic("every night is saved under its own id") }
  night
}

pub fn Viewer.planned_nights(self, db: State) -> List<Night> {
  @nights_of_season(db, state.no_season)
}

// Returns them with the earliest first.
pub fn Viewer.nights_of_season(self, db: State, season: Int) -> List<Night> {
  claim succeeds and is_permutation(result, nights_in(db, season))

  ids = saved_nights.find_ids(db, season)
  nights = ids.map(id => @night(db, id))
  prove identical(nights, ids.map(id => saved_night(db, id) else never))
  nights.sorted_by(night => (night.date, night.starts))
}

pub fn Viewer.nights_played_by(self, db: State, player_id: Str) -> List<Night> {
  var played = List<Night>()
  for season in 1..=db.season {
    played += @nights_of_season(db, season).filter(night => night.game.players.has(player_id))
  }

  played
}

pub fn Viewer.finds_a_seat_of(self, db: State, player_id: Str) -> Bool {
  saved_nights.has_a_seat(db, @reader, player_id)
}

// ## Hosting

pub fn Viewer.check_may_plan(self) {
  if @rank < Role.host.rank() { fail calls.forbidden("Only a host can plan a night.") }
}

// Someone who has lost the role no longer runs the nights that they planned.
pub fn Viewer.is_host_of(self, night: Night) -> Bool {
  night.host_id == @id and @rank >= Role.host.rank()
}

pub fn Viewer.hosted_night(self, db: State, id: Str) -> Night {
  claim if succeeds { result.host_id == @id }

  night = @night(db, id)
  if not @is_host_of(night) { fail calls.forbidden("Only this night's host can do that.") }
  night
}

pub fn Viewer.is_admin(self) -> Bool { @rank >= Role.admin.rank() }

pub fn Viewer.check_is_admin(self) {
  if not @is_admin() { fail calls.forbidden("Only an admin can do that.") }
}

// ## Seats

pub fn may_play(member: members.Member) -> Bool {
  member.role >= Role.player.rank() and not member.disabled
}

pub fn Viewer.night_to_seat(self, db: State, id: Str, player_id: Str) -> Night {
  if player_id == @id { @night(db, id) } else { @hosted_night(db, id) }
}

// ## Reports

pub fn open_report(night: Night, report_id: Str) -> Knockout {
  night.reports.first_where(it => it.knockout.id == report_id)?.knockout
    else fail calls.invalid("That report has already been settled or taken back.")
}

pub fn Viewer.own_report(self, night: Night, report_id: Str) -> Knockout {
  claim if succeeds { result.victim == @id }

  knockout = open_report(night, report_id)
  if knockout.victim != @id { fail calls.forbidden("That isn't your report.") }
  knockout
}

pub fn Viewer.report_to_answer(self, night: Night, report_id: Str) -> Knockout {
  claim if succeeds {
    result.victors.has(@id) and night.reports.any(it => it.knockout == result)
  }

  knockout = open_report(night, report_id)
  if not knockout.victors.has(@id) {
    fail calls.forbidden("Only a player who is named can answer that.")
  }

  knockout
}
