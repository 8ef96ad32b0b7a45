// Taking a night from one stage to the next. Each of these is given the version of the night that
// the host was looking at, so that they never decide on a screen that's out of date.
import calls { Seen }
import server/backend { Tx, User }
import ./access { viewer_for }
import ./account { names_of }
import ./board { Version, version_of }
import ./game { Refusal }
import ./night { Night }
import ./saved_nights { saved_night }
import ./saving { change_night, stamp }
import ./state { State }

fn night_as_seen(user: User, db: State, seen: Seen<Version>) -> Night {
  night = viewer_for(user).hosted_night(db, seen.value.id)
  seen.check_unchanged(version_of(night), "The table has just changed. Have a look, and try again.")
  night
}

export mutation start(user: User, edit db: State, edit tx: Tx, seen: Seen<Version>) {
  // Everyone who plays has an account, with which to claim their points.
  claim if succeeds {
    saved_night(db, seen.value.id) is some(night)
      and night.game.players.all(player => tx.members.get(player) is not none)
  }

  (saved, season) = (night_as_seen(user, db, seen), db.season)
  if saved.game.phase is :seating { check_none_withdrawn(db, tx, saved.game.players) }
  change_night(edit db, saved, night => night.start(stamp(tx), season))
}

// A withdrawal removes a guest's account, and leaves their seat.
fn check_none_withdrawn(db: State, tx: Tx, players: [Text]) {
  withdrawn = players.filter(player => tx.members.get(player) is none)
  if withdrawn.is_empty() { return }

  why = if withdrawn.size == 1 { "invitation was" } else { "invitations were" }
  fail calls.invalid(
    "Unseat {names_of(db, withdrawn)} before you start, since their {why} withdrawn."
  )
}

export mutation reopen_seats(user: User, edit db: State, edit tx: Tx, seen: Seen<Version>) {
  saved = night_as_seen(user, db, seen)
  change_night(edit db, saved, night => night.reopen_seats(stamp(tx)))
}

export mutation close(user: User, edit db: State, edit tx: Tx, seen: Seen<Version>) {
  saved = night_as_seen(user, db, seen)
  change_night(edit db, saved, night => night.close(stamp(tx)))
}

export mutation cancel(user: User, edit db: State, seen: Seen<Version>) {
  saved = night_as_seen(user, db, seen)
  if saved.game.phase != :seating {
    fail calls.invalid("A night can't be canceled once play has started.")
  }

  // Otherwise a host could undo a night that went against them, and leave no trace of it.
  if saved.tells_of_a_knockout() {
    fail calls.invalid(
      "This night's story has a knockout or a ruling, so it can't be canceled. You can change its date."
    )
  }

  db.nights.remove(saved.id)
}

// For when a night's host can't be there to run it.
export mutation take_over(user: User, edit db: State, edit tx: Tx, seen: Seen<Version>) {
  viewer = viewer_for(user)
  viewer.check_is_admin()
  saved = viewer.night(db, seen.value.id)
  seen.check_unchanged(version_of(saved))
  change_night(edit db, saved, night => {
    if night.game.phase is :closed { fail Refusal.wrong_phase(:closed) }
    night.host_id = user.id
    night.note(stamp(tx), :taken_over)
  })
}
