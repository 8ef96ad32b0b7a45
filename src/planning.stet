// Putting a night on the calendar, and filling its seats.
import calls { Edit }
import time
import unicode
import server/backend { Tx, User }
import ./access { viewer_for }
import ./account { name_of }
import ./night { Night, Venue }
import ./pot { Stake }
import ./saving { change_night }
import ./state { database, State }

pub data Details { place: Venue, date: time.Date, starts: time.TimeOfDay, stake: Stake }

pub fn details_of(night: Night) -> Details {
  Details { place: night.place, date: night.date, starts: night.starts, stake: night.game.stake }
}

// The server doesn't know the league's time zone, so a date counts until it's over everywhere.
fn check_not_past(date: time.Date, now: Moment) {
  if date < time.date(now - 12h) {
    fail calls.invalid("That date has already passed.", field: "date")
  }
}

// Whoever plans a night hosts it, and has the first seat. This returns its id.
export mutation plan(user: User, edit db: State, edit tx: Tx, details: Details) -> Text {
  viewer_for(user).check_may_plan()
  Details { place, date, starts, stake } = details
  check_not_past(date, tx.now)

  id = tx.new_id()
  if db.nights.has(id) { panic("a new id is never in use") }

  planned = Night(id, user.id, place, date, starts, stake)
  change_night(edit db, planned, night => night.set_seated(user.id, true))
  id
}

export mutation update(
  user: User,
  edit db: State,
  edit tx: Tx,
  id: Text,
  change: Edit<Details>,
) -> Details {
  saved = viewer_for(user).hosted_night(db, id)
  details = change.over(details_of(saved))
  if details.date != saved.date { check_not_past(details.date, tx.now) }

  change_night(edit db, saved, night => {
    night.set_stake(details.stake)
    (night.place, night.date, night.starts) = (details.place, details.date, details.starts)
  })

  details
}

pub data Guest { key id: Text, name: Text }

// Everyone whom the host can seat or unseat.
export query guests(user: User, id: Text) -> List<Guest> {
  seated = viewer_for(user).hosted_night(database.state(), id).game.players

  // A seat can outlast its account, if the invitation was withdrawn.
  others =
    database.members().list().items.filter(it => access.may_play(it) and not seated.has(it.id))
  ids = seated + others.map(member => member.id)
  ids
    .map(guest_id => Guest { id: guest_id, name: name_of(database.state(), guest_id) })
    .sorted_by(guest => unicode.name_key(guest.name))
}

export mutation set_seat(
  user: User,
  edit db: State,
  edit tx: Tx,
  id: Text,
  player_id: Text,
  is_seated: Bool,
) {
  saved = viewer_for(user).night_to_seat(db, id, player_id)
  if is_seated and not (tx.members.get(player_id) is some(member) and access.may_play(member)) {
    fail calls.invalid("That person isn't one of the league's players.")
  }

  change_night(edit db, saved, night => night.set_seated(player_id, is_seated))
}
