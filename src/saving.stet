// Saves a change to a night, or tells the person why the game's rules refuse it.
import calls
import server/backend { Tx }
import server/private_rows { Private }
import ./account { name_of }
import ./game { Refusal }
import ./night { Night, Stamp }
import ./state { league, State }

pub fn stamp(tx: Tx) -> Stamp { Stamp { actor: tx.user_id, at: tx.now } }

pub fn change_night(edit db: State, take night: Night, change: fn(edit Night) fails Refusal) {
  change(edit night) catch refusal { fail calls.invalid(explain(db, refusal)) }
  night.revision += 1
  db.nights.put(night.id, Private(league, night))
}

fn explain(db: State, refusal: Refusal) -> Text {
  match refusal {
    :wrong_phase(:seating) => "Play hasn't started yet."
    :wrong_phase(:playing) => "Play has already started."
    :wrong_phase(:closed) => "This night is closed, so it can't be changed."
    :too_few_players => "It takes at least two players to start."
    :play_has_begun => "The seats can't be reopened once a knockout has been reported."
    :not_seated(id) => "{name_of(db, id)} has no seat at this table."
    :already_out(id) => "{name_of(db, id)} is already out. If that's wrong, the host can undo it."
    :own_victim => "Nobody can knock themselves out."
    :no_victor => "Say who made the knockout."
    :named_twice => "Nobody can be named twice for one knockout."
    :not_the_latest => "That's no longer the latest knockout, so nothing was undone."
    :does_not_count => "That knockout no longer counts, so it can't be corrected."
    :out_by_then(id) => "{name_of(db, id)} was already out before that knockout."
    :already_reported(id) => "{name_of(db, id)} already has a report open."
    :went_out_earlier(id) => "By the open reports, {name_of(db, id)} went out before you did."
    :settle_first(id) => "{name_of(db, id)}'s report has to be settled first."
  }
}
