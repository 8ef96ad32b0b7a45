// One evening of the league, as it's saved.
import time
import ./game { Game }

// A form shows the message that follows each `where`.
pub type Place = Text
  where not it.is_blank() and it.char_count() <= 60, "Say where it is, in up to 60 characters."

// The date and the time are those on the host's wall, so they have no time zone.
pub data Night {
  id: Text,
  host_id: Text,
  place: Place,
  date: time.Date,
  starts: time.TimeOfDay,
  game: Game,
}
