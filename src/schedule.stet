// The league's calendar.
import time
import server/backend { User }
import ./access
import ./account
import ./state { State }

pub data Listing { key id: Text, place: Text, date: time.Date, starts: time.TimeOfDay, host: Text }

export query upcoming(user: User, db: State) -> List<Listing> {
  listings = access.viewer_for(user).nights(db).map(night => Listing {
    id: night.id,
    place: night.place,
    date: night.date,
    starts: night.starts,
    host: account.name_of(db, night.host_id),
  })

  listings.sorted_by(listing => (listing.date, listing.starts))
}
