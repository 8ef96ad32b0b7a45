// A night as it's shown in a list.
import avatar { Avatar }
import icons { Icon }
import locale
import time
import ../../src/planning
import ../../src/schedule { Listing }
import ./words

pub view LiveCard(listing: Listing) {
  <a
    class="live"
    href="/nights/{listing.id}"
    aria-label="Go to the table at {listing.details.place}"
  >
    <div>
      <p class="eyebrow">
        if listing.awaits_my_answer { "A knockout needs your answer" } else { "Playing now" }
      </p>
      <h2>{listing.details.place}</h2>
      <p>"{listing.still_in} of {listing.players.size} still in · hosted by {listing.host}"</p>
    </div>
    <span class="enter">"Go to the table" <Icon name={icons.arrow_right}/></span>
  </a>
}

pub view PlannedCard(listing: Listing, my_id: Str) {
  live details = listing.details

  <article class="card planned">
    <DateCard date={@details.date}/>
    <div class="about">
      <h3><a href="/nights/{listing.id}">{@details.place}</a></h3>
      <p class="muted">{words.when(@details)}</p>
      <p class="muted">"{words.points(@details.stake)} a head · hosted by {listing.host}"</p>
    </div>
    <div class="row guests">
      <span class="faces" title={listing.players.join(", ")}>
        for i, name in listing.players key i {
          if i < 5 { <Avatar name={name}/> }
        }
      </span>
      <span class="muted">"{listing.players.size} seated"</span>
      <SeatButton night_id={listing.id} my_id={my_id} has_seat={listing.has_my_seat}/>
    </div>
  </article>
}

pub view SeatButton(night_id: Str, my_id: Str, has_seat: Bool) {
  <button
    class.primary={not has_seat}
    on.click={await Server.planning.set_seat(night_id, my_id, not has_seat)}
  >
    if has_seat { "Give up my seat" } else { "Deal me in" }
  </button>
}

pub view ResultList(results: List<Listing>) {
  if results.is_empty() {
    <p class="empty">"No night has been finished this season."</p>
  }
  <ul class="list results">
    for listing in results {
      <li>
        <DateCard date={listing.details.date}/>
        <div>
          <a href="/nights/{listing.id}">{listing.details.place}</a>
          <small>
            if listing.winner is some(name) { "{name} won" } else { "Called early" }
            " · {listing.players.size} players"
          </small>
        </div>
        if listing.has_my_seat {
          <span class="badge" class.success={listing.my_points > 0}>
            "You banked {listing.my_points.with_commas()}"
          </span>
        }
      </li>
    }
  </ul>
}

// A date that's drawn as a playing card.
view DateCard(date: time.Date) {
  live suit = date.day % 4

  <span class="date-card" class.red={@suit % 2 == 1} role="img" aria-label={locale.date(date)}>
    <span>{locale.date(date, :short_month)}</span>
    <b>"{date.day}"</b>
    <span>{["♠", "♥", "♣", "♦"][@suit]}</span>
  </span>
}
