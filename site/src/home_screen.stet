// The first screen, with the nights that are coming up.
import locale
import ../../src/schedule
import ./layout { Shell }

view HomeScreen() at "/" in Shell {
  live calendar = await Server.schedule.calendar()

  <main class="flow">
    <h1>"Nights"</h1>
    if @calendar.planned.is_empty() { <p class="empty">"No night is planned yet."</p> }
    for listing in @calendar.planned {
      <p>"{locale.date(listing.details.date)}: {listing.details.place}"</p>
    }
  </main>
}
