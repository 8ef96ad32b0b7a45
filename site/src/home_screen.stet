// The first screen, with the nights that are coming up.
import locale
import ../../src/schedule
import ./layout { Shell }

view HomeScreen() at "/" in Shell {
  live upcoming = await Server.schedule.upcoming()

  <main class="flow">
    <h1>"Nights"</h1>
    if @upcoming.is_empty() { <p class="empty">"No night is planned yet."</p> }
    for listing in @upcoming { <p>"{locale.date(listing.date)}: {listing.place}"</p> }
  </main>
}
