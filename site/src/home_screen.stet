// The first screen: what's being played now, what's coming up, and this season's results.
import icons { Icon }
import ../../src/account
import ../../src/schedule
import ./layout { Shell }
import ./night_cards { LiveCard, PlannedCard, ResultList }
import ./night_form { PlanDialog }

view HomeScreen() at "/" in Shell {
  live calendar = await Server.schedule.calendar()
  live me = await Server.account.me()
  var is_planning = false

  <main class="flow">
    <header>
      <hgroup>
        <h1>"Nights"</h1>
        <p>"Knock someone out, bank half their bounty, and wear the rest."</p>
      </hgroup>
      if @me.is_host {
        <button on.click={@is_planning = true}><Icon name={icons.plus}/>"Plan a night"</button>
      }
    </header>
    for listing in @calendar.in_play { <LiveCard listing={listing}/> }
    <div class="columns">
      <section>
        <h2>"Coming up"</h2>
        if @calendar.planned.is_empty() { <p class="empty">"No night is planned yet."</p> }
        <div class="stack">
          for listing in @calendar.planned { <PlannedCard listing={listing} my_id={@me.id}/> }
        </div>
      </section>
      <section>
        <h2>"Results"</h2>
        <ResultList results={@calendar.results}/>
      </section>
    </div>
  </main>
  if @is_planning { <PlanDialog on.close={@is_planning = false}/> }
}
