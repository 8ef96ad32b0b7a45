// One night, from its first seat to its result.
import ../../src/board
import ./bounty_table { BountyTable }
import ./felt { Felt }
import ./layout { Shell }
import ./my_seat { MySeat }
import ./report_card { ReportCard }
import ./words

view NightScreen(id: Text) at "/nights/{id}" in Shell {
  live night = await Server.board.show(id)
  live details = @night.details

  <title>{@details.place}</title>
  <main class="flow">
    <header>
      <hgroup>
        <h1>{@details.place}</h1>
        <p>
          "{words.when(@details)} · {words.points(@details.stake)} a head · hosted by {@night.host}"
        </p>
      </hgroup>
    </header>
    <div class="night">
      <div class="stack moves" aria-live="polite">
        for report in @night.reports { <ReportCard board={@night} report={report}/> }
        if @night.phase is :playing and @night.seats.first_where(seat => seat.is_me) is some(mine) {
          <MySeat board={@night} seat={mine}/>
        }
      </div>
      <div class="stack play">
        <Felt board={@night}/>
        if @night.phase != :seating { <BountyTable board={@night}/> }
      </div>
    </div>
  </main>
}
