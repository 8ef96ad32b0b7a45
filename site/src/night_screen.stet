// One night, from its first seat to its result.
import ../../src/account
import ../../src/board { Board }
import ../../src/story
import ./bounty_table { BountyTable }
import ./felt { Felt }
import ./host_panel { HostPanel, TakeOverButton }
import ./layout { Shell }
import ./most_wanted { MostWanted }
import ./my_seat { MySeat }
import ./night_cards { SeatButton }
import ./report_card { ReportCard }
import ./seating { HouseRules, SeatingPanel }
import ./story_list { StoryList }
import ./words

view NightScreen(id: Text) at "/nights/{id}" in Shell {
  live night = await Server.board.show(id)
  live lines = await Server.story.lines(id)
  live me = await Server.account.me()
  live details = @night.details

  <title>{@details.place}</title>
  <main class="flow">
    <header>
      <hgroup>
        <h1>{@details.place}</h1>
        <p>
          "{words.when(@details)} · {words.points(@details.stake)} a head · hosted by {@night.host}"
        </p>
      </hgroup>
      if @night.may_take_over { <TakeOverButton board={@night}/> }
    </header>
    <div class="night">
      <div class="stack" aria-live="polite"><Moves night={@night} my_id={@me.id}/></div>
      <div class="stack play">
        <MostWanted seats={@night.seats}/>
        <Felt board={@night}/>
        if @night.phase != :seating {
          <BountyTable board={@night}/>
        } else if not @night.seats.is_empty() {
          // The plates cut long names short.
          <p class="muted seated">"Seated: {@night.seats.map(seat => seat.name).join(", ")}"</p>
        }
      </div>
      <aside class="stack">
        if @night.phase is :seating { <HouseRules stake={@details.stake}/> }
        if not @lines.is_empty() {
          <StoryList night_id={id} seats={@night.seats} lines={@lines}/>
        }
      </aside>
    </div>
  </main>
}

// What the person who is looking can do now.
view Moves(night: Board, my_id: Str) {
  live mine = night.seats.first_where(seat => seat.is_me)

  match night.phase {
    :seating if night.is_mine_to_run => <SeatingPanel board={night}/>
    :seating => <SeatButton night_id={night.version.id} my_id={my_id} has_seat={@mine is not none}/>
    :playing => {
      for report in night.reports { <ReportCard board={night} report={report}/> }
      if @mine is some(seat) { <MySeat board={night} seat={seat}/> }
      if night.is_mine_to_run { <HostPanel board={night}/> }
    }
    :closed => {}
  }
}
