// How the person who is looking stands in a night that's being played.
import ../../src/board { Board, Seat }
import ../../src/knockouts
import ./player_picker { VictorPicker }
import ./words

pub view MySeat(board: Board, seat: Seat) {
  live rivals = board.seats.filter(other => not other.is_me and other.out_by is none)
  live has_reported = board.reports.any(report => report.victim.is_me)
  var is_reporting = false

  <div class="card stack">
    <dl class="purse">
      <div><dt class="eyebrow muted">"On your head"</dt><dd>{seat.bounty.with_commas()}</dd></div>
      <div><dt class="eyebrow muted">"Banked tonight"</dt><dd>{seat.banked.with_commas()}</dd></div>
    </dl>
    if seat.out_by is some(victors) and seat.place is some(place) {
      <p>"{victors} knocked you out. You came {words.ordinal(place)} of {board.seats.size}."</p>
    } else if @rivals.is_empty() {
      <p>"You're the last one standing! You bank your own bounty when the night is closed."</p>
    } else if not @has_reported {
      <button on.click={@is_reporting = true}>"I've been knocked out"</button>
    }
  </div>
  if @is_reporting {
    <VictorPicker
      question="Who knocked you out?"
      seats={@rivals}
      on.pick={
        await Server.knockouts.report(board.version.id, value)
        @is_reporting = false
      }
      on.close={@is_reporting = false}
    />
  }
}
