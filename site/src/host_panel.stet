// The host's buttons, for a night that's being played.
import calls { Seen }
import widgets/dialog
import ../../src/board { Board, Seat }
import ../../src/hosting
import ../../src/rulings
import ./player_picker { PlayerPicker, VictorPicker }
import ./words

pub view HostPanel(board: Board) {
  live survivors = board.seats.filter(seat => seat.out_by is none)

  <div class="card stack host">
    <p class="eyebrow muted">"You're the host"</p>
    if @survivors.size > 1 {
      <RecordButton night_id={board.version.id} survivors={@survivors}/>
    }
    if board.reports.is_empty() {
      if @survivors.size == board.seats.size {
        // allow(unchecked-edit): Reopening loses nothing, and a report would stop it.
        <button on.click={await Server.hosting.reopen_seats(Seen.of(board.version))}>
          "Reopen the seats"
        </button>
      }
      <CloseButton board={board} survivors={@survivors}/>
    }
  </div>
}

view RecordButton(night_id: Str, survivors: List<Seat>) {
  var is_recording = false
  var victim: Seat? = none

  fn finish() { (@is_recording, @victim) = (false, none) }

  <button on.click={@is_recording = true}>"Record a knockout"</button>
  if @victim is some(victim) {
    <VictorPicker
      question="Who knocked out {victim.name}?"
      seats={survivors.filter(seat => seat.id != victim.id)}
      on.pick={
        await Server.rulings.record(night_id, victim.id, value)
        finish()
      }
      on.close={finish()}
    />
  } else if @is_recording {
    <PlayerPicker
      question="Who is out?"
      seats={survivors}
      on.pick={@victim = value}
      on.close={finish()}
    />
  }
}

view CloseButton(board: Board, survivors: List<Seat>) {
  live label = if survivors.size == 1 { "Close the night" } else { "Call it early" }

  <button
    class={if survivors.size == 1 { "primary" } else { "ghost" }}
    on.click={
      // allow(unchecked-edit): The question spells out what this very version pays.
      seen = Seen.of(board.version)
      detail = "{payout(survivors)} After that, the night can't be changed."
      if await dialog.confirm("{@label}?", detail: detail, accept: "Bank it", decline: "Not yet") {
        await Server.hosting.close(seen)
      }
    }
  >
    {@label}
  </button>
}

fn payout(survivors: [Seat]) -> Text {
  if survivors is [last] {
    "{last.name} wins, and banks their own bounty of {words.points(last.bounty)}."
  } else {
    "{survivors.size} players are still in. Each banks their own bounty, and nobody wins."
  }
}

pub view TakeOverButton(board: Board) {
  <button
    class="ghost"
    on.click={
      // allow(unchecked-edit): The question names this very version's host.
      seen = Seen.of(board.version)
      if await dialog.confirm("Host this night in place of {board.host}?", accept: "Take over") {
        await Server.hosting.take_over(seen)
      }
    }
  >
    "Take over as host"
  </button>
}
