// A night that hasn't started: the guest list for its host, and the rules for everyone.
import calls { Seen }
import router
import widgets/dialog
import ../../src/board { Board }
import ../../src/hosting
import ../../src/planning { Guest }
import ./night_form { DetailsDialog }
import ./words

pub view SeatingPanel(board: Board) {
  live guests = Server.planning.guests(board.version.id)
  var is_editing = false

  <div class="card stack">
    <h2>"Who's playing?"</h2>
    if @guests is some(everyone) {
      <div class="guests">
        for guest in everyone { <GuestBox board={board} guest={guest}/> }
      </div>
    }
    <button
      class="primary"
      disabled={board.seats.size < 2}
      on.click={
        // allow(unchecked-edit): The seats are meant to fill up while the host watches.
        await Server.hosting.start(Seen.of(board.version))
      }
    >
      "Shuffle up and deal"
    </button>
    if board.seats.size < 2 { <p class="muted">"It takes at least two players."</p> }
    <div class="row">
      <button class="ghost small" on.click={@is_editing = true}>"Edit details"</button>
      <CancelButton board={board}/>
    </div>
  </div>
  if @is_editing {
    <DetailsDialog
      night_id={board.version.id}
      details={board.details}
      on.close={@is_editing = false}
    />
  }
}

view GuestBox(board: Board, guest: Guest) {
  <label>
    <input
      type="checkbox"
      checked={board.seats.any(seat => seat.id == guest.id)}
      on.change={await Server.planning.set_seat(board.version.id, guest.id, checked)}
    />
    {guest.name}
  </label>
}

view CancelButton(board: Board) {
  <button
    class="ghost small end"
    on.click={
      // allow(unchecked-edit): Any change while the question is open is refused.
      seen = Seen.of(board.version)
      if await dialog.confirm(
        "Take this night off the calendar?",
        accept: "Take it off",
        decline: "Keep it",
        is_destructive: true,
      ) {
        await Server.hosting.cancel(seen)
        router.push("/")
      }
    }
  >
    "Cancel the night"
  </button>
}

pub view HouseRules(stake: Int) {
  <h2>"House rules"</h2>
  <ol class="rules">
    <li>"Everyone starts with {words.points(stake)} on their head."</li>
    <li>
      "If you're knocked out, say who did it. They confirm, and the host settles any dispute."
    </li>
    <li>
      "They bank half your bounty for the season. The rest goes on their head, with any odd point."
    </li>
    <li>"Players who split the pot share the bounty. Each of them confirms."</li>
    <li>"The last player banks their own bounty."</li>
  </ol>
}
