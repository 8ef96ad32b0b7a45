// Asks which player, with buttons that are large enough for someone who is holding cards.
import avatar { Avatar }
import widgets/dialog { Dialog }
import ../../src/board { Seat }

pub view PlayerPicker(question: Str, seats: List<Seat>, on.pick: Seat, on.close) {
  <Dialog aria-label={question} on.close={on.close()}>
    <div class="stack">
      <h2>{question}</h2>
      <div class="choices">
        for seat in seats {
          <button aria-label="Pick {seat.name}" on.click={await on.pick(seat)}>
            <Avatar name={seat.name}/>
            {seat.name}
          </button>
        }
      </div>
      <button class="ghost" autofocus on.click={on.close()}>"Cancel"</button>
    </div>
  </Dialog>
}
