// Asks which player, with buttons that are large enough for someone who is holding cards.
import avatar { Avatar }
import icons { Icon }
import widgets/dialog { Dialog }
import ../../share/wording { listed }
import ../../src/board { Seat }
import ../../src/rulings

pub view PlayerPicker(question: Str, seats: List<Seat>, on.pick: Seat, on.close) {
  <Question question={question} on.close={on.close()}>
    <Choices seats={seats} on.pick={await on.pick(value)}/>
  </Question>
}

// Sends the victors' ids. A sole victor takes one tap, and those of a split pot are ticked first.
pub view VictorPicker(
  question: Str,
  seats: List<Seat>,
  hint: Str = "",
  on.pick: List<Text>,
  on.close,
) {
  var wants_split = false
  live is_split = @wants_split and seats.size > 1

  <Question question={question} on.close={on.close()}>
    if not hint.is_empty() { <p class="muted hint">{hint}</p> }
    if seats.size > 1 {
      <div class="segmented kinds" role="group" aria-label="How many won the pot">
        <button aria-pressed={not @is_split} on.click={@wants_split = false}>"One player"</button>
        <button aria-pressed={@is_split} on.click={@wants_split = true}>"Split pot"</button>
      </div>
    }
    if @is_split {
      <SplitChoices seats={seats} on.pick={await on.pick(value)}/>
    } else {
      <Choices seats={seats} on.pick={await on.pick([value.id])}/>
    }
  </Question>
}

// Offers the host those whom the server would accept for an open report or a knockout.
pub view RulingPicker(
  night_id: Str,
  knockout_id: Str,
  question: Str,
  seats: List<Seat>,
  hint: Str = "",
  on.pick: List<Text>,
  on.close,
) {
  live possible = Server.rulings.possible_victors(night_id, knockout_id)
  live note: Text = match @possible {
    none => @possible.failure?.message else "Finding the players…"
    some(ids) if ids.size < seats.size - 1 => "Those who were already out aren't listed."
    some(_) => ""
  }

  <VictorPicker
    question={question}
    hint={"{hint} {@note}".trim()}
    seats={seats.filter(seat => @possible?.has(seat.id) == true)}
    on.pick={await on.pick(value)}
    on.close={on.close()}
  />
}

view Question(question: Str, on.close, children: view()) {
  <Dialog aria-label={question} on.close={on.close()}>
    <div class="stack">
      <h2>{question}</h2>
      children()
      <button class="ghost" autofocus on.click={on.close()}>"Cancel"</button>
    </div>
  </Dialog>
}

view Choices(seats: List<Seat>, on.pick: Seat) {
  <div class="choices">
    for seat in seats {
      <button aria-label="Pick {seat.name}" on.click={await on.pick(seat)}>
        <Avatar name={seat.name}/>
        {seat.name}
      </button>
    }
  </div>
}

view SplitChoices(seats: List<Seat>, on.pick: List<Text>) {
  var ticked: List<Text> = []

  // This leaves out anyone who is no longer offered.
  live sharing = seats.filter(seat => @ticked.has(seat.id))

  fn toggle(id: Text) {
    if @ticked.has(id) { @ticked.retain(other => other != id) } else { @ticked.push(id) }
  }

  <div class="choices">
    for seat in seats {
      is_ticked = @ticked.has(seat.id)
      <button aria-label="Include {seat.name}" aria-pressed={is_ticked} on.click={toggle(seat.id)}>
        if is_ticked {
          <span class="tick"><Icon name={icons.check}/></span>
        } else {
          <Avatar name={seat.name}/>
        }
        {seat.name}
      </button>
    }
  </div>
  <button
    class="primary send"
    disabled={@sharing.size < 2}
    on.click={await on.pick(@sharing.map(seat => seat.id))}
  >
    if @sharing.size < 2 {
      "Pick two or more"
    } else {
      "{listed(@sharing.map(seat => seat.name))} split it"
    }
  </button>
}
