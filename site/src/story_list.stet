// What has happened on a night, with the latest first.
import icons { Icon }
import locale
import widgets/dialog
import ../../src/board { Seat }
import ../../src/rulings
import ../../src/story { Correctable, Line }
import ./player_picker { RulingPicker }

pub view StoryList(night_id: Str, seats: List<Seat>, lines: List<Line>) {
  var correcting: Int? = none  // the number of a line

  <h2>"The story"</h2>
  <ol class="story">
    for line in lines {
      <StoryLine
        night_id={night_id}
        seats={seats}
        line={line}
        on.correct={@correcting = line.number}
      />
    }
  </ol>
  if lines.first_where(it => it.number == @correcting)?.correctable is some(knockout) {
    <CorrectionPicker
      night_id={night_id}
      seats={seats}
      knockout={knockout}
      on.close={@correcting = none}
    />
  }
}

view StoryLine(night_id: Str, seats: List<Seat>, line: Line, on.correct) {
  live telling = line.telling

  <li class="topic-{@telling.topic.name}" class.undone={line.is_undone}>
    <span class="mark">
      match @telling.topic {
        :table_talk => <Icon name={icons.spade}/>
        :knockout => <Icon name={icons.crosshair}/>
        :ruling => <Icon name={icons.gavel}/>
        :finish => <Icon name={icons.trophy}/>
      }
    </span>
    <div>
      <p class="headline">
        if line.is_undone { <del>{@telling.headline}</del> } else { {@telling.headline} }
      </p>
      if line.is_corrected { <span class="badge warning">"Corrected"</span> }
      if not @telling.detail.is_empty() { <p class="detail muted">{@telling.detail}</p> }
      if line.correctable is some(knockout) and victim_of(knockout, seats) is some(victim) {
        <div class="row">
          <button
            class="small"
            aria-label="Correct {victim.name}'s knockout"
            on.click={on.correct()}
          >
            "Correct"
          </button>
          if line.undo_id is some(knockout_id) {
            <UndoButton night_id={night_id} knockout_id={knockout_id} victim={victim}/>
          }
        </div>
      }
    </div>
    <small class="muted">{locale.moment_time(line.at)}</small>
  </li>
}

view UndoButton(night_id: Str, knockout_id: Str, victim: Seat) {
  <button
    class="small"
    on.click={
      detail = "{deed_as_it_stands(victim)}. The points go back, and the player is in again."
      if await dialog.confirm("Undo this knockout?", detail: detail, accept: "Undo it") {
        await Server.rulings.undo(night_id, knockout_id)
      }
    }
  >
    "Undo"
  </button>
}

view CorrectionPicker(night_id: Str, seats: List<Seat>, knockout: Correctable, on.close) {
  victim = victim_of(knockout, seats) else return

  <RulingPicker
    night_id={night_id}
    knockout_id={knockout.knockout_id}
    question="Who really knocked out {victim.name}?"
    hint="As it stands, {deed_as_it_stands(victim)}."
    seats={seats}
    on.pick={
      await Server.rulings.correct(night_id, knockout.knockout_id, value)
      await on.close()
    }
    on.close={on.close()}
  />
}

fn victim_of(knockout: Correctable, seats: [Seat]) -> Seat? {
  seats.first_where(seat => seat.id == knockout.victim_id)
}

// A knockout's entry keeps its first words, so only the board says who has it after a correction.
fn deed_as_it_stands(victim: Seat) -> Text {
  victors = victim.out_by else return "{victim.name} is in again"
  "{victors} knocked out {victim.name}"
}
