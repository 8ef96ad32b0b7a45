// What has happened on a night, with the latest first.
import icons { Icon }
import locale
import widgets/dialog
import ../../src/rulings
import ../../src/story { Line }

pub view StoryList(night_id: Str, lines: List<Line>) {
  <h2>"The story"</h2>
  <ol class="story">
    for line in lines { <StoryLine night_id={night_id} line={line}/> }
  </ol>
}

view StoryLine(night_id: Str, line: Line) {
  live telling = line.telling

  <li class="topic-{@telling.topic.name}" class.undone={line.is_undone}>
    <span class="mark">
      match @telling.topic {
        :table_talk => <Icon name={icons.spade}/>
        :knockout => <Icon name={icons.crosshair}/>
        :ruling => <Icon name={icons.gavel}/>
        :finish => <Icon name={icons.trophy}/>
      }
    </span>
    <div>
      <p class="headline">
        if line.is_undone { <del>{@telling.headline}</del> } else { {@telling.headline} }
      </p>
      if not @telling.detail.is_empty() { <p class="detail muted">{@telling.detail}</p> }
      if line.undo_id is some(knockout_id) {
        <button
          class="small"
          on.click={
            detail = "{@telling.headline}. The points go back, and the player is in again."
            if await dialog.confirm("Undo this knockout?", detail: detail, accept: "Undo it") {
              await Server.rulings.undo(night_id, knockout_id)
            }
          }
        >
          "Undo"
        </button>
      }
    </div>
    <small class="muted">{locale.moment_time(line.at)}</small>
  </li>
}
