// Two pictures of who leads a season.
import avatar { Avatar }
import locale
import ../../src/seasons { Season, Standing }
import ./words

const runners_shown = 5

// The first `count` players who have any points, and anyone who is level with them.
fn leaders(season: Season, count: Int) -> List<Standing> {
  season.standings.filter(it => it.points > 0 and it.rank <= count)
}

pub view Podium(season: Season) {
  live top = leaders(season, 3)

  if not @top.is_empty() {
    <ol class="podium" aria-label="Season {season.number}'s leaders">
      for standing in @top {
        <li class.first={standing.rank == 1}>
          <span class="eyebrow">{words.ordinal(standing.rank)}</span>
          <Avatar name={standing.name}/>
          <span class="name">{standing.name}</span>
          <b>{standing.points.with_commas()}</b>
        </li>
      }
    </ol>
  }
}

// The leaders' running totals, night by night.
pub view Race(season: Season) {
  live runners = leaders(season, runners_shown)

  <h2>"The race"</h2>
  if @runners.first() is some(best) and season.nights.last() is some(latest) {
    <div class="race">
      <div class="scale muted"><span>{best.points.with_commas()}</span><span>"0"</span></div>
      <svg
        viewBox="0 0 1000 1000"
        preserveAspectRatio="none"
        role="img"
        aria-label="The leaders' points after each night"
      >
        for i, runner in reverse @runners key runner.id {
          <polyline class="line-{i % runners_shown}" points={course(runner.by_night, best.points)}/>
        }
      </svg>
      <div class="dates muted">
        <span>"Start"</span><span>{locale.date(latest.details.date, :month_and_day)}</span>
      </div>
    </div>
    <div class="row legend">
      for i, runner in @runners key runner.id {
        <span class="line-{i % runners_shown}">{runner.name}</span>
      }
    </div>
  } else {
    <p class="empty">"It begins with the first points that are banked."</p>
  }
}

// Returns a line's corners in a square of 1,000, whose top edge stands for `most` points.
fn course(by_night: [Int], most: Int) -> Text {
  var corners: Text = "0,1000", total = 0
  for night, banked in by_night {
    total += banked
    corners.add(" {(night + 1) * 1000 / by_night.size},{1000 - total * 1000 / most}")
  }

  corners
}
