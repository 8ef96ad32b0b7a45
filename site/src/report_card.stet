// A report that's still open, with whatever the person who is looking can do about it.
import ../../src/board { Board, OpenReport }
import ../../src/knockouts
import ../../src/rulings
import ./player_picker { PlayerPicker }
import ./words

pub view ReportCard(board: Board, report: OpenReport) {
  <article class="card stack report" class.disputed={report.is_disputed}>
    <p class="eyebrow">{status_of(report)}</p>
    <h3>{headline_of(report)}</h3>
    if report.waits_for is some(name) {
      <p class="muted">"{name}'s report comes first, since it would add to this bounty."</p>
    }
    if report.victor.is_me { <Answers night_id={board.version.id} report={report}/> }
    if report.victim.is_me {
      <button on.click={await Server.knockouts.take_back(board.version.id, report.id)}>
        "Take it back"
      </button>
    }
    if board.is_mine_to_run { <Rulings board={board} report={report}/> }
  </article>
}

fn status_of(report: OpenReport) -> Text {
  if report.is_disputed { return "Disputed · the host decides" }
  if report.waits_for is not none { return "Next in line" }
  if report.victor.is_me { "Your call" } else { "Waiting for {report.victor.name}" }
}

fn headline_of(report: OpenReport) -> Text {
  if report.victim.is_me { return "You say {report.victor.name} knocked you out" }
  "{report.victim.name} says {if report.victor.is_me { "you" } else { report.victor.name }} knocked them out"
}

view Answers(night_id: Str, report: OpenReport) {
  live victim = report.victim

  if report.waits_for is none {
    raise = @victim.bounty - @victim.reward
    <p>
      "You'd bank {words.points(@victim.reward)}, and add {raise.with_commas()} to your bounty."
    </p>
  }
  <div class="row answers">
    <button
      class="primary"
      aria-label="It was me who knocked out {@victim.name}"
      disabled={report.waits_for is not none}
      on.click={await Server.knockouts.confirm(night_id, report.id)}
    >
      "It was me"
    </button>
    if not report.is_disputed {
      <button
        aria-label="It wasn't me who knocked out {@victim.name}"
        on.click={await Server.knockouts.dispute(night_id, report.id)}
      >
        "It wasn't me"
      </button>
    }
  </div>
}

view Rulings(board: Board, report: OpenReport) {
  live night_id = board.version.id
  live victim = report.victim
  var is_picking = false

  <div class="row rulings">
    <p class="eyebrow muted">"Rule on it as host"</p>
    if report.waits_for is none {
      <button
        class="small"
        aria-label="Count {@victim.name}'s report"
        on.click={await Server.rulings.settle(@night_id, report.id, [report.victor.id])}
      >
        "Count"
      </button>
      <button
        class="small"
        aria-label="Reassign {@victim.name}'s report"
        on.click={@is_picking = true}
      >
        "Reassign"
      </button>
    }
    <button
      class="small"
      aria-label="Throw out {@victim.name}'s report"
      on.click={await Server.rulings.dismiss(@night_id, report.id)}
    >
      "Throw out"
    </button>
  </div>
  if @is_picking {
    <PlayerPicker
      question="Who knocked out {@victim.name}?"
      seats={board.seats.filter(seat => seat.out_by is none and seat.id != @victim.id)}
      on.pick={await Server.rulings.settle(@night_id, report.id, [value.id])}
      on.close={@is_picking = false}
    />
  }
}
