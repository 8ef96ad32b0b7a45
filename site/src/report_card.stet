// A report that's still open, with whatever the person who is looking can do about it.
import ../../share/wording { listed }
import ../../src/board { Board, OpenReport, Victor }
import ../../src/knockouts
import ../../src/rulings
import ./player_picker { RulingPicker }
import ./words

pub view ReportCard(board: Board, report: OpenReport) {
  <article class="card stack report" class.disputed={report.is_disputed}>
    <p class="eyebrow">{status_of(report)}</p>
    <h3>{headline_of(report)}</h3>
    if report.waits_for is some(name) {
      <p class="muted">"{name}'s report comes first, since it would add to this bounty."</p>
    }
    <ul class="row victors">
      for victor in report.victors {
        <li
          class="badge"
          class.success={victor.answer is :confirmed}
          class.danger={victor.answer is :disputed}
        >
          {answer_of(victor)}
        </li>
      }
    </ul>
    if report.victors.first_where(victor => victor.is_me) is some(me) {
      <Answers night_id={board.version.id} report={report} me={me}/>
    }
    if report.victim.is_me {
      <button on.click={await Server.knockouts.take_back(board.version.id, report.id)}>
        "Take it back"
      </button>
    }
    if board.is_mine_to_run { <Rulings board={board} report={report}/> }
  </article>
}

fn status_of(report: OpenReport) -> Text {
  if report.is_disputed { return "Disputed · the host decides" }
  if report.waits_for is not none { return "Next in line" }
  awaited = report.victors.filter(victor => victor.answer is :unanswered)
  if awaited.any(victor => victor.is_me) { "Your call" } else { "Waiting for {names_of(awaited)}" }
}

fn headline_of(report: OpenReport) -> Text {
  if report.victim.is_me { return "You say {names_of(report.victors)} knocked you out" }
  "{report.victim.name} says {names_of(report.victors)} knocked them out"
}

fn names_of(victors: [Victor]) -> Text {
  listed(victors.map(victor => if victor.is_me { "you" } else { victor.name }))
}

fn answer_of(victor: Victor) -> Text {
  match victor.answer {
    :unanswered => "{victor.name} hasn't answered"
    :confirmed => "{victor.name} has confirmed"
    :disputed => "{victor.name} disputes it"
  }
}

view Answers(night_id: Str, report: OpenReport, me: Victor) {
  live victim = report.victim

  // "It was me" could be taken to claim all of a split pot.
  live who = if report.victors.size == 1 { "me" } else { "us" }

  if report.waits_for is none {
    <p>"You'd bank {words.points(me.banks)}, and add {me.adds.with_commas()} to your bounty."</p>
  }
  <div class="row answers">
    <button
      class="primary"
      aria-label="It was {@who} who knocked out {@victim.name}"
      disabled={report.waits_for is not none or me.answer is :confirmed}
      on.click={await Server.knockouts.confirm(night_id, report.id)}
    >
      "It was {@who}"
    </button>
    if me.answer != :disputed {
      <button
        aria-label="It wasn't {@who} who knocked out {@victim.name}"
        on.click={await Server.knockouts.dispute(night_id, report.id)}
      >
        "It wasn't {@who}"
      </button>
    }
  </div>
}

view Rulings(board: Board, report: OpenReport) {
  live night_id = board.version.id
  live victim = report.victim
  var is_picking = false

  <div class="row rulings">
    <p class="eyebrow muted">"Rule on it as host"</p>
    if report.waits_for is none {
      <button
        class="small"
        aria-label="Count {@victim.name}'s report"
        on.click={
          await Server.rulings.settle(@night_id, report.id, report.victors.map(it => it.id))
        }
      >
        "Count"
      </button>
      <button
        class="small"
        aria-label="Reassign {@victim.name}'s report"
        on.click={@is_picking = true}
      >
        "Reassign"
      </button>
    }
    <button
      class="small"
      aria-label="Throw out {@victim.name}'s report"
      on.click={await Server.rulings.dismiss(@night_id, report.id)}
    >
      "Throw out"
    </button>
  </div>
  if @is_picking {
    <RulingPicker
      night_id={@night_id}
      knockout_id={report.id}
      question="Who knocked out {@victim.name}?"
      seats={board.seats}
      on.pick={await Server.rulings.settle(@night_id, report.id, value)}
      on.close={@is_picking = false}
    />
  }
}
