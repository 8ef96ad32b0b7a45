// Plays drawn evenings on a Night, beside a model that shares no code with it. model.tests does the
// same for whole seasons, on the server.
import ./game { out }
import ./night { Night }
import ./sample_nights { by_host, confirm_all, night_in_play }

type Player = ann | bo | cy | di | ed
type Step = report(Player, Player) | confirm(Player) | rule(Player, Player) | dismiss(Player) | undo

// The model keeps chips in piles, as the players would at a real table.
data Piles { head: Int, bank: Int = 0, is_out: Bool = false }

fn hand_over(take piles: List<Piles>, victim: Player, victor: Player) -> List<Piles> {
  expect victim != victor and not piles[Int(victim)].is_out and not piles[Int(victor)].is_out
  for chip in 0..piles[Int(victim)].head {
    if chip % 2 == 0 { piles[Int(victor)].head += 1 } else { piles[Int(victor)].bank += 1 }
  }

  piles[Int(victim)].head = 0
  piles[Int(victim)].is_out = true
  piles
}

// `history` has the piles after each knockout, so that an undo can put them back.
fn take_step(edit night: Night, edit history: List<List<Piles>>, step: Step) {
  piles = copy history[history.size - 1]
  match step {
    :report(victim, victor) => night.report(out(victim.name, victor.name))
    :dismiss(victim) => night.dismiss(by_host, night.report_by(victim.name)?.knockout else return)
    :confirm(victim) => {
      knockout = night.report_by(victim.name)?.knockout else return
      confirm_all(edit night, knockout)
      history.push(hand_over(piles, victim, Player.from_name(knockout.victors[0]) else never))
    }
    :rule(victim, victor) => {
      night.rule(by_host, out(victim.name, victor.name))
      history.push(hand_over(piles, victim, victor))
    }
    :undo => {
      latest: Text = night.game.knockouts.last()?.id else ""
      night.undo(by_host, latest)
      _ = history.pop()
    }
  }
}

test "any evening agrees with chips that are dealt one at a time" (extra: u8, steps: List<Step>) {
  stake = Int(extra) + 1
  var night = night_in_play(Player.all.map(it => Text(it.name)), stake)
  var history: List<List<Piles>> = [List.filled(5, Piles { head: stake })]
  for step in steps {
    before = copy night
    take_step(edit night, edit history, step) catch _ { expect night == before }

    for i, piles in history[history.size - 1] {
      purse = night.game.pot().purse(Player.all[i].name)
      expect (purse.bounty, purse.banked) == (piles.head, piles.bank)
    }

    // The night is never stuck: each report could still count, and one of them can count now.
    open = night.reports.map(report => report.knockout)
    expect open.all(
      it => night.game.is_in(it.victim) and it.victors.all(id => night.game.is_in(id))
    )
    expect open.is_empty() or open.any(it => night.report_naming(it.victim) is none)
  }
}
