// A night's story, in words. Everyone in the league reads the same one, rulings included.
import server/backend { User }
import ./access { viewer_for }
import ./account { name_of, names_of }
import ./game { Game, Knockout }
import ./night { Entry, Event }
import ./pot { share_of }
import ./state { State }

pub type Topic = table_talk | knockout | ruling | finish

pub data Telling { topic: Topic, headline: Text, detail: Text = "" }

pub data Correctable { knockout_id: Text, victim_id: Text }

pub data Line {
  key number: Int,
  at: Moment,
  telling: Telling,
  is_undone: Bool,
  is_corrected: Bool,
  undo_id: Text?,             // only for the host, on the one knockout that they can undo
  correctable: Correctable?,  // only for the host, on each knockout that they can correct
}

// Returns them with the latest first.
export query lines(user: User, db: State, id: Text) -> List<Line> {
  viewer = viewer_for(user)
  night = viewer.night(db, id)
  may_rule = viewer.is_host_of(night) and night.game.phase is :playing
  counting = Set.of(night.game.knockouts.map(it => it.id))

  var told = List<Line>(), corrected = Set<Text>()
  for number, entry in reverse night.story {
    if entry.event is :corrected(knockout, _) { corrected.add(knockout.id) }
    counted = knockout_in(entry.event)
    told.push(Line {
      number,
      at: entry.stamp.at,
      telling: tell(db, night.game, entry),
      is_undone: counted is some(knockout) and not counting.has(knockout.id),
      is_corrected: counted is some(knockout) and corrected.has(knockout.id),
      undo_id: if may_rule and counted?.id == night.game.knockouts.last()?.id {
        counted?.id
      } else {
        none
      },
      correctable: if may_rule and counted is some(knockout) and counting.has(knockout.id) {
        Correctable { knockout_id: knockout.id, victim_id: knockout.victim }
      } else {
        none
      },
    })
  }

  told
}

fn knockout_in(event: Event) -> Knockout? {
  match event {
    :confirmed(knockout, _) | :ruled(knockout, _) | :ruled_earlier(knockout, _) => knockout
    else => none
  }
}

const worked_out_again = "The points were worked out again from there."

fn tell(db: State, game: Game, entry: Entry) -> Telling {
  actor = name_of(db, entry.stamp.actor)
  match entry.event {
    :started => Telling { topic: :table_talk, headline: "{actor} started play" }
    :reopened => Telling { topic: :table_talk, headline: "{actor} reopened the seats" }
    :taken_over => Telling { topic: :ruling, headline: "{actor} took over as host" }
    :disputed(knockout) => about(db, "{actor} disputed a report", knockout)
    :dismissed(knockout) => about(db, "{actor} threw out a report", knockout)
    :undone(knockout) => about(db, "{actor} undid a knockout", knockout)
    :corrected(knockout, victors) => Telling {
      topic: :ruling,
      headline: "{actor} corrected {name_of(db, knockout.victim)}'s knockout",
      detail: correction(db, knockout.victors, victors),
    }
    :confirmed(knockout, bounty) => payout(db, knockout, bounty, [])
    :ruled(knockout, bounty) => payout(db, knockout, bounty, [ruled_by(actor)])
    :ruled_earlier(knockout, bounty) =>
      payout(db, knockout, bounty, [ruled_by(actor), worked_out_again])
    :closed => Telling {
      topic: :finish,
      headline: "{actor} closed the night",
      detail: ending(db, game),
    }
  }
}

fn deed(db: State, knockout: Knockout) -> Text {
  "{names_of(db, knockout.victors)} knocked out {name_of(db, knockout.victim)}"
}

fn about(db: State, headline: Str, knockout: Knockout) -> Telling {
  Telling { topic: :ruling, headline, detail: "It said that {deed(db, knockout)}." }
}

fn correction(db: State, old_victors: [Text], new_victors: [Text]) -> Text {
  change =
    "It had gone to {names_of(db, old_victors)}, and now goes to {names_of(db, new_victors)}."
  "{change} {worked_out_again}"
}

// The entry of a knockout that counts: what each victor got, and then any remarks.
fn payout(db: State, knockout: Knockout, bounty: Int, remarks: [Text]) -> Telling {
  victors = knockout.victors
  shares = List.filled_by(victors.size, at => {
    (name, won) = (name_of(db, victors[at]), share_of(bounty, victors.size, at))
    "{name} banked {won.banked.with_commas()} and added {won.bounty.with_commas()} to their bounty."
  })

  Telling { topic: :knockout, headline: deed(db, knockout), detail: (shares + remarks).join(" ") }
}

fn ruled_by(host: Str) -> Text { "Ruled by {host}." }

fn ending(db: State, game: Game) -> Text {
  winner = game.winner() else return "Everyone who was still in banked their own bounty."
  "{name_of(db, winner)} won, and banked their own bounty."
}
