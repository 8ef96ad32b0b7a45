// What a night's host decides about knockouts.
import server/backend { Tx, User }
import ./access { open_report, viewer_for }
import ./game { Knockout, Refusal }
import ./saving { change_night, stamp }
import ./state { State }

// The ids of those for whom an open report can be settled, or to whom a knockout can be corrected.
// A report keeps its id once it counts, so `knockout_id` serves for both.
export query possible_victors(user: User, db: State, id: Text, knockout_id: Text) -> List<Text> {
  viewer_for(user).hosted_night(db, id).possible_victors(knockout_id)
}

// Counts a report, for the players that it names or for others.
export mutation settle(
  user: User,
  edit db: State,
  edit tx: Tx,
  id: Text,
  report_id: Text,
  victor_ids: List<Text>,
) {
  saved = viewer_for(user).hosted_night(db, id)
  (report, victors) = (open_report(saved, report_id), saved.game.in_seat_order(victor_ids))
  change_night(edit db, saved, night => night.settle(stamp(tx), report, victors))
}

export mutation dismiss(user: User, edit db: State, edit tx: Tx, id: Text, report_id: Text) {
  saved = viewer_for(user).hosted_night(db, id)
  knockout = open_report(saved, report_id)
  change_night(edit db, saved, night => night.dismiss(stamp(tx), knockout))
}

// For a player who can't report it themselves.
export mutation record(
  user: User,
  edit db: State,
  edit tx: Tx,
  id: Text,
  victim_id: Text,
  victor_ids: List<Text>,
) {
  saved = viewer_for(user).hosted_night(db, id)
  knockout = Knockout {
    id: tx.new_id(),
    victim: victim_id,
    victors: saved.game.in_seat_order(victor_ids),
  }

  change_night(edit db, saved, night => {
    // Otherwise the host could overrule a report that they haven't seen.
    if night.report_by(victim_id) is not none { fail Refusal.already_reported(victim_id) }
    night.rule(stamp(tx), knockout)
  })
}

export mutation undo(user: User, edit db: State, edit tx: Tx, id: Text, knockout_id: Text) {
  saved = viewer_for(user).hosted_night(db, id)
  change_night(edit db, saved, night => night.undo(stamp(tx), knockout_id))
}

export mutation correct(
  user: User,
  edit db: State,
  edit tx: Tx,
  id: Text,
  knockout_id: Text,
  victor_ids: List<Text>,
) {
  saved = viewer_for(user).hosted_night(db, id)
  victors = saved.game.in_seat_order(victor_ids)

  // A save would raise the revision, and so put every open screen out of date for nothing.
  is_right = saved.game.knockouts.any(it => it.id == knockout_id and it.victors == victors)
  if is_right and saved.game.phase is :playing { return }

  change_night(edit db, saved, night => night.correct(stamp(tx), knockout_id, victors))
}
