// What players do about a knockout. An answer names the report that it's to, so one from an old
// screen can't be taken for an answer to a newer report.
import server/backend { Tx, User }
import ./access { viewer_for }
import ./game { Knockout }
import ./saving { change_night, stamp }
import ./state { State }

export mutation report(user: User, edit db: State, edit tx: Tx, id: Text, victor_ids: List<Text>) {
  saved = viewer_for(user).night(db, id)
  victors = saved.game.in_seat_order(victor_ids)
  knockout = Knockout { id: tx.new_id(), victim: user.id, victors }
  change_night(edit db, saved, night => night.report(knockout))
}

export mutation take_back(user: User, edit db: State, id: Text, report_id: Text) {
  viewer = viewer_for(user)
  saved = viewer.night(db, id)
  knockout = viewer.own_report(saved, report_id)
  change_night(edit db, saved, night => night.drop_report(knockout.victim))
}

export mutation confirm(user: User, edit db: State, edit tx: Tx, id: Text, report_id: Text) {
  viewer = viewer_for(user)
  saved = viewer.night(db, id)
  knockout = viewer.report_to_answer(saved, report_id)
  change_night(edit db, saved, night => night.confirm(stamp(tx), knockout))
}

export mutation dispute(user: User, edit db: State, edit tx: Tx, id: Text, report_id: Text) {
  viewer = viewer_for(user)
  saved = viewer.night(db, id)
  knockout = viewer.report_to_answer(saved, report_id)
  change_night(edit db, saved, night => night.dispute(stamp(tx), knockout))
}
