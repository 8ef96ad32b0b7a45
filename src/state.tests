// These tests break each rule in `State.rules` on purpose. The mutations never do, so nothing else
// would notice if a rule were weakened or removed.
import time
import ./game { Knockout, out, split }
import ./night { Answer, count_as_confirmed, Entry, Event, forge_answer, tamper }
import ./sample_nights { by_host, night_in_play, planned_night, signed }

fn with_night(night: Night?) -> State {
  var saved = State {}
  if night is some(only) { saved.nights.put("night", Private(league, only)) }
  saved
}

fn is_allowed(actor: Str, role: Role, before: State, make_edit: fn(edit State)) -> Bool {
  var after = copy before, tx = saved_state.fake_tx(actor, Moment.epoch(), role.rank())
  make_edit(edit after)
  saved_state.run_rules(before, after, edit tx)
  tx.broken_rule is none
}

// The actor is a host by default, to show that the role gives no say over someone else's night.
fn may_edit<E>(
  actor: Str,
  was: Night,
  role: Role = :host,
  make_edit: fn(edit Night) fails E,
) -> Bool fails E {
  var now = copy was
  make_edit(edit now)
  is_allowed(actor, role, with_night(was), saved => saved.nights.put("night", Private(league, now)))
}

// Bo has knocked out Di, and Ann says that he has knocked her out too.
fn mid_game() -> Night {
  var night = night_in_play(["ann", "bo", "cy", "di"])
  night.rule(by_host, out("di", "bo"))
  night.report(out("ann", "bo"))
  night
}

fn closed_night() -> Night {
  var night = night_in_play(["ann", "bo"])
  night.close(by_host)
  night
}

test "only a host can set someone else's name" {
  expect is_allowed("ann", :newcomer, State {}, saved => saved.names.put("ann", "Ann"))
  expect not is_allowed("bo", :player, State {}, saved => saved.names.put("ann", "Ann"))
  expect is_allowed("bo", :host, State {}, saved => saved.names.put("ann", "Ann"))
}

test "nobody else changes the name of someone who has a seat" {
  var before = with_night(each(planned_night(["ann"]), mid_game(), closed_night()))
  for id in ["ann", "ed"] { before.names.put(id, id) }
  expect not is_allowed("host", :admin, before, saved => saved.names.put("ann", "Sam"))
  expect not is_allowed("host", :admin, before, saved => saved.names.remove("ann"))
  expect is_allowed("ann", :player, before, saved => saved.names.put("ann", "Sam"))
  expect is_allowed("host", :host, before, saved => saved.names.put("ed", "Sam"))
}

test "nobody is given a name that shows as nothing, but one that's saved is no obstacle" {
  var with_blank = State {}
  with_blank.names.put("di", "\u{ad}")
  expect not is_allowed("ann", :admin, with_blank, saved => saved.names.put("ann", "\u{ad}"))
  expect not is_allowed("di", :admin, with_blank, saved => saved.names.put("di", "\u{3164}"))
  for id in ["ann", "di"] {
    expect is_allowed(id, :player, with_blank, saved => saved.names.put(id, "Sam"))
  }
}

test "only an admin ends a season" {
  played = with_night(closed_night())
  expect is_allowed("ann", :admin, played, saved => { saved.season = 2 })
  expect not is_allowed("ann", :host, played, saved => { saved.season = 2 })
  expect not is_allowed("ann", :admin, played, saved => { saved.season = each(0, 3) })
  expect not is_allowed("ann", :admin, State { season: 2 }, saved => { saved.season = 1 })
}

test "a season only ends once it has had a night, and none is in play" {
  unfinished = each(State {}, with_night(planned_night([])), with_night(mid_game()))
  expect not is_allowed("ann", :admin, unfinished, saved => { saved.season = 2 })
}

test "a night is saved under its own id, for the league" {
  (id, owner) = (each("night", "other"), each(league, "host"))
  planned = Private(owner, planned_night([]))
  expect is_allowed("host", :host, State {}, saved => saved.nights.put(id, planned))
    == (id == "night" and owner == league)
}

test "only a host plans a night, and only an admin takes it over" {
  (planned, played) = (Private(league, planned_night([])), Private(league, mid_game()))
  expect is_allowed("host", :host, State {}, saved => saved.nights.put("night", planned))
  expect not is_allowed("host", :player, State {}, saved => saved.nights.put("night", planned))
  expect not is_allowed("ann", :host, State {}, saved => saved.nights.put("night", planned))
  expect not is_allowed("host", :host, State {}, saved => saved.nights.put("night", played))
  expect may_edit("ann", mid_game(), role: :admin, night => take_over(edit night, "ann", "ann"))
  expect not may_edit("ann", mid_game(), night => take_over(edit night, "ann", "ann"))
  expect not may_edit("ann", mid_game(), role: :admin, night => take_over(edit night, "ann", "bo"))
  expect not may_edit("ann", mid_game(), role: each(:host, :admin), night => {
    night.host_id = "ann"
  })
}

fn take_over(edit night: Night, actor: Str, new_host: Str) {
  night.host_id = new_host
  night.note(signed(actor), :taken_over)
}

test "a player only changes their own seat, and a newcomer can't" {
  planned = planned_night(["bo"])
  expect may_edit("ann", planned, role: :player, night => night.set_seated("ann", true))
  expect not may_edit("ann", planned, role: :newcomer, night => night.set_seated("ann", true))
  expect not may_edit("ann", planned, night => night.set_seated("bo", false))
}

test "a night in play isn't removed, and a closed one never changes" {
  closed = closed_night()
  expect not may_edit("host", closed, night => { night.place = "Elsewhere" })
  expect not may_edit("ann", closed, role: :admin, night => take_over(edit night, "ann", "ann"))
  for night in [planned_night([]), mid_game(), closed] {
    may_remove =
      is_allowed("host", :admin, with_night(night), saved => saved.nights.remove("night"))
    expect may_remove == (night.game.phase is :seating)
  }
}

test "the players, the starting bounty and the details don't change during play" {
  changed = each(night_in_play(["ann", "bo", "cy"]), night_in_play(["ann", "bo"], 99))
  expect not may_edit("host", night_in_play(["ann", "bo"]), night => { night = changed })
  expect not may_edit("host", mid_game(), night => { night.place = "Elsewhere" })

  (date, starts) = (time.date(Moment.epoch()), time.TimeOfDay.parse("12:00") else never)
  expect not may_edit("host", mid_game(), night => { night.date = date })
  expect not may_edit("host", mid_game(), night => { night.starts = starts })
}

test "nothing is taken out of a night's story" {
  expect not may_edit("host", mid_game(), night => night.story.truncate(1))
  expect not may_edit("host", mid_game(), night => { night.story[1].stamp.actor = "bo" })
}

test "a night isn't removed once it has had a knockout or a ruling" {
  knockout = out("ann", "bo")
  lasting: List<Event> = [
    :confirmed(knockout, 25),
    :ruled(knockout, 25),
    :ruled_earlier(knockout, 25),
    :undone(knockout),
    :corrected(knockout, ["cy"]),
    :disputed(knockout),
    :dismissed(knockout),
  ]

  for event in lasting + [:started, :reopened, :taken_over] {
    var night = night_in_play(["ann", "bo"])
    night.note(by_host, event)
    night.reopen_seats(by_host)
    may_remove =
      is_allowed("host", :admin, with_night(night), saved => saved.nights.remove("night"))
    expect may_remove != lasting.has(event)
  }
}

test "nobody reports a knockout in someone else's name" {
  expect may_edit("cy", mid_game(), night => night.report(out("cy", "bo")))
  expect not may_edit(each("bo", "host"), mid_game(), night => night.report(out("cy", "bo")))
}

test "a story grows by one entry at a time, which says who did it and when" {
  expect may_edit("host", mid_game(), night => night.undo(by_host, "di"))
  forged = each(signed("bo"), Stamp { ..by_host, at: Moment.epoch() + 1h })
  expect not may_edit("host", mid_game(), night => night.undo(forged, "di"))
  expect not may_edit("host", mid_game(), night => {
    night.undo(by_host, "di")
    night.note(by_host, :ruled(out("cy", "bo"), 25))
  })
}

test "even the host can't add or undo a knockout unless the story says just that" {
  (added, latest) = (out("cy", "bo"), out("di", "bo"))
  events: List<Event?> = [
    none,
    :ruled(added, 25),
    :ruled(out("cy", "ann"), 25),
    :ruled_earlier(added, 25),
    :undone(latest),
    :undone(added),
  ]
  for told in events {
    was = mid_game()
    var with_entry = mid_game()
    if told is some(event) { with_entry.note(by_host, event) }

    may_add = may_edit("host", was, night => {
      night = copy with_entry
      tamper(edit night, game => game.knock_out(added))
    })

    may_undo = may_edit("host", was, night => {
      night = copy with_entry
      tamper(edit night, game => { _ = game.undo("di") })
    })

    expect may_add == (told == :ruled(added, 25)) and may_undo == (told == :undone(latest))
    expect may_edit("host", was, night => { night = copy with_entry }) == (told is none)
  }
}

test "even the host can't correct a knockout unless the story says just that" {
  (was, latest) = (mid_game(), out("di", "bo"))
  events: List<Event?> = [
    none,
    :corrected(latest, ["cy"]),
    :corrected(latest, ["ann"]),
    :corrected(latest, ["bo"]),
    :corrected(out("di", "ann"), ["cy"]),
    :ruled(out("di", "cy"), 25),
  ]
  for told in events {
    var with_entry = mid_game()
    if told is some(event) { with_entry.note(by_host, event) }

    may_correct = may_edit("host", was, night => {
      night = copy with_entry
      tamper(edit night, game => { _ = game.correct("di", ["cy"]) })
    })

    expect may_correct == (told == :corrected(latest, ["cy"]))
    expect may_edit("host", was, night => { night = copy with_entry }) == (told is none)
  }
}

test "a correction is no cover for changing another knockout, or a report" {
  var was = mid_game()
  was.rule(by_host, out("cy", "bo"))
  expect not may_edit("host", was, night => {
    night.correct(by_host, "di", ["ann"])
    match each(0..3) {
      0 => tamper(edit night, game => { _ = game.correct("cy", ["ann"]) })
      1 => night.drop_report("ann")
      else => forge_answer(edit night, 0, :confirmed)
    }
  })
}

test "only its own host corrects a night's knockout, and not after they've lost the role" {
  (actor, role) = (each("host", "bo"), each(Role.player, :host, :admin))
  expect may_edit(actor, mid_game(), role: role, night => night.correct(signed(actor), "di", [
    "cy",
  ])) == (actor == "host" and role != :player)
}

test "even the host can't reorder the knockouts, by themselves or under cover of a ruling" {
  var was = night_in_play(["ann", "bo", "cy", "di"])
  for victim in ["ann", "cy"] { was.rule(by_host, out(victim, "bo")) }
  has_cover = each(false, true)
  expect not may_edit("host", was, night => {
    tamper(edit night, game => {
      for knockout in [game.undo("cy"), game.undo("ann")] { game.knock_out(knockout) }
    })

    if has_cover { night.rule(by_host, out("di", "bo")) }
  })
}

// Bo knocked out Di, Cy and then Ann, whose turn was the first. Ed says that he did it to him too.
fn slowly_confirmed() -> Night {
  var night = night_in_play(["ann", "bo", "cy", "di", "ed"])
  night.report(Knockout { ..out("ed", "bo"), id: "0" })
  for victim in ["di", "cy", "ann"] { night.rule(by_host, out(victim, "bo")) }
  night
}

fn put_in_order(edit night: Night, victims: [Str]) {
  tamper(edit night, game => {
    var undone = List<Knockout>()
    while game.knockouts.last()?.id is some(id) { undone.push(game.undo(copy id)) }
    for victim in victims {
      game.knock_out(undone.first_where(it => it.victim == victim) else never)
    }
  })
}

test "a correction only moves a knockout to just before its victor's own" {
  order = each(["di", "ann", "cy"], ["ann", "di", "cy"], ["ann", "cy", "di"])
  may_move = may_edit("host", slowly_confirmed(), night => {
    night.correct(by_host, "ann", ["cy"])
    put_in_order(edit night, order)
  })

  expect may_move == (order[0] == "di")
}

test "only the host's ruling moves a report, just that far, and the story says that it moved" {
  (actor, was) = (each("host", "cy"), slowly_confirmed())
  order = each(["di", "ed", "cy", "ann"], ["ed", "di", "cy", "ann"], ["di", "ann", "ed", "cy"])
  is_told = each(true, false)
  may_move = may_edit(actor, was, night => {
    night.settle(signed(actor), was.reports[0].knockout, ["cy"])
    put_in_order(edit night, order)
    if not is_told
        and night.story.pop() is some(Entry { stamp, event: :ruled_earlier(moved, bounty) }) {
      night.note(stamp, :ruled(moved, bounty))
    }
  })

  expect may_move == (actor == "host" and order[1] == "ed" and is_told)
}

test "a knockout only counts once its victor confirms it, or the host rules on it" {
  actor = each("ann", "bo", "cy", "host")
  (stamp, reported, unreported) = (signed(actor), out("ann", "bo"), out("cy", "bo"))
  expect may_edit(actor, mid_game(), night => count_as_confirmed(edit night, stamp, reported))
    == (actor == "bo")
  expect not may_edit(actor, mid_game(), night => count_as_confirmed(edit night, stamp, unreported))
  for knockout in [reported, unreported] {
    expect may_edit(actor, mid_game(), night => night.rule(stamp, knockout)) == (actor == "host")
  }
}

test "only its host runs a night" {
  actor = each("host", "bo")
  is_host = actor == "host"
  expect may_edit(actor, mid_game(), night => night.undo(signed(actor), "di")) == is_host
  expect may_edit(actor, mid_game(), night => night.dismiss(signed(actor), out("ann", "bo")))
    == is_host
  (planned, in_play) = (planned_night(["ann", "bo"]), night_in_play(["ann", "bo"]))
  expect may_edit(actor, planned, night => night.start(signed(actor), 1)) == is_host
  expect may_edit(actor, in_play, night => night.reopen_seats(signed(actor))) == is_host
  expect may_edit(actor, in_play, night => night.close(signed(actor))) == is_host
  expect may_edit(actor, planned_night([]), night => night.set_stake(5)) == is_host
  expect may_edit(actor, planned_night([]), night => { night.place = "Elsewhere" }) == is_host
}

test "only its host cancels a night, and not after they've lost the role" {
  (actor, role) = (each("host", "bo"), each(Role.player, :host, :admin))
  planned = with_night(planned_night(["bo"]))
  expect is_allowed(actor, role, planned, saved => saved.nights.remove("night"))
    == (actor == "host" and role != :player)
}

test "a host who has lost the role no longer runs their night" {
  expect not may_edit("host", mid_game(), role: :player, night => night.undo(by_host, "di"))
  expect not may_edit(
    "host",
    mid_game(),
    role: :player,
    night => night.rule(by_host, out("cy", "bo")),
  )
  expect not may_edit("host", planned_night([]), role: :player, night => night.set_stake(5))
}

test "only the player who is named disputes a report, and the story says so" {
  actor = each("ann", "bo", "cy", "host")
  (stamp, reported) = (signed(actor), out("ann", "bo"))
  may_dispute = may_edit(actor, mid_game(), night => {
    forge_answer(edit night, 0, :disputed)
    night.note(stamp, :disputed(reported))
  })

  expect may_dispute == (actor == "bo")
  expect not may_edit(actor, mid_game(), night => forge_answer(edit night, 0, :disputed))
  expect not may_edit(actor, mid_game(), night => night.note(stamp, :disputed(out("cy", "bo"))))
}

test "a dispute isn't wiped from a report that stays open" {
  var disputed = mid_game()
  disputed.dispute(signed("bo"), out("ann", "bo"))
  expect not may_edit(each("ann", "cy", "host"), disputed, night => {
    night.drop_report("ann")
    night.report(out("ann", "bo"))
  })
}

// Ann says that Bo and Cy knocked her out, and this is Bo's answer.
fn split_pot(bos_answer: Answer) -> Night {
  var night = night_in_play(["ann", "bo", "cy", "di"])
  night.report(split("ann", ["bo", "cy"]))
  forge_answer(edit night, 0, bos_answer)
  night
}

test "a split pot only counts once every victor has confirmed it" {
  (actor, bos_answer) = (each("ann", "bo", "cy", "di", "host"), each(Answer.all))
  may_count = may_edit(actor, split_pot(bos_answer), night => {
    count_as_confirmed(edit night, signed(actor), split("ann", ["bo", "cy"]))
  })

  expect may_count == (actor == "cy" and bos_answer is :confirmed)

  // Nor can a victor leave the other out.
  expect not may_edit(actor, split_pot(bos_answer), night => {
    count_as_confirmed(edit night, signed(actor), out("ann", "cy"))
  })
}

test "only Bo changes Bo's answer to a split pot, and he can't wipe it" {
  (actor, was, now) = (each("ann", "bo", "cy", "host"), each(Answer.all), each(Answer.all))
  if was == now { return }
  may_change = may_edit(actor, split_pot(was), night => {
    forge_answer(edit night, 0, now)
    if now is :disputed {
      night.note(signed(actor), :disputed(split("ann", ["bo", "cy"])))
    }
  })

  expect may_change == (actor == "bo" and now != :unanswered)
}

test "a new report has no answers" {
  answer = each(Answer.confirmed, :disputed)
  expect not may_edit("ann", night_in_play(["ann", "bo", "cy", "di"]), night => {
    night = split_pot(answer)
  })
}

test "only its victim drops a report with no entry in the story" {
  actor = each("ann", "bo", "host")
  expect may_edit(actor, mid_game(), night => night.drop_report("ann")) == (actor == "ann")
  expect not may_edit("host", mid_game(), night => {
    night.drop_report("ann")
    night.rule(by_host, out("cy", "bo"))
  })
}

test "a night's stage only changes with an entry that says so" {
  in_play = night_in_play(["ann", "bo"])
  expect not may_edit(
    "host",
    planned_night(["ann", "bo"]),
    night => tamper(edit night, game => game.start()),
  )
  expect not may_edit("host", in_play, night => tamper(edit night, game => game.reopen_seats()))
  expect not may_edit("host", in_play, night => tamper(edit night, game => game.close()))
  expect not may_edit(
    "host",
    in_play,
    night => night.note(by_host, each(:started, :reopened, :closed)),
  )
}

test "a night counts for the season in which play starts, and for no other" {
  (planned, in_play) = (planned_night(["ann", "bo"]), night_in_play(["ann", "bo"]))
  expect not may_edit("host", planned, night => night.start(by_host, 2))
  expect not may_edit("host", each(planned, in_play), night => { night.season = 2 })
  expect not may_edit("host", in_play, night => {
    night.close(by_host)
    night.season = 2
  })

  expect not may_edit("host", in_play, night => {
    night.reopen_seats(by_host)
    night.season = 1
  })
}

test "the story can't tell of a start or a reopening that didn't happen" {
  expect not may_edit("host", planned_night([]), night => {
    night.season = 1
    night.note(by_host, :started)
  })

  expect not may_edit("host", mid_game(), night => {
    night.season = none
    night.note(by_host, :reopened)
  })
}

test "a new night has no season, no story and no play" {
  var night = planned_night(["ann", "bo"])
  match each(0..3) {
    0 => night.season = 1
    1 => night.note(by_host, :started)
    else => tamper(edit night, game => game.start())
  }

  row = Private(league, night)
  expect not is_allowed("host", :host, State {}, saved => saved.nights.put("night", row))
}
