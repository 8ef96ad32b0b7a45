// These tests break each rule in `State.rules` on purpose. The mutations never do, so nothing else
// would notice if a rule were weakened or removed.
import ./game { out }
import ./night { by_host, night_in_play, planned_night, tamper }

fn with_night(night: Night?) -> State {
  var saved = State {}
  if night is some(only) { saved.nights.put("night", Private(league, only)) }
  saved
}

fn is_allowed(actor: Str, role: Role, before: State, make_edit: fn(edit State)) -> Bool {
  var after = copy before, tx = saved_state.fake_tx(actor, Moment.epoch(), role.rank())
  make_edit(edit after)
  saved_state.run_rules(before, after, edit tx)
  tx.broken_rule is none
}

// The actor is a host by default, to show that the role gives no say over someone else's night.
fn may_edit<E>(
  actor: Str,
  was: Night,
  role: Role = :host,
  make_edit: fn(edit Night) fails E,
) -> Bool fails E {
  var now = copy was
  make_edit(edit now)
  is_allowed(actor, role, with_night(was), saved => saved.nights.put("night", Private(league, now)))
}

// Bo has knocked out Di, and Ann says that he has knocked her out too.
fn mid_game() -> Night {
  var night = night_in_play(["ann", "bo", "cy", "di"])
  night.rule(by_host, out("di", "bo"))
  night.report(out("ann", "bo"))
  night
}

test "only a host can set someone else's name" {
  expect is_allowed("ann", :newcomer, State {}, saved => saved.names.put("ann", "Ann"))
  expect not is_allowed("bo", :player, State {}, saved => saved.names.put("ann", "Ann"))
  expect is_allowed("bo", :host, State {}, saved => saved.names.put("ann", "Ann"))
}

test "only an admin ends a season" {
  expect is_allowed("ann", :admin, State {}, saved => { saved.season = 2 })
  expect not is_allowed("ann", :host, State {}, saved => { saved.season = 2 })
  expect not is_allowed("ann", :admin, State { season: 2 }, saved => { saved.season = 1 })
}

test "only a host plans a night, and only an admin takes it over" {
  (planned, played) = (Private(league, planned_night([])), Private(league, mid_game()))
  expect is_allowed("host", :host, State {}, saved => saved.nights.put("night", planned))
  expect not is_allowed("host", :player, State {}, saved => saved.nights.put("night", planned))
  expect not is_allowed("ann", :host, State {}, saved => saved.nights.put("night", planned))
  expect not is_allowed("host", :host, State {}, saved => saved.nights.put("night", played))
  expect may_edit("ann", mid_game(), role: :admin, night => { night.host_id = "ann" })
  expect not may_edit("ann", mid_game(), night => { night.host_id = "ann" })
}

test "a player only changes their own seat, and a newcomer can't" {
  planned = planned_night(["bo"])
  expect may_edit("ann", planned, role: :player, night => night.set_seated("ann", true))
  expect not may_edit("ann", planned, role: :newcomer, night => night.set_seated("ann", true))
  expect not may_edit("ann", planned, night => night.set_seated("bo", false))
}

test "a night in play isn't removed, and a closed one never changes" {
  var closed = night_in_play(["ann", "bo"])
  closed.close(by_host)
  expect not may_edit("host", closed, night => { night.place = "Elsewhere" })
  for night in [planned_night([]), mid_game(), closed] {
    may_remove =
      is_allowed("host", :admin, with_night(night), saved => saved.nights.remove("night"))
    expect may_remove == (night.game.phase is :seating)
  }
}

test "the players and the starting bounty don't change during play" {
  changed = each(night_in_play(["ann", "bo", "cy"]), night_in_play(["ann", "bo"], 99))
  expect not may_edit("host", night_in_play(["ann", "bo"]), night => { night = changed })
}

test "nothing is taken out of a night's story" {
  expect not may_edit("host", mid_game(), night => night.story.truncate(1))
  expect not may_edit("host", mid_game(), night => { night.story[1].stamp.actor = "bo" })
}

test "nobody reports a knockout in someone else's name" {
  expect may_edit("cy", mid_game(), night => night.report(out("cy", "bo")))
  expect not may_edit(each("bo", "host"), mid_game(), night => night.report(out("cy", "bo")))
}

test "a knockout only counts once its victor confirms it, or the host rules on it" {
  expect may_edit(each("bo", "host"), mid_game(), night => night.confirm(by_host, out("ann", "bo")))
  expect not may_edit(
    each("ann", "cy"),
    mid_game(),
    night => night.confirm(by_host, out("ann", "bo")),
  )
  expect not may_edit("bo", mid_game(), night => night.confirm(by_host, out("cy", "bo")))
}

test "only its host runs a night" {
  actor = each("host", "bo")
  is_host = actor == "host"
  expect may_edit(actor, mid_game(), night => night.undo(by_host, "di")) == is_host
  expect may_edit(actor, mid_game(), night => night.drop_report("ann")) == is_host
  expect may_edit(actor, mid_game(), night => tamper(edit night, game => game.close())) == is_host
  expect may_edit(actor, planned_night([]), night => night.set_stake(5)) == is_host
  expect may_edit(actor, planned_night([]), night => { night.place = "Elsewhere" }) == is_host
}
