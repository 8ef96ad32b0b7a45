// Plays long random seasons on the real server, beside a model that shares no code with it. The
// model says which requests are accepted, so a route that refuses too much fails here too.
import random
import server/scenarios { kill, start }
import ./board { Victor }
import ./hosting
import ./knockouts
import ./league { details, Evening, evening_in_play, Friend }
import ./main { play }
import ./profiles
import ./rulings
import ./schedule
import ./seasons
import ./story

// The players are numbered by their seats, and the host has the first.
// `turn` says when it was reported, or when the host entered it.
pub data Deed {
  id: Text,
  victim: Int,
  victors: List<Int>,  // as they were named
  turn: Int,
  entry: Int = 0,                  // where it is in the story, once it counts
  agrees: Map<Int, Bool> = Map(),  // the latest answer of each victor who has given one
}

data Model {
  stake: Int = 25,
  open: List<Deed> = [],
  counted: List<Deed> = [],
  entries: Int = 0,
  corrections: Int = 0,
  from_earlier_nights: List<Int> = [0, 0, 0, 0],
}

// Returns each seat's place during play, given the knockouts that count.
pub fn places_after(counted: [Deed], seats: Int) -> List<Int?> {
  in_turn = counted.sorted_by(deed => deed.turn)
  var places = List.filled<Int?>(seats, none)
  for deed in in_turn { give_place(edit places, in_turn, deed.victim) }
  places
}

fn give_place(edit places: List<Int?>, in_turn: [Deed], player: Int) {
  if places[player] is not none { return }
  for deed in in_turn.filter(it => it.victors.has(player)) {
    give_place(edit places, in_turn, deed.victim)
  }

  places[player] = places.count(place => place is none)
}

// Returns the knockouts in the order that they count once this one has these victors, or none if
// one of them went out before it and isn't placed above its victim.
pub fn order_with_victors(counted: [Deed], at: Int, victors: List<Int>, seats: Int) -> List<Deed>? {
  (places, deed) = (places_after(counted, seats), Deed { ..counted[at], victors })
  own = List.filled_by(at, i => i).filter(i => victors.has(counted[i].victim))
  if own.any(i => (places[counted[i].victim] else never) > (places[deed.victim] else never)) {
    return none
  }

  var order = counted.list(), to = own.min() else at
  for i in to..=at {
    if i == at or has_fed(counted, counted[i], deed.victim) {
      _ = order.remove(i)
      order.insert(to, if i == at { deed } else { counted[i] })
      to += 1
    }
  }

  order
}

fn has_fed(counted: [Deed], deed: Deed, player: Int) -> Bool {
  deed.victors.has(player)
    or counted.any(next => deed.victors.has(next.victim) and has_fed(counted, next, player))
}

// Returns everyone's bounties and banked points, dealing the chips one at a time.
fn Model.chips(self) -> (List<Int>, List<Int>) {
  var heads = List.filled(4, @stake), banks = List.filled(4, 0)
  for deed in @counted {
    (victors, prize) = (deed.victors.sorted(), replace(edit heads[deed.victim], 0))
    var left = prize, round = 0
    while left > 0 {
      // Every other round is banked, unless there aren't enough chips to finish it.
      is_banked = round % 2 == 1 and left >= victors.size
      for victor in victors[..min(left, victors.size)] {
        if is_banked { banks[victor] += 1 } else { heads[victor] += 1 }
        left -= 1
      }

      round += 1
    }
  }

  (heads, banks)
}

fn Model.is_possible(self, deed: Deed) -> Bool {
  involved = deed.victors + [deed.victim]
  involved.size > 1
    and Set.of(involved).size == involved.size
    and @counted.all(it => not involved.has(it.victim))
}

fn Model.is_new(self, deed: Deed) -> Bool { @open.all(it => it.victim != deed.victim) }
fn is_ready(deed: Deed, open: [Deed]) -> Bool { open.all(it => not it.victors.has(deed.victim)) }

fn can_all_be_settled(open: [Deed]) -> Bool {
  waiting = open.filter(deed => not is_ready(deed, open))
  open.is_empty() or (waiting.size < open.size and can_all_be_settled(waiting))
}

// This and the next five return whether the request is to be accepted.
fn Model.report(edit self, deed: Deed) -> Bool {
  is_fair = @is_possible(deed) and @is_new(deed) and can_all_be_settled(@open + [deed])
  if is_fair { @open.push(deed) }
  is_fair
}

fn Model.count(edit self, deed: Deed) -> Bool {
  if not (@is_possible(deed) and is_ready(deed, @open)) { return false }
  @counted.push(Deed { ..deed, entry: @entries })
  @entries += 1
  @drop(deed)
}

fn Model.respond(edit self, at: Int, actor: Int, agrees: Bool) -> Bool {
  if not @open[at].victors.has(actor) or (agrees and not is_ready(@open[at], @open)) {
    return false
  }

  @open[at].agrees[actor] = agrees
  deed = copy @open[at]
  deed.victors.any(victor => deed.agrees.get(victor) != true) or @count(deed)
}

fn Model.correct(edit self, at: Int, victors: List<Int>) -> Bool {
  order = @played_again(at, victors) else return false
  if victors.sorted() != @counted[at].victors.sorted() { @corrections += 1 }
  @counted = order
  true
}

fn Model.settle(edit self, report: Deed, victors: List<Int>) -> Bool {
  var settled = copy self
  if not settled.count(report) { return false }
  settled.counted = settled.played_again(@counted.size, victors) else return false
  self = settled
  true
}

fn Model.drop(edit self, deed: Deed) -> Bool {
  @open.retain(it => it.victim != deed.victim)
  true
}

// It plays the night again from the start, as if these victors had been named in the first place.
fn Model.played_again(self, at: Int, victors: List<Int>) -> List<Deed>? {
  order = try order_with_victors(@counted, at, victors, 4)
  var again = Model {}
  for deed in order {
    if not again.count(deed) { return none }
  }

  order
}

type Answer = take_back | confirm | dispute | dismiss | settle

data Trial { evening: Evening, people: List<Friend>, model: Model = Model {}, step: Int = 0 }

fn Trial.ids(self, seats: [Int]) -> List<Text> { seats.map(seat => @people[seat].id) }

fn Trial.report(edit self, victim: Int, victors: List<Int>) {
  reply = @people[victim].client.post_call(Server.knockouts.report(@evening.id, @ids(victors)))
  id: Text = @evening.board().reports.last()?.id else ""
  expect_outcome(reply.status(), @model.report(Deed { id, victim, victors, turn: @step }))
}

fn Trial.answer(edit self, answer: Answer, at: Int, actor: Int, victors: List<Int>) {
  (deed, id, is_host) = (copy @model.open[at], copy @evening.id, actor == 0)
  (request, is_accepted) = match answer {
    :take_back =>
      (Server.knockouts.take_back(id, deed.id), actor == deed.victim and @model.drop(deed))
    :confirm => (Server.knockouts.confirm(id, deed.id), @model.respond(at, actor, true))
    :dispute => (Server.knockouts.dispute(id, deed.id), @model.respond(at, actor, false))
    :dismiss => (Server.rulings.dismiss(id, deed.id), is_host and @model.drop(deed))
    :settle =>
      (Server.rulings.settle(id, deed.id, @ids(victors)), is_host and @model.settle(deed, victors))
  }

  expect_outcome(@people[actor].client.post_call(request).status(), is_accepted)
}

fn Trial.record(edit self, victim: Int, victors: List<Int>) {
  host = @evening.hal.client
  reply = host.post_call(Server.rulings.record(@evening.id, @people[victim].id, @ids(victors)))
  id: Text = host.send(Server.story.lines(@evening.id))[0].undo_id else ""
  deed = Deed { id, victim, victors, turn: @step }
  expect_outcome(reply.status(), @model.is_new(deed) and @model.count(deed))
}

fn Trial.undo(edit self, at: Int) {
  reply = @evening.hal.client.post_call(Server.rulings.undo(@evening.id, @model.counted[at].id))
  is_latest = at == @model.counted.size - 1
  if is_latest { @model.counted.truncate(at) }
  expect_outcome(reply.status(), is_latest)
}

fn Trial.correct(edit self, at: Int, actor: Int, victors: List<Int>) {
  request = Server.rulings.correct(@evening.id, @model.counted[at].id, @ids(victors))
  reply = @people[actor].client.post_call(request)
  expect_outcome(reply.status(), actor == 0 and @model.correct(at, victors))

  lines = @evening.hal.client.send(Server.story.lines(@evening.id))
  expect lines.count(line => line.telling.headline.contains("corrected")) == @model.corrections
  expect lines.filter_map(line => line.correctable?.knockout_id).reversed()
    == @model.counted.sorted_by(deed => deed.entry).map(deed => deed.id)
}

fn Trial.next_night(edit self, stake: Int) {
  reply = @evening.hal.client.post_call(Server.hosting.close(@evening.seen()))
  expect_outcome(reply.status(), @model.open.is_empty())
  if not @model.open.is_empty() { return }

  final_places = places_after(@model.counted, 4).map(place => some(place else 1))
  expect @evening.board().seats.map(seat => seat.place) == final_places

  (heads, banks) = @model.chips()
  totals = List.filled_by(4, i => @model.from_earlier_nights[i] + heads[i] + banks[i])
  @model = Model { stake, from_earlier_nights: totals }
  @evening = @evening.plan_another(details(stake: stake))
  @evening.start()
}

fn expect_outcome(status: Int, is_accepted: Bool) {
  expect status / 100 == if is_accepted { 2 } else { 4 }
}

fn Trial.compare(self) {
  (heads, banks) = @model.chips()
  (shown, season) = (@evening.board(), @evening.hal.client.send(Server.seasons.show(none)))
  expect shown.seats.map(seat => seat.bounty) == heads
  expect shown.seats.map(seat => seat.banked) == banks
  expect shown.seats.map(seat => seat.place) == places_after(@model.counted, 4)
  expect shown.seats.map(seat => seat.knockouts)
    == List.filled_by(4, seat => @model.counted.count(it => it.victors.has(seat)))
  expect shown.reports.map(
    it => (it.victim.id, it.victors.map(victor => victor.id), it.is_disputed)
  )
    == @model.open.map(
      it => (@people[it.victim].id, @ids(it.victors.sorted()), it.agrees.values().has(false))
    )
  for at, deed in @model.open { @compare_victors(deed, shown.reports[at].victors) }
  expect season.standings.size == 4
  for i, person in @people {
    total = @model.from_earlier_nights[i] + banks[i]
    expect season.standings.first_where(it => it.id == person.id)?.points == total
  }
}

fn Trial.compare_victors(self, deed: Deed, shown: [Victor]) {
  (heads, banks) = @model.chips()
  (new_heads, new_banks) = Model { ..@model, counted: @model.counted + [deed] }.chips()
  for at, seat in deed.victors.sorted() {
    expect shown[at].banks == new_banks[seat] - banks[seat]
    expect shown[at].adds == new_heads[seat] - heads[seat]
    expect shown[at].answer == match deed.agrees.get(seat) {
      none => :unanswered
      some(true) => :confirmed
      some(false) => :disputed
    }
  }
}

// The host is offered just those whom the model would accept, and can undo its latest knockout.
fn Trial.compare_hosts_choices(self) {
  for at in 0..@model.counted.size { @compare_offer(@model.counted, at) }
  for report in @model.open {
    @compare_offer(@model.counted + [report], @model.counted.size)
  }

  lines = @evening.hal.client.send(Server.story.lines(@evening.id))
  expect lines.filter_map(line => line.undo_id).last() == @model.counted.last()?.id
}

fn Trial.compare_offer(self, counted: [Deed], at: Int) {
  possible = [0, 1, 2, 3].filter(seat => {
    seat != counted[at].victim and order_with_victors(counted, at, [seat], 4) is not none
  })

  asking = Server.rulings.possible_victors(@evening.id, counted[at].id)
  expect @evening.hal.client.send(asking) == @ids(possible)
}

fn Trial.compare_own_pages(self, seat: Int) {
  (person, tonight) = (@people[seat], @model.chips().1[seat])
  outings = person.client.send(Server.profiles.show(person.id)).outings
  expect outings.sum(outing => outing.banked) == @model.from_earlier_nights[seat] + tonight
  expect outings[0].place == places_after(@model.counted, 4)[seat]
  expect person.client.send(Server.schedule.calendar()).in_play.map(it => it.my_points) == [tonight]
}

// Half of these name one player. Of the rest, most are a fair split pot and some are any list at
// all.
fn draw_victors(edit dice: random.Rng, victim: Int) -> List<Int> {
  var others = List.filled_by(4, seat => seat).filter(seat => seat != victim)
  dice.shuffle(edit others)
  match dice.below(8) {
    0..=3 => [dice.below(4)]
    4..=6 => others[..2 + dice.below(2)].list()
    else => List.filled_by(dice.below(4), _ => dice.below(4))
  }
}

// How often each step comes up, out of 75. One that can't be taken yet becomes a report. Chance
// alone would seldom have the latest report overtake the others, or let every victor of a split pot
// answer, so those have steps of their own.
table Step         | weight: Int {
  anyone_answers   | 18
  a_victor_answers | 15
  report           | 11
  latest_overtakes | 10
  correct          | 10
  next_night       | 4
  record           | 3
  undo             | 3
  restart          | 1
}

fn draw_step(edit dice: random.Rng) -> Step {
  steps = Step.all.flat_map(step => List.filled(step.weight, step))
  steps[dice.below(steps.size)]
}

// `one` is the seat of whoever acts or goes out, where the step leaves that to chance.
fn Trial.take_step(edit self, edit dice: random.Rng, one: Int) {
  (open, counted) = (@model.open.size, @model.counted.size)
  match draw_step(edit dice) {
    :anyone_answers if open > 0 => {
      at = dice.below(open)
      victors = draw_victors(edit dice, @model.open[at].victim)
      @answer(Answer.all[dice.below(5)], at, one, victors)
    }
    :a_victor_answers if open > 0 => {
      at = dice.below(open)
      victors = copy @model.open[at].victors
      answer: Answer = if dice.below(4) == 0 { :dispute } else { :confirm }
      @answer(answer, at, victors[dice.below(victors.size)], [])
    }
    :latest_overtakes if open > 1 =>
      @answer(:confirm, open - 1, @model.open[open - 1].victors[0], [])
    :correct if counted > 0 => {
      at = dice.below(counted)
      victors = draw_victors(edit dice, @model.counted[at].victim)
      @correct(at, if dice.below(4) == 0 { one } else { 0 }, victors)
    }
    :next_night => @next_night(1 + dice.below(30))
    :record => @record(one, draw_victors(edit dice, one))
    :undo if counted > 0 => @undo(dice.below(counted))
    :restart => {
      kill()
      start([])
    }
    else => @report(one, draw_victors(edit dice, one))
  }
}

test "the server agrees with a model of a whole season" (seed: u32) with scenarios {
  set_time_limit(5m)
  play(() => {
    evening = evening_in_play()
    var trial = Trial { evening, people: [evening.hal, evening.ann, evening.bo, evening.cy] }
    var dice = random.new(seed)
    for step in 0..185 {
      trial.step = step
      one = dice.below(4)
      trial.take_step(edit dice, one)
      trial.compare()
      trial.compare_hosts_choices()
      trial.compare_own_pages(one)
    }
  })
}
