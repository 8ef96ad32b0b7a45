// What the server saves, and the rules that it follows. Rows are held in memory, and each change is
// synced to a log on disk before the reply is sent.
import server/members
import server/private_rows { Private, Reader }
import server/saved_state
import server/store
import ./names { can_be_seen, UserName }
import ./night { Night, Stamp }
import ./night_changes
import ./roles { Role }
import ./saved_nights

// The owner of every private row, since all of the league shares them.
pub const league = "league"

// Seasons count from 1, and the nights that haven't started are filed under this.
pub const no_season = 0

pub data NightIndexes { season: store.Index<Int> }

pub NightIndexes is store.Indexes<Text, Private<Night>> {
  fn add_keys(edit self, _id: Text, stored: Private<Night>) {
    @season.add(stored.read_for_index(@season).season else no_season)
  }
}

pub type State {
  // By user id. Show these to others, and not email addresses.
  pub names: store.Table<Text, UserName> = store.Table(),
  pub nights: store.Table<Text, Private<Night>, store.InMemory, NightIndexes> = store.Table(),
  pub season: Int = 1,  // the one that is being played
}

pub State is store.Tables

pub const database = saved_state.Database<State>.new()

// Users sign in with an email address that they've shown is theirs. Their session is in a cookie.
pub const store_options: saved_state.Options = saved_state.Options {
  members: members.Options {
    token_transport: :cookie,
    names: :confirmed_emails,
    // So that an admin who leaves can be removed by another.
    top_role: Role.admin.rank(),
  },
}

pub State is saved_state.Stored {
  keeps_members = true
  keeps_jobs = true
  staff_role = Role.host.rank()  // The lowest rank for an export that takes `Staff`.

  // This runs after every change, whichever mutation, job or sign-up made it, and each of those is
  // proved to keep every rule. To add a rule, copy one of these, and test it in state.tests.
  fn rules(before: State, after: State, edit tx: saved_state.Tx) {
    State { names: _, nights, season } = after  // A new table won't compile until it's listed here.
    (rank, reader) = (tx.role, private_rows.read_as(league))

    guard_names(before, after, reader, edit tx)

    kept_season = tx.keeps_rule(
      "only an admin ends a season",
      season == before.season or (season - 1 == before.season and rank >= Role.admin.rank()),
    )
    proved require kept_season

    kept_played_out = tx.keeps_rule(
      "a season only ends once it has had a night, and none is in play",
      season == before.season or is_played_out(after, reader, before.season),
    )
    proved require kept_played_out

    by_a_player = nights.all_changes(before.nights, (_, _, _) => rank >= Role.player.rank())
    kept_by_a_player = tx.keeps_rule("only the league's players change a night", by_a_player)
    proved require kept_by_a_player

    guard_life_of_nights(before, after, reader, edit tx)
    guard_stories(before, after, reader, edit tx)
    guard_edits_to_nights(before, after, reader, edit tx)
    guard_reports(before, after, reader, edit tx)
  }
}

fn guard_names(before: State, after: State, reader: Reader, edit tx: saved_state.Tx) {
  only_own_name =
    after.names.all_changes(before.names, (member_id, _, _) => member_id == tx.user_id)
  kept_names = tx.keeps_rule(
    "only a host can set someone else's name",
    only_own_name or tx.role >= Role.host.rank(),
  )
  proved require kept_names

  seats_keep_names = after.names.all_changes(before.names, (member_id, old_name, _) => {
    member_id == tx.user_id
      or old_name is none
      or not saved_nights.has_a_seat(before, reader, member_id)
  })

  kept_seated_names =
    tx.keeps_rule("nobody else changes the name of someone who has a seat", seats_keep_names)
  proved require kept_seated_names

  // UserName can't say this, since a name that an earlier release saved still has to be read.
  all_seen = after.names.all_new_values(before.names, name => name, name => can_be_seen(name))
  kept_all_seen = tx.keeps_rule("nobody is given a name that shows as nothing", all_seen)
  proved require kept_all_seen
}

fn is_played_out(db: State, reader: Reader, season: Int) -> Bool {
  ids = saved_nights.find_ids(db, season)
  not ids.is_empty() and ids.all(id => db.nights.get(id)?.read(reader)?.game.phase != :playing)
}

fn guard_life_of_nights(before: State, after: State, reader: Reader, edit tx: saved_state.Tx) {
  has_right_key = after.nights.all_changes(before.nights, (id, _, new_row) => {
    new_row is none or new_row?.read(reader)?.id == id
  })

  kept_right_key =
    tx.keeps_rule("a night is saved under its own id, so it can't count twice", has_right_key)
  proved require kept_right_key

  has_right_host = after.nights.all_changes(before.nights, (_, old_row, new_row) => {
    stored = new_row else return true
    night = stored.read(reader) else return false
    if old_row?.read(reader) is some(was) {
      night_changes.changes_host_only_to(tx.user_id, tx.role >= Role.admin.rank(), was, night)
    } else {
      night.host_id == tx.user_id and tx.role >= Role.host.rank() and night_changes.is_fresh(night)
    }
  })

  kept_right_host =
    tx.keeps_rule("only a host plans a night, and only an admin takes it over", has_right_host)
  proved require kept_right_host

  keeps_results = after.nights.all_changes(before.nights, (_, old_row, new_row) => {
    match old_row?.read(reader)?.game.phase {
      some(:closed) => new_row == old_row
      some(:playing) => new_row is not none
      some(:seating) | none => true
    }
  })

  kept_results =
    tx.keeps_rule("a night in play isn't removed, and a closed one never changes", keeps_results)
  proved require kept_results
}

fn guard_stories(before: State, after: State, reader: Reader, edit tx: saved_state.Tx) {
  whole_story = all_edits(before, after, reader, night_changes.keeps_the_story)
  kept_whole_story = tx.keeps_rule("nothing is taken out of a night's story", whole_story)
  proved require kept_whole_story

  none_erased = after.nights.all_changes(before.nights, (_, old_row, new_row) => {
    was = old_row?.read(reader) else return true
    new_row is not none or not was.tells_of_a_knockout()
  })

  kept_none_erased =
    tx.keeps_rule("a night isn't removed once it has had a knockout or a ruling", none_erased)
  proved require kept_none_erased

  is_signed = all_edits(before, after, reader, (was, now) => {
    night_changes.adds_one_signed_entry_at_most(Stamp { actor: tx.user_id, at: tx.now }, was, now)
  })

  kept_signed =
    tx.keeps_rule("a story grows by one entry at a time, which says who did it and when", is_signed)
  proved require kept_signed

  knockouts_told = all_edits(before, after, reader, night_changes.tells_of_each_knockout)
  kept_knockouts_told = tx.keeps_rule("the knockouts change just as the story says", knockouts_told)
  proved require kept_knockouts_told

  stages_told = all_edits(before, after, reader, (was, now) => {
    night_changes.tells_of_each_stage(after.season, was, now)
  })

  kept_stages_told =
    tx.keeps_rule("a night's stage and season change just as the story says", stages_told)
  proved require kept_stages_told
}

fn guard_edits_to_nights(before: State, after: State, reader: Reader, edit tx: saved_state.Tx) {
  same_field = all_edits(before, after, reader, night_changes.keeps_the_field)
  kept_same_field = tx.keeps_rule(
    "the players, the starting bounty and the details don't change during play",
    same_field,
  )
  proved require kept_same_field

  run_by_host = after.nights.all_changes(before.nights, (_, old_row, new_row) => {
    was = old_row?.read(reader) else return true
    if was.host_id == tx.user_id and tx.role >= Role.host.rank() { return true }
    now = new_row?.read(reader) else return false
    night_changes.leaves_the_running_to_the_host(tx.user_id, was, now)
  })

  kept_run_by_host =
    tx.keeps_rule("only its host runs a night, rules on it or cancels it", run_by_host)
  proved require kept_run_by_host
}

fn guard_reports(before: State, after: State, reader: Reader, edit tx: saved_state.Tx) {
  own_reports = all_edits(before, after, reader, (was, now) => {
    night_changes.reports_only_for(tx.user_id, was, now)
  })

  kept_own_reports = tx.keeps_rule("nobody reports a knockout in someone else's name", own_reports)
  proved require kept_own_reports

  own_answers = all_edits(before, after, reader, (was, now) => {
    night_changes.answers_only_for(tx.user_id, was, now)
      and night_changes.keeps_others_answers(tx.user_id, was, now)
  })

  kept_own_answers =
    tx.keeps_rule("each victor confirms or disputes a report for themselves", own_answers)
  proved require kept_own_answers

  all_agree = all_edits(before, after, reader, (was, now) => {
    night_changes.waits_for_every_victor(tx.user_id, was, now)
  })

  kept_all_agree =
    tx.keeps_rule("a report isn't confirmed until every victor has confirmed it", all_agree)
  proved require kept_all_agree

  none_lost = all_edits(before, after, reader, (was, now) => {
    night_changes.accounts_for_each_report(tx.user_id, was, now)
  })

  kept_none_lost =
    tx.keeps_rule("a report stays until it's taken back, or the story says how it ended", none_lost)
  proved require kept_none_lost
}

// Tests each night that a change has edited, as it was and as it is.
fn all_edits(before: State, after: State, reader: Reader, holds: fn(Night, Night) -> Bool) -> Bool {
  after.nights.all_changes(before.nights, (_, old_row, new_row) => {
    was = old_row?.read(reader) else return true
    now = new_row?.read(reader) else return true
    holds(was, now)
  })
}
