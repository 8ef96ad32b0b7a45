// The rules about names, and every function that saves one. `guard_names` in state.stet backs them
// up at each save.
//
// Every new name has to be seen. Players pick their victor by name, so a player's also has to be
// free. A newcomer's only has to be once they're let in, since a refusal would tell them who plays.
import calls
import unicode
import server/backend { Tx, User }
import ./access { Viewer, viewer_for }
import ./roles { Role }
import ./state { State }

// A form shows the message that follows each `where`.
pub type UserName = Text
  where not it.is_blank() and it.char_count() <= 30, "Enter a name of up to 30 characters."

// ## The checks

const blank_braille_cell = "\u{2800}"

// A browser draws a run of spaces as one, and some characters not at all.
fn as_read(name: Str) -> Text {
  var drawn: Text = ""
  for char in name.replace(blank_braille_cell, " ").chars {
    is_hidden = unicode.is_default_ignorable(char) or unicode.category(char) is :control
    if char.is_space() or not is_hidden { drawn.push_char(char) }
  }

  unicode.name_key(unicode.words(drawn).join(" "))
}

pub fn can_be_seen(name: Str) -> Bool { not as_read(name).is_empty() }

pub fn check_can_be_seen(name: Str) {
  if not can_be_seen(name) { fail calls.invalid("Enter a name that can be seen.") }
}

// Returns the ids of all who have this name, whether or not they're in the league.
fn people_called(db: State, name: Str) -> List<Text> {
  wanted = as_read(name)
  var ids = List<Text>()
  for row in db.names.all() {
    if as_read(row.value()) == wanted { ids.push(row.key()) }
  }

  ids
}

pub fn check_is_free(viewer: Viewer, db: State, tx: Tx, user_id: Str, name: Str) {
  for id in people_called(db, name).filter(other => other != user_id) {
    if tx.members.get(id) is some(member) and member.role >= Role.player.rank() {
      fail calls.invalid("The league already has a player called {name}. Two can't share a name.")
    }

    // A seat can outlast its account, if the invitation was withdrawn.
    if viewer.finds_a_seat_of(db, id) {
      fail calls.invalid(
        "A guest called {name} still has a seat on a night. Two can't share a name."
      )
    }
  }
}

// ## Saving a name

// For a newcomer, or an admin whom the settings add. The caller has checked or chosen the name, but
// a proof can't carry that into the transaction that adds the account. So this tests it again,
// which is how `State.rules` is proved there.
pub fn give_to_new_account(edit db: State, user_id: Str, name: UserName) {
  require can_be_seen(name)

  db.names.insert(user_id, name)
}

pub fn give_to_self(user: User, edit db: State, tx: Tx, name: UserName) {
  if user.role >= Role.player.rank() {
    give_to_player(viewer_for(user), edit db, tx, user.id, name)
  } else {
    check_can_be_seen(name)
    db.names.put(user.id, name)
  }
}

// A second invitation mends a guest's name until they have a seat. After that it would give their
// seat and their points to someone else.
pub fn give_to_guest(viewer: Viewer, edit db: State, tx: Tx, guest_id: Str, name: UserName) {
  if db.names.get(guest_id) is some(theirs) and viewer.finds_a_seat_of(db, guest_id) {
    if as_read(name) == as_read(theirs) { return }
    fail calls.invalid(
      "That address is {theirs}'s, who has a seat on a night. Use that name to send a new link."
    )
  }

  give_to_player(viewer, edit db, tx, guest_id, name)
}

fn give_to_player(viewer: Viewer, edit db: State, tx: Tx, player_id: Str, name: UserName) {
  check_can_be_seen(name)
  check_is_free(viewer, db, tx, player_id, name)
  db.names.put(player_id, name)
}

// A start can't ask for another name, so this finds one that nobody has.
pub fn for_new_admin(db: State) -> UserName {
  var name: UserName = "Admin", number = 1
  while not people_called(db, name).is_empty() {
    number += 1
    name = "Admin {number}"
  }

  name
}
