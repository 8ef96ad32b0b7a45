// Players pick their victor by name, so no two people whom the league sees may share one.
import calls
import unicode
import server/backend { Tx }
import ./access { Viewer }
import ./roles { Role }
import ./state { State, UserName }

const blank_braille_cell = "\u{2800}"

// A browser draws a run of spaces as one, and some characters not at all.
fn as_read(name: Str) -> Text {
  var drawn: Text = ""
  for char in name.replace(blank_braille_cell, " ").chars {
    is_hidden = unicode.is_default_ignorable(char) or unicode.category(char) is :control
    if char.is_space() or not is_hidden { drawn.push_char(char) }
  }

  unicode.name_key(unicode.words(drawn).join(" "))
}

pub fn can_be_seen(name: Str) -> Bool { not as_read(name).is_empty() }

pub fn check_can_be_seen(name: Str) {
  if not can_be_seen(name) { fail calls.invalid("Enter a name that can be seen.") }
}

// Returns the ids of all who have this name, whether or not they're in the league.
fn people_called(db: State, name: Str) -> List<Text> {
  wanted = as_read(name)
  var ids = List<Text>()
  for row in db.names.all() {
    if as_read(row.value()) == wanted { ids.push(row.key()) }
  }

  ids
}

pub fn check_is_free(viewer: Viewer, db: State, tx: Tx, user_id: Str, name: Str) {
  for id in people_called(db, name).filter(other => other != user_id) {
    if tx.members.get(id) is some(member) and member.role >= Role.player.rank() {
      fail calls.invalid("The league already has a player called {name}. Two can't share a name.")
    }

    // A seat can outlast its account, if the invitation was withdrawn.
    if viewer.finds_a_seat_of(db, id) {
      fail calls.invalid(
        "A guest called {name} still has a seat on a night. Two can't share a name."
      )
    }
  }
}

// For an account that has just been made.
pub fn add(edit db: State, user_id: Str, name: UserName) {
  require can_be_seen(name)

  db.names.insert(user_id, name)
}

// A second invitation mends a guest's name until they have a seat. After that it would give their
// seat and their points to someone else.
pub fn give_to_guest(viewer: Viewer, edit db: State, tx: Tx, guest_id: Str, name: UserName) {
  if db.names.get(guest_id) is some(theirs) and viewer.finds_a_seat_of(db, guest_id) {
    if as_read(name) == as_read(theirs) { return }
    fail calls.invalid(
      "That address is {theirs}'s, who has a seat on a night. Use that name to send a new link."
    )
  }

  check_can_be_seen(name)
  check_is_free(viewer, db, tx, guest_id, name)
  db.names.put(guest_id, name)
}

// A start can't ask for another name, so this finds one that nobody has.
pub fn for_new_admin(db: State) -> UserName {
  var name: UserName = "Admin", number = 1
  while not people_called(db, name).is_empty() {
    number += 1
    name = "Admin {number}"
  }

  name
}
