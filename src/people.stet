// What hosts and admins do to other people's accounts. Each can change those of a lower rank, and
// admins can also demote or disable each other. Nobody can change their own, so an admin is always
// left.
//
// Nothing here sets a password or an address, since whoever can do that can sign in as anyone, and
// read what's private to them. People choose their own passwords, by a link that's mailed to them.
import calls
import server/backend { After, Staff, Tx, User }
import server/members
import server/password_reset
import ./access { Viewer, viewer_for }
import ./account
import ./account_mail
import ./names { UserName }
import ./roles
import ./roles { Role }
import ./state { database, State }

// If the role went to whoever joined first, a stranger could take over a new server. If no admin
// can sign in, a new ADMIN_EMAIL adds another, who can then disable the old ones.
pub fn add_first_admin() {
  members.add_admin_from_env_with(
    "ADMIN_EMAIL",
    "ADMIN_PASSWORD",
    database,
    Role.admin.rank(),
    (draft, admin) => {
      // allow(slow-guard): a name has 30 characters at most
      names.give_to_new_account(edit draft.state, admin.id, names.for_new_admin(draft.state))
    },
  )
}

fn as_viewer(staff: Staff) -> Viewer { viewer_for(User.of_staff(staff)) }

pub data Person {
  key id: Text,
  name: Text,
  email: Text,
  role: Role,
  is_invited: Bool,
  is_disabled: Bool,
  may_change: Bool,
}

export query list(staff: Staff) -> List<Person> {
  database.members().list().items.map(member => Person {
    id: member.id,
    name: account.name_of(database.state(), member.id),
    email: member.name,
    role: roles.with_rank(member.role),
    is_invited: member.invited,
    is_disabled: member.disabled,
    may_change: member.role < staff.role
      or (member.role == staff.role and staff.role >= Role.admin.rank() and member.id != staff.id),
  })
}

// Adds a member, and mails them a link. Until they've used it, inviting them again sends a new one.
// Checking the mail settings needs a port, which a transaction can't use. So this returns `After`,
// and Invitation's `save` is the transaction.
export mutation invite(_: Staff, name: UserName, email: Text, role: Role) -> After<Invitation, ()> {
  account_mail.check_can_send()
  After(Invitation { name, email, role })
}

data Invitation { name: UserName, email: Text, role: Role }

Invitation is backend.Change {
  fn save(self, staff: Staff, edit db: State, edit tx: Tx) {
    if @role is not :player { roles.check_at_least(staff.role, :admin) }
    member = password_reset.invite(edit tx, @email, members.as_staff(staff), database)

    // Someone who is invited again keeps a higher role.
    if @role.rank() >= member.role { save_role(staff, edit tx, member.id, @role) }
    names.give_to_guest(as_viewer(staff), edit db, tx, member.id, @name)
  }
}

// Removes someone who hasn't accepted, which ends their link and frees their address. Their name
// stays, since a host may have seated them already.
export mutation withdraw(staff: Staff, edit db: State, edit tx: Tx, id: Text) {
  members.withdraw_invitation(edit tx, id, members.as_staff(staff), database)

  // A later invitation would make a new account, with none of their points.
  if not as_viewer(staff).nights_played_by(db, id).is_empty() {
    why = "{account.name_of(db, id)} has already played, and would lose their points."
    fail calls.invalid("{why} Invite them again for a new link, or disable them.")
  }
}

export mutation let_in(staff: Staff, edit db: State, edit tx: Tx, id: Text) {
  // Another host may have got there first.
  if is_newcomer(tx, id) { give_role(staff, db, edit tx, id, :player) }
}

export mutation set_role(staff: Staff, edit db: State, edit tx: Tx, id: Text, role: Role) {
  roles.check_at_least(staff.role, :admin)
  give_role(staff, db, edit tx, id, role)
}

// Only an admin makes anyone a host or an admin. The store would let a host make another.
spec fn may_give(staff: Staff, role: Role) -> Bool {
  role.rank() < Role.host.rank() or staff.role >= Role.admin.rank()
}

fn give_role(staff: Staff, db: State, edit tx: Tx, id: Str, role: Role) {
  proved require may_give(staff, role)

  if is_newcomer(tx, id) {
    names.check_is_free(as_viewer(staff), db, tx, id, account.name_of(db, id))
  }

  save_role(staff, edit tx, id, role)
}

fn save_role(staff: Staff, edit tx: Tx, id: Str, role: Role) {
  proved require may_give(staff, role)

  if role is :newcomer {
    fail calls.invalid("Nobody can be made a newcomer. Disable them instead.")
  }

  members.set_role(edit tx, id, role.rank(), members.as_staff(staff), database)
}

fn is_newcomer(tx: Tx, id: Str) -> Bool {
  member = tx.members.get(id) else fail calls.not_found("That account no longer exists.")
  member.role < Role.player.rank()
}

// For someone who has left. They're signed out and can't sign in, and their rows stay.
export mutation set_disabled(
  staff: Staff,
  edit _db: State,
  edit tx: Tx,
  id: Text,
  is_disabled: Bool,
) {
  if is_disabled {
    members.disable(edit tx, id, members.as_staff(staff), database)
  } else {
    members.enable(edit tx, id, members.as_staff(staff), database)
  }
}
