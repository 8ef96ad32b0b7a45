// Joining, signing in, and a user's own account.
import calls { Edit }
import server/backend { Password, Session, Tx, User }
import ../share/joining { anyone_may_join }
import ../share/wording { listed }
import ./account_mail
import ./names { UserName }
import ./roles { Role }
import ./state { database, State }

pub fn name_of(db: State, user_id: Str) -> UserName { db.names.get(user_id) else "Someone" }

pub fn names_of(db: State, user_ids: [Text]) -> Text {
  listed(user_ids.map(id => Text(name_of(db, id))))
}

pub data Me { id: Text, name: UserName, is_host: Bool, is_admin: Bool }

// This is all that a newcomer may see.
export query me(user: User, db: State) -> Me {
  Me {
    id: user.id,
    name: name_of(db, user.id),
    is_host: user.role >= Role.host.rank(),
    is_admin: user.role >= Role.admin.rank(),
  }
}

export mutation rename(
  user: User,
  edit db: State,
  edit tx: Tx,
  change: Edit<UserName>,
) -> UserName {
  name = change.over(name_of(db, user.id))
  names.give_to_self(user, edit db, tx, name)
  name
}

// The page calls this twice: the first call mails a code, and the second brings it. Without that, a
// stranger could take someone's address, and be given a seat by a host who goes by it. The
// function that's passed last runs in the transaction that adds the user. It can refuse them or
// save rows.
export mutation join(
  edit session: Session,
  name: UserName,
  email: Text,
  password: Password,
  code: Text?,
) by anyone {
  safe to repeat

  if not anyone_may_join { fail calls.forbidden("You need an invitation to join.") }
  names.check_can_be_seen(name)  // before the code is mailed
  account_mail.check_can_send()
  backend.sign_up_with_code(edit session, email, password, code, database, (draft, user) => {
    // allow(slow-guard): a name has 30 characters at most
    names.give_to_new_account(edit draft.state, user.id, name)
  })
}

export mutation sign_in(edit session: Session, email: Text, password: Password) by anyone {
  safe to repeat

  backend.sign_in(edit session, email, password, database)
}

export mutation change_password(
  edit session: Session,
  user: User,
  old_password: Password,
  new_password: Password,
) {
  backend.change_password(edit session, user, old_password, new_password, database, (_, _) => {})
}
