// Signing in, and a user's own account.
import calls { Edit }
import server/backend { Password, Session, Tx, User }
import server/backend_password_reset
import ./access { Rights }
import ./roles { Role }
import ./state { database, State }

pub type UserName = state.UserName

pub fn name_of(db: State, user_id: Str) -> Text { db.names.get(user_id) else "Someone" }

pub data Me { id: Text, name: UserName, role: Role, rights: Rights }

export query me(user: User, db: State) -> Me {
  name = db.names.get(user.id) else panic("every account is given a name")
  Me { id: user.id, name, role: roles.with_rank(user.role), rights: access.rights(user) }
}

// This lets the sign-in form say why nobody can sign in to a new server.
export query has_accounts(db: State) -> Bool by anyone { db.names.size() > 0 }

export mutation sign_in(edit session: Session, email: Text, password: Password) by anyone {
  safe to repeat

  backend.sign_in(edit session, email, password, database)
}

// `code` is from a link that an engineer handed over. It works once, and doesn't sign them in.
export mutation choose_password(edit session: Session, code: Text, password: Password) by anyone {
  backend_password_reset.finish(session, code, password, database, (_, _) => {})
}

export mutation change_password(
  edit session: Session,
  user: User,
  old_password: Password,
  new_password: Password,
) {
  backend.change_password(edit session, user, old_password, new_password, database, (_, _) => {})
}

export mutation rename(
  _user: User,
  edit db: State,
  edit tx: Tx,
  change: Edit<UserName>,
) -> UserName {
  name = change.over(db.names.get(tx.user_id) else panic("every account is given a name"))
  db.names.put(tx.user_id, name)
  name
}
