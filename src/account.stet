// Signing in, and a member's own account.
import calls
import unicode
import server/backend { Password, Session, User }
import server/backend_password_reset
import ./access { Action }
import ./naming
import ./roles { Role }
import ./state { database, State }

pub type UserName = state.UserName

pub data Me { name: UserName, role: Role, may: List<Action> }

pub fn name_of(db: State, user_id: Str) -> Text { db.names.get(user_id) else "" }

export query me(user: User, db: State) -> Me {
  name = db.names.get(user.id) else panic("every account is saved with a name")
  Me {
    name,
    role: roles.with_rank(user.role),
    may: Action.all.filter(it => access.may(user.role, it)),
  }
}

// A server that was started with no settings has no accounts, and the sign-in screen says so.
export query is_set_up(db: State) -> Bool by anyone { db.names.size() > 0 }

export mutation sign_in(edit session: Session, username: Text, password: Password) by anyone {
  safe to repeat

  // A phone's keyboard often adds a space after a word.
  backend.sign_in(edit session, unicode.trim(username), password, database)
}

// The code comes from a coordinator, and works once. This doesn't sign the member in.
export mutation choose_password(edit session: Session, code: Text, password: Password) by anyone {
  backend_password_reset.finish(session, unicode.trim(code), password, database, (_, _) => {})
}

export mutation change_password(
  edit session: Session,
  user: User,
  old_password: Password,
  new_password: Password,
) {
  backend.change_password(edit session, user, old_password, new_password, database, (_, _) => {})
}

export mutation rename(user: User, edit db: State, name: calls.Edit<UserName>) -> UserName {
  saved = db.names.get(user.id) else panic("every account is saved with a name")
  new_name = name.over(saved)
  naming.check_readable(new_name, saved: saved)
  db.names.put(user.id, new_name)
  new_name
}
