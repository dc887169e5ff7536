// Signing in, and a user's own account. Nobody joins by themselves: people.stet invites them.
import calls
import calls { Edit }
import server/backend { Password, Session, User }
import ./access
import ./rules
import ./state { database, State }

pub type UserName = state.UserName

pub fn name_of(db: State, user_id: Str) -> UserName { db.names.get(user_id) else "Someone" }

pub fn save_name(edit db: State, user_id: Str, name: UserName) {
  if db.names.get(user_id) != name and rules.is_name_taken(db, user_id, name) {
    fail calls.invalid("Someone else has that name. Add an initial, to tell the two apart.")
  }

  db.names.put(user_id, name)
}

pub data Profile { name: UserName, is_engineer: Bool }

export query me(user: User, db: State) -> Profile {
  Profile { name: name_of(db, user.id), is_engineer: access.is_engineer(user) }
}

// The first engineer's account comes from the server's settings, with no name of its own.
export mutation rename(user: User, edit db: State, change: Edit<UserName>) -> UserName {
  name = change.over(name_of(db, user.id))
  save_name(edit db, user.id, name)
  name
}

export mutation sign_in(edit session: Session, email: Text, password: Password) by anyone {
  safe to repeat

  backend.sign_in(edit session, email, password, database)
}

export mutation change_password(
  edit session: Session,
  user: User,
  old_password: Password,
  new_password: Password,
) {
  backend.change_password(edit session, user, old_password, new_password, database, (_, _) => {})
}
