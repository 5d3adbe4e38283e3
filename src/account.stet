// Signing in, and a user's own account.
import calls
import server/backend { Password, Session, User }
import ./roles
import ./rows { UserName }
import ./state { database, State }

pub fn name_of(db: State, user_id: Str) -> Text { db.names.get(user_id) else "" }

export query my_name(user: User, db: State) -> Text { name_of(db, user.id) }

export query is_hydrologist(user: User) -> Bool { roles.is_hydrologist(user.role) }

// The only way in is `people.invite`. This just says so to anyone who asks for another.
export mutation join(name: UserName, email: Text, password: Password, code: Text?) by anyone {
  // A request has these names, so it would get another answer if they were dropped or renamed.
  _ = (name, email, password, code)
  fail calls.forbidden("You need an invitation to join.")
}

export mutation sign_in(edit session: Session, email: Text, password: Password) by anyone {
  safe to repeat

  backend.sign_in(edit session, email, password, database)
}

export mutation change_password(
  edit session: Session,
  user: User,
  old_password: Password,
  new_password: Password,
) {
  backend.change_password(edit session, user, old_password, new_password, database, (_, _) => {})
}
