// Signing in, and a user's own account.
import calls
import server/backend { Password, Session, User }
import ./access
import ./roles { Role }
import ./state { database, State }

pub type UserName = state.UserName

pub fn name_of(db: State, user_id: Str) -> Text { db.names.get(user_id) else "" }

pub data Me { name: Text, is_clerk: Bool }

// Gives none to a visitor.
export query me(user: User?, db: State) -> Me? by anyone {
  member = try user
  Me { name: name_of(db, member.id), is_clerk: access.is_clerk(member.role) }
}

export query my_role(user: User) -> Role { roles.with_rank(user.role) }

// All of the staff are invited, so this only tells a direct caller that. The page never calls it.
export mutation join(
  edit session: Session,
  name: UserName,
  email: Text,
  password: Password,
  code: Text?,
) by anyone {
  safe to repeat

  _ = (session, name, email, password, code)  // They're declared so that a call gets this far.
  fail calls.forbidden("You need an invitation to join.")
}

export mutation sign_in(edit session: Session, email: Text, password: Password) by anyone {
  safe to repeat

  backend.sign_in(edit session, email, password, database)
}

export mutation change_password(
  edit session: Session,
  user: User,
  old_password: Password,
  new_password: Password,
) {
  backend.change_password(edit session, user, old_password, new_password, database, (_, _) => {})
}
