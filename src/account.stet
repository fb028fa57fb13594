// Joining, signing in, and a user's own account.
import server/backend { Password, Session, User }
import ./account_mail
import ./roles
import ./state { database, State }
import ./texts

pub type UserName = state.UserName

pub fn name_of(db: State, user_id: Str) -> UserName { db.names.get(user_id) else "Someone" }

pub data Me { name: UserName, is_lead: Bool }

export query me(user: User, db: State) -> Me {
  Me { name: name_of(db, user.id), is_lead: roles.is_lead(user.role) }
}

// Anyone may join, and then waits to be let in. The page calls this twice: the first call mails a
// code, and the second brings it. Without that, a stranger could take an engineer's address, and be
// let in by a lead who goes by it.
export mutation join(
  edit session: Session,
  name: UserName,
  email: Text,
  password: Password,
  code: Text?,
) by anyone {
  safe to repeat

  texts.check_name(name)
  account_mail.check_can_send()
  backend.sign_up_with_code(edit session, email, password, code, database, (draft, user) => {
    draft.state.names.insert(user.id, name)
  })
}

export mutation sign_in(edit session: Session, email: Text, password: Password) by anyone {
  safe to repeat

  backend.sign_in(edit session, email, password, database)
}

export mutation change_password(
  edit session: Session,
  user: User,
  old_password: Password,
  new_password: Password,
) {
  backend.change_password(edit session, user, old_password, new_password, database, (_, _) => {})
}
