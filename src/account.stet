// Joining, signing in, and a user's own account.
import server/backend { Password, Session, Tx, User }
import ./access
import ./account_mail
import ./roles { Role }
import ./state { database, State }
import ./tender { Signature }
import ./visible_name

pub type UserName = state.UserName

pub fn name_of(db: State, user_id: Str) -> Text { db.names.get(user_id) else "" }

pub fn signature(db: State, tx: Tx) -> Signature {
  Signature { id: tx.user_id, name: name_of(db, tx.user_id), at: tx.now }
}

export query my_name(user: User, db: State) -> Text { name_of(db, user.id) }

export query is_officer(user: User) -> Bool { access.is_officer(user) }
export query is_admin(user: User) -> Bool { user.role >= Role.admin.rank() }

// The page calls this twice: the first call mails a code, and the second brings it. Without that, a
// stranger could take someone's address, and be given their records by staff who go by it. The name
// is saved in the transaction that adds the user.
export mutation join(
  edit session: Session,
  name: UserName,
  email: Text,
  password: Password,
  code: Text?,
) by anyone {
  safe to repeat

  visible_name.check(name)
  account_mail.check_can_send()
  backend.sign_up_with_code(edit session, email, password, code, database, (draft, user) => {
    draft.state.names.insert(user.id, name)
  })
}

export mutation sign_in(edit session: Session, email: Text, password: Password) by anyone {
  safe to repeat

  backend.sign_in(edit session, email, password, database)
}

export mutation change_password(
  edit session: Session,
  user: User,
  old_password: Password,
  new_password: Password,
) {
  backend.change_password(edit session, user, old_password, new_password, database, (_, _) => {})
}
