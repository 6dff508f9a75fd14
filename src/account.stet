// Joining, signing in, and a user's own account.
import calls { Edit }
import server/backend { Password, Session, Tx, User }
import ../share/joining { anyone_may_join }
import ./access
import ./account_mail
import ./naming { UserName, name_of }
import ./state { State, database }

export query my_name(user: User, db: State) -> Text { name_of(db, user.id) }

export mutation set_name(edit db: State, edit tx: Tx, name: Edit<UserName>) -> UserName {
  claim naming.is_same_but_for_name(old db, db, tx.user_id)
  claim succeeds == naming.could_rename(old db, tx.user_id, name, tx.now)
  claim if succeeds { naming.is_renamed(old db, db, tx.user_id, name) }

  naming.rename(edit db, tx.user_id, name, tx.now)
}

export query is_guide(user: User) -> Bool { access.is_guide(user.role) }
export query is_admin(user: User) -> Bool { access.is_admin(user.role) }

// The page calls this twice: the first call mails a code, and the second brings it. Without that, a
// stranger could take someone's address, and be given their records by staff who go by it. The
// function that's passed last runs in the transaction that adds the user. It can refuse them or
// save rows.
export mutation join(
  edit session: Session,
  name: UserName,
  email: Text,
  password: Password,
  code: Text?,
) by anyone {
  safe to repeat

  if not anyone_may_join { fail calls.forbidden("You need an invitation to join.") }
  naming.check_is_fit(name)
  account_mail.check_can_send()
  backend.sign_up_with_code(edit session, email, password, code, database, (draft, user) => {
    draft.state.names.insert(user.id, name)
  })
}

export mutation sign_in(edit session: Session, email: Text, password: Password) by anyone {
  safe to repeat

  backend.sign_in(edit session, email, password, database)
}

export mutation change_password(
  edit session: Session,
  user: User,
  old_password: Password,
  new_password: Password,
) {
  backend.change_password(edit session, user, old_password, new_password, database, (_, _) => {})
}
