// Joining, signing in, and a user's own account.
import calls { Edit }
import server/backend { Password, Session, Tx, User }
import ../share/joining { anyone_may_join }
import ./account_mail
import ./naming
import ./roles { Role }
import ./state { database, State }

pub type UserName = state.UserName

pub fn name_of(db: State, user_id: Str) -> Text { db.names.get(user_id) else "" }

export query my_name(user: User, db: State) -> Text { name_of(db, user.id) }

export mutation set_name(edit db: State, edit tx: Tx, name: Edit<UserName>) -> UserName {
  claim is_same_but_for_name(old db, db, tx.user_id)
  claim succeeds == could_rename(old db, tx.user_id, name, tx.now)
  claim if succeeds { is_renamed(old db, db, tx.user_id, name) }

  rename(edit db, tx.user_id, name, tx.now)
}

pub spec fn is_same_but_for_name(before: State, after: State, id: Str) -> Bool {
  identical(after, State { ..before, names: after.names }) and every other: Text {
    other == id or after.names.row(other) == before.names.row(other)
  }
}

// `over` fails if the name has changed since the form showed it.
pub spec fn could_rename(db: State, id: Str, change: Edit<UserName>, now: Moment) -> Bool {
  db.names.row(id) is some(saved)
    and change.over(saved) returns name
    and (name == saved or naming.is_fit(name))
    and (db.is_here(id, db.tonight(now)) or not db.is_drawn(id))
}

pub spec fn is_renamed(before: State, after: State, id: Str, change: Edit<UserName>) -> Bool {
  before.names.row(id) is some(saved)
    and change.over(saved) returns name
    and after.names.row(id) == name
}

// Everything else is saved under a person's id, so this is all that has to change.
pub fn rename(edit db: State, id: Str, change: Edit<UserName>, now: Moment) -> UserName {
  saved = db.names.get(id) else fail calls.not_found("There's no such account.")
  if db.is_drawn(id) and not db.is_here(id, db.tonight(now)) {
    fail calls.invalid("This name is in a drawing from a stay that's over, so it can't be changed.")
  }

  name = change.over(saved)
  if name != saved { naming.check_is_fit(name) }
  db.names.put(id, name)
  name
}

export query is_guide(user: User) -> Bool { user.role >= Role.guide.rank() }
export query is_admin(user: User) -> Bool { user.role >= Role.admin.rank() }

// The page calls this twice: the first call mails a code, and the second brings it. Without that, a
// stranger could take someone's address, and be given their records by staff who go by it. The
// function that's passed last runs in the transaction that adds the user. It can refuse them or
// save rows.
export mutation join(
  edit session: Session,
  name: UserName,
  email: Text,
  password: Password,
  code: Text?,
) by anyone {
  safe to repeat

  if not anyone_may_join { fail calls.forbidden("You need an invitation to join.") }
  naming.check_is_fit(name)
  account_mail.check_can_send()
  backend.sign_up_with_code(edit session, email, password, code, database, (draft, user) => {
    draft.state.names.insert(user.id, name)
  })
}

export mutation sign_in(edit session: Session, email: Text, password: Password) by anyone {
  safe to repeat

  backend.sign_in(edit session, email, password, database)
}

export mutation change_password(
  edit session: Session,
  user: User,
  old_password: Password,
  new_password: Password,
) {
  backend.change_password(edit session, user, old_password, new_password, database, (_, _) => {})
}
