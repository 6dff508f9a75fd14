// What staff and admins do to other people's accounts. access.stet says who may change whose.
//
// Nothing here sets a password or an address, since whoever can do that can sign in as anyone, and
// read what's private to them. People choose their own passwords, by a link that's mailed to them.
import calls
import server/backend { After, Staff, Tx }
import server/members
import server/password_reset
import ./access
import ./account_mail
import ./naming { UserName, name_of }
import ./roles { Role }
import ./state { State, database }
import ./stay_life

// If the role went to whoever joined first, a stranger could take over a new server. If no admin
// can sign in, a new ADMIN_EMAIL adds another, who can then disable the old ones.
pub fn add_first_admin() {
  members.add_admin_from_env_with(
    "ADMIN_EMAIL",
    "ADMIN_PASSWORD",
    database,
    Role.admin.rank(),
    (draft, admin) => {
      // The proof that new names are fit can't read Unicode's tables, so it needs this test.
      if not naming.is_fit("Admin") { panic("Admin is a fit name") }
      draft.state.names.insert(admin.id, "Admin")
    },
  )
}

pub data Person {
  key id: Text,
  name: Text,
  email: Text,
  role: Role,
  is_invited: Bool,
  is_disabled: Bool,
  may_change: Bool,
}

export query list(staff: Staff) -> List<Person> {
  database.members().list().items.map(member => Person {
    id: member.id,
    name: name_of(database.state(), member.id),
    email: member.name,
    role: roles.with_rank(member.role),
    is_invited: member.invited,
    is_disabled: member.disabled,
    may_change: access.may_change_account(staff, member),
  })
}

// Adds a member, and mails them a link. Until they've used it, inviting them again sends a new one.
// Checking the mail settings needs a port, which a transaction can't use. So this returns `After`,
// and Invitation's `save` is the transaction.
export mutation invite(_: Staff, name: UserName, email: Text, role: Role) -> After<Invitation, ()> {
  account_mail.check_can_send()
  After(Invitation { name, email, role })
}

data Invitation { name: UserName, email: Text, role: Role }

Invitation is backend.Change {
  fn save(self, staff: Staff, edit db: State, edit tx: Tx) {
    access.check_may_invite(staff.role, @role)
    naming.check_is_fit(@name)
    member = password_reset.invite(edit tx, @email, members.as_staff(staff), database)
    members.set_role(edit tx, member.id, @role.rank(), members.as_staff(staff), database)
    check_is_not_drawn(db, member.id)
    db.names.put(member.id, @name)
  }
}

// Removes someone who hasn't accepted, which ends their link and frees their address.
export mutation withdraw(staff: Staff, edit db: State, edit tx: Tx, id: Text) {
  members.withdraw_invitation(edit tx, id, members.as_staff(staff), database)
  check_is_not_drawn(db, id)
  db.names.remove(id)
}

// Someone who hasn't accepted their invitation can't have had or given a lesson. But only the
// library knows who has accepted, so the proof that a drawing keeps its names rests on this test.
fn check_is_not_drawn(db: State, id: Str) {
  if db.is_drawn(id) or db.is_drawn_as_guide(id) {
    fail calls.invalid("They're in a drawing, so their name stay_life.")
  }
}

// A guide has no stay, so a guest who becomes one is checked out.
export mutation set_role(staff: Staff, edit db: State, edit tx: Tx, id: Text, role: Role) {
  claim if succeeds and role is not :guest { stay_life.is_over(db, id, tx.now) }

  access.check_is_admin(staff.role)
  stay_life.mend_missed_check_out(edit db, tx, id)
  members.set_role(edit tx, id, role.rank(), members.as_staff(staff), database)
  if role is not :guest { stay_life.end(edit db, id, tx.now) }
}

// Someone who is disabled is checked out and signed out, and can't sign in. They stay in the
// drawings.
export mutation set_disabled(
  staff: Staff,
  edit db: State,
  edit tx: Tx,
  id: Text,
  is_disabled: Bool,
) {
  claim if succeeds and is_disabled { stay_life.is_over(db, id, tx.now) }

  stay_life.mend_missed_check_out(edit db, tx, id)
  if is_disabled {
    members.disable(edit tx, id, members.as_staff(staff), database)
    stay_life.end(edit db, id, tx.now)
  } else {
    members.enable(edit tx, id, members.as_staff(staff), database)
  }
}
