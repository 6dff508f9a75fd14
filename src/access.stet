// Who may see and do what. An export that takes `Staff` is only for guides and admins, and every
// other test of a role is here. The store also checks each change against rules.stet.
import calls { CallError }
import time { Date }
import server/backend { Staff, Tx }
import server/members { Member }
import server/private_rows
import ./matching { Pair }
import ./roles { Role }
import ./rows { Lesson, SightAndGuest, Spot }
import ./state { State }

// ## Roles

// An admin can do all that a guide can.
pub fn is_guide(rank: Int) -> Bool {
  // The rules and the claims call this too, so only this claim would notice a mistake in it.
  claim result == (roles.with_rank(rank) is :guide | :admin)

  rank >= Role.guide.rank()
}

pub fn is_admin(rank: Int) -> Bool { rank >= Role.admin.rank() }

pub fn check_is_admin(rank: Int) {
  if not is_admin(rank) { fail calls.forbidden("You aren't allowed to do that.") }
}

pub fn check_is_guest(rank: Int) {
  if is_guide(rank) { fail only_for_guests() }
}

pub fn is_guest_account(member: Member) -> Bool {
  not member.disabled and not is_guide(member.role)
}

// This reads the account as it is now. A caller's role is as it was when their request arrived.
pub fn has_guest_account(tx: Tx, id: Str) -> Bool {
  tx.members.get(id) is some(member) and is_guest_account(member)
}

pub fn check_may_stay(tx: Tx) {
  if not has_guest_account(tx, tx.user_id) { fail only_for_guests() }
}

fn only_for_guests() -> CallError { calls.forbidden("That's only for guests.") }

pub fn needs_stay() -> CallError {
  calls.invalid("Enter your departure date first, under Tonight.")
}

// ## Other people's accounts

// A guide may invite guests, but only an admin gives any other role.
pub fn check_may_invite(rank: Int, role: Role) {
  if role is not :guest { check_is_admin(rank) }
}

// Staff can change those of a lower rank, and admins each other too. Nobody can change their own
// account, so an admin is always left. The page asks this, and server/members enforces it.
pub fn may_change_account(staff: Staff, member: Member) -> Bool {
  member.role < staff.role
    or (member.role == staff.role and is_admin(staff.role) and member.id != staff.id)
}

// For a guide who would change a guest's name. A guest who once taught as a guide is still drawn as
// one, so that name is hers to change too.
pub fn check_may_rename(db: State, tx: Tx, id: Str) {
  member = tx.members.get(id) else fail calls.not_found("There's no such account.")
  if is_guide(member.role) {
    fail calls.forbidden("Guides and admins change their own names, under Your account.")
  }

  if db.is_drawn_as_guide(id) {
    fail calls.forbidden("They're in a drawing as a guide, so only they can change their name.")
  }
}

// ## Drawings, pairs and lessons

// A drawing names guests and says who is here, so it isn't for someone who has only joined.
pub fn may_see_drawings(db: State, user_id: Str, rank: Int) -> Bool {
  is_guide(rank) or db.has_been_checked_in(user_id)
}

// A guide sees all of tonight's pairs, and a guest only those that they're in.
pub fn pairs(db: State, user_id: Str, rank: Int, tonight: Date) -> List<Pair> {
  claim every pair in result {
    matching.is_suggestion(db, tonight, matching.pairs(db, tonight), pair)
      and (is_guide(rank) or pair.learner_id == user_id or pair.teacher_id == user_id)
  }

  claim every sight_id: Text, learner_id: Text {
    if matching.is_waiting(db, tonight, sight_id, learner_id)
        and (is_guide(rank) or learner_id == user_id) {
      matching.has_pair(result, sight_id, learner_id)
    }
  }

  claim every pair in matching.pairs(db, tonight) {
    if pair.teacher_id == user_id { result.has(pair) }
  }

  claim every id: Text {
    matching.is_within_limit(db, tonight, id, result.count(it => it.teacher_id == id))
  }

  matching.pairs(db, tonight).filter(pair => is_guide(rank) or pair.includes(user_id))
}

// Returns where to find a guest, or "" if the user may not know. `pair` is one of tonight's.
pub fn spot(db: State, user_id: Str, rank: Int, guest_id: Str, pair: Pair? = none) -> Spot {
  claim result == ""
    or guest_id == user_id
    or is_guide(rank)
    or (pair is some(both)
      and ((both.learner_id == user_id and both.teacher_id == guest_id)
        or (both.learner_id == guest_id and both.teacher_id == user_id)))

  are_paired = pair is some(both) and both.includes(user_id) and both.includes(guest_id)
  if not (guest_id == user_id or is_guide(rank) or are_paired) { return "" }
  stored = db.spots.get(guest_id) else return ""
  stored.read(private_rows.read_as(guest_id)) else ""
}

// Returns why the user may not undo this lesson, or none if they may. The list of lessons asks this
// too, so the page offers only what the server would allow.
pub fn undo_refusal(
  db: State,
  user_id: Str,
  rank: Int,
  key: SightAndGuest,
  lesson: Lesson,
  tonight: Date,
) -> Text? {
  if lesson.is_from_guide() {
    if not is_guide(rank) { return "Only a guide can undo a guide's lesson." }
  } else if key.1 != user_id {
    return "Only the learner can undo a lesson from another guest."
  }

  if not db.is_here(key.1, tonight) { return "A guest who has left stays in the drawing." }
  if db.has_returned_since(key.1, lesson.night) {
    return "A lesson from an earlier stay can't be undone."
  }

  if db.lessons.count_by(it => it.guest_teacher, key) > 0 {
    return "That lesson has been passed on, so it can't be undone."
  }

  none
}
