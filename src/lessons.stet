// Recording who taught whom, and undoing a mistake.
import calls
import server/backend { Staff, Tx }
import ../share/isolation { isolated }
import ./access
import ./naming { name_of }
import ./rows { Lesson, SightAndGuest }
import ./sights
import ./state { State }

spec fn could_learn(db: State, sight_id: Str, guest_id: Str) -> Bool {
  db.sights.row(sight_id) is not none
    and db.has_been_checked_in(guest_id)
    and db.lessons.row((sight_id, guest_id)) is none
}

// A guide says that she has shown this guest herself.
export mutation mark_taught(_: Staff, edit db: State, edit tx: Tx, sight_id: Text, guest_id: Text) {
  // The rules would all hold if this refused everyone, so these mutations say when they succeed.
  claim succeeds == (could_learn(old db, sight_id, guest_id) and guest_id != tx.user_id)
  claim if succeeds { db.lessons.row((sight_id, guest_id))?.steps == 1 }

  _ = sights.find(db, sight_id)
  if guest_id == tx.user_id or not db.has_been_checked_in(guest_id) {
    fail calls.invalid("Only a guest who has been checked in can be marked.")
  }

  key = (sight_id, guest_id)
  if db.lessons.has(key) {
    fail calls.invalid("{isolated(name_of(db, guest_id))} has already learned this.")
  }

  record(edit db, key, tx.user_id, 1, tx.now)
}

// The learner is always the caller, so there's no way to confirm for someone else.
export mutation confirm(edit db: State, edit tx: Tx, sight_id: Text, teacher_id: Text) {
  claim succeeds
    == (could_learn(old db, sight_id, tx.user_id)
      and not access.is_guide(tx.role)
      and (old db).lessons.row((sight_id, teacher_id)) is not none)
  claim if succeeds {
    db.lessons.row((sight_id, tx.user_id))?.teacher_id == teacher_id
  }

  access.check_is_guest(tx.role)
  _ = sights.find(db, sight_id)
  if not db.stays.has(tx.user_id) { fail access.needs_stay() }
  if not db.has_been_checked_in(tx.user_id) {
    fail calls.invalid("Ask the guide to check you in first.")
  }

  if db.lessons.has((sight_id, tx.user_id)) { fail calls.invalid("You've already learned this.") }

  theirs = db.lessons.get((sight_id, teacher_id))
    else fail calls.invalid("That guest's own lesson has to be recorded before yours can be.")
  record(edit db, (sight_id, tx.user_id), teacher_id, theirs.steps + 1, tx.now)
}

fn record(edit db: State, key: SightAndGuest, teacher_id: Str, steps: Size, now: Moment) {
  lesson = Lesson { teacher_id, steps, night: db.tonight(now), ended_wish: db.wishes.get(key) }
  db.lessons.insert(key, lesson)
  db.wishes.remove(key)
}

// `teacher_id` is the one that the screen showed, so that a lesson recorded since isn't undone.
export mutation undo(
  edit db: State,
  edit tx: Tx,
  sight_id: Text,
  learner_id: Text,
  teacher_id: Text,
) {
  claim succeeds
    == ((old db).lessons.row((sight_id, learner_id)) is some(saved)
      and saved.teacher_id == teacher_id
      and (if saved.steps == 1 { access.is_guide(tx.role) } else { learner_id == tx.user_id })
      and db.is_here(learner_id, db.tonight(tx.now))
      and not db.has_returned_since(learner_id, saved.night)
      and (old db).lessons.count_by(it => it.guest_teacher, (sight_id, learner_id)) == 0)
  claim if succeeds { db.lessons.row((sight_id, learner_id)) is none }

  key = (sight_id, learner_id)
  lesson = db.lessons.get(key) else fail calls.not_found("That lesson has already been undone.")
  if lesson.teacher_id != teacher_id {
    fail calls.invalid("That lesson has changed since you saw it.")
  }

  if access.undo_refusal(db, tx.user_id, tx.role, key, lesson, db.tonight(tx.now)) is some(reason) {
    fail calls.forbidden(reason)
  }

  // Nobody learned this from them, so no line is left with a gap.
  prove every other_id: Text {
    if db.lessons.row((sight_id, other_id)) is some(other) {
      other.steps == 1 or other.teacher_id != learner_id
    }
  }

  db.lessons.remove(key)
  if lesson.ended_wish is some(wish) { db.wishes.insert(key, wish) }
}
