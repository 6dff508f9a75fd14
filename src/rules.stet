// The rules about saved data. Each compares the State before a change with the State after it, and
// state.stet applies them to every change.
import server/saved_state { Tx }
import ../share/sky { first_lesson_limit }
import ./access { is_guide }
import ./naming
import ./state { State }

// ## Who may change what

pub fn guides_run_the_lodge(before: State, after: State, tx: Tx) -> Bool {
  same_sights = after.sights.all_changes(before.sights, (_, _, _) => false)
  is_guide(tx.role) or (same_sights and after.time_zone == before.time_zone)
}

pub fn details_are_ones_own(before: State, after: State, tx: Tx) -> Bool {
  own_name = after.names.all_changes(before.names, (id, _, _) => id == tx.user_id)
  own_stay = after.stays.all_changes(before.stays, (id, _, _) => id == tx.user_id)
  own_spot = after.spots.all_changes(before.spots, (id, _, spot) => {
    id == tx.user_id and (spot is none or spot?.owner == id)
  })

  own_spot and (is_guide(tx.role) or (own_name and own_stay))
}

// A guide may correct a stay, but not this part of it.
pub fn limits_are_ones_own(before: State, after: State, tx: Tx) -> Bool {
  after.stays.all_changes(before.stays, (id, old_stay, new_stay) => {
    stay = new_stay else return true
    id == tx.user_id or stay.lesson_limit == (old_stay?.lesson_limit else first_lesson_limit)
  })
}

pub fn learners_confirm(before: State, after: State, tx: Tx) -> Bool {
  after.lessons.all_changes(before.lessons, (key, old_lesson, new_lesson) => {
    is_from_guest = (old_lesson?.steps else 0) > 1 or (new_lesson?.steps else 0) > 1
    not is_from_guest or key.1 == tx.user_id
  })
}

pub fn guides_mark_their_own(before: State, after: State, tx: Tx) -> Bool {
  after.lessons.all_changes(before.lessons, (_, old_lesson, new_lesson) => {
    if new_lesson is some(lesson) and lesson.steps == 1 {
      is_guide(tx.role) and lesson.teacher_id == tx.user_id
    } else {
      is_guide(tx.role) or old_lesson?.steps != 1
    }
  })
}

// ## Names

// This and the next leave alone a name that's already saved.
pub fn new_names_are_fit(before: State, after: State) -> Bool {
  after.names.all_changes(before.names, (_, old_name, new_name) => {
    name = new_name else return true
    old_name == name or naming.is_fit(name)
  })
}

pub fn new_sight_names_are_fit_and_free(before: State, after: State) -> Bool {
  after.sights.all_changes(before.sights, (_, old_sight, new_sight) => {
    name = new_sight?.details.name else return true
    old_sight?.details.name == name
      or (naming.is_fit(name) and after.sights.count_by(it => it.name_key, naming.key(name)) == 1)
  })
}

// ## Arriving

// Only a guide's check-in moves a guest forward. All that moves one back is a new date once they've
// left, and that always does.
pub fn guides_check_guests_in(before: State, after: State, tx: Tx) -> Bool {
  tonight = after.tonight(tx.now)
  after.stays.all_changes(before.stays, (_, old_stay, new_stay) => {
    stay = new_stay else return true
    earlier = old_stay else return stay.arrival is :first_expected
    if earlier.arrival is :checked_in {
      is_new_stay = earlier.leaves_on <= tonight and stay.leaves_on != earlier.leaves_on
      stay.arrival == if is_new_stay { :expected_again } else { :checked_in }
    } else if stay.arrival is :checked_in {
      is_guide(tx.role) and stay.leaves_on == earlier.leaves_on and tonight < stay.leaves_on
    } else {
      stay.arrival == earlier.arrival
    }
  })
}

pub fn learners_were_checked_in(before: State, after: State) -> Bool {
  after.lessons.all_changes(before.lessons, (key, _, lesson) => {
    lesson is none or after.has_been_checked_in(key.1)
  })
}

// ## Leaving

// This and the next rule keep a guest who has checked out away, until they're given a later date.
pub fn check_outs_are_recorded(before: State, after: State, tx: Tx) -> Bool {
  tonight = after.tonight(tx.now)
  after.stays.all_changes(before.stays, (_, old_stay, new_stay) => {
    stay = new_stay else return true
    if old_stay is some(earlier) and earlier.leaves_on == stay.leaves_on {
      // Once their date has come, it needn't move for a guide to check them out.
      stay.is_checked_out == earlier.is_checked_out
        or (stay.is_checked_out and stay.leaves_on <= tonight and is_guide(tx.role))
    } else {
      stay.is_checked_out == (stay.leaves_on <= tonight)
    }
  })
}

pub fn check_outs_outlast_the_clock(before: State, after: State, tx: Tx) -> Bool {
  if after.time_zone == before.time_zone { return true }
  after.guests_booked(after.tonight(tx.now)).all(id => not after.is_checked_out(id))
}

// Without this, the drawing's rule below could forget that a guest had once left.
pub fn returns_are_recorded(before: State, after: State, tx: Tx) -> Bool {
  tonight = after.tonight(tx.now)
  after.stays.all_changes(before.stays, (_, old_stay, new_stay) => {
    earlier = old_stay else return true
    stay = new_stay else return false
    has_returned = earlier.arrival is :expected_again and stay.arrival is :checked_in
    is_latest = not (earlier.returned_on is some(night) and night > tonight)
    stay.returned_on == if has_returned and is_latest { some(tonight) } else { earlier.returned_on }
  })
}

// ## Wishes

pub fn wishes_are_ones_own(before: State, after: State, tx: Tx) -> Bool {
  after.wishes.all_changes(before.wishes, (key, old_wish, new_wish) => {
    if key.1 == tx.user_id { return true }

    // A wish goes when a guide teaches it or removes its sight, and comes back if she undoes that
    // lesson.
    is_given_back = old_wish is none and before.lessons.get(key)?.ended_wish == new_wish
    is_guide(tx.role) and (new_wish is none or is_given_back)
  })
}

// A wish's age is its place in the queue.
pub fn wishes_keep_their_ages(before: State, after: State) -> Bool {
  before.last_wish_number <= after.last_wish_number
    and after.wishes.all_changes(before.wishes, (key, old_wish, new_wish) => {
      wish = new_wish else return true
      if old_wish is some(earlier) { return wish.number == earlier.number }
      is_given_back = before.lessons.get(key)?.ended_wish == wish
      is_given_back or before.last_wish_number < wish.number <= after.last_wish_number
    })
}

// A lesson keeps just the wish that its learner had, so no other can come back in its place.
pub fn undoing_gives_back_wishes(before: State, after: State) -> Bool {
  after.lessons.all_changes(before.lessons, (key, old_lesson, new_lesson) => {
    if new_lesson is some(lesson) { return lesson.ended_wish == before.wishes.get(key) }
    if old_lesson?.ended_wish is some(wish) {
      after.wishes.get(key) == wish
    } else {
      after.wishes.get(key) == before.wishes.get(key)
    }
  })
}

pub fn lessons_end_wishes(before: State, after: State) -> Bool {
  after.wishes.all_changes(before.wishes, (key, old_wish, _) => {
    old_wish is not none or not after.lessons.has(key)
  })
    and after.lessons.all_changes(before.lessons, (key, _, lesson) => {
      lesson is none or not after.wishes.has(key)
    })
}

// ## The drawing

pub fn lessons_are_never_rewritten(before: State, after: State) -> Bool {
  after.lessons.all_changes(before.lessons, (_, old_lesson, new_lesson) => {
    old_lesson is none or new_lesson is none
  })
}

// Coming back doesn't free the lessons that a guest left with.
pub fn leavers_stay_drawn(before: State, after: State, tx: Tx) -> Bool {
  tonight = before.tonight(tx.now)
  after.lessons.all_changes(before.lessons, (key, old_lesson, new_lesson) => {
    (some(removed), none) = (old_lesson, new_lesson) else return true
    before.is_here(key.1, tonight) and not before.has_returned_since(key.1, removed.night)
  })
}

// A name that was removed during a stay would still be missing after it, so that's refused too.
pub fn leavers_keep_their_names(before: State, after: State, tx: Tx) -> Bool {
  tonight = before.tonight(tx.now)
  after.names.all_changes(before.names, (id, old_name, new_name) => {
    if old_name is none or not after.is_drawn(id) { return true }
    new_name is not none and before.is_here(id, tonight)
  })
}

// She may correct her name. If anyone else wrote over it, she'd lose it as surely as by its
// removal.
pub fn guides_keep_their_names(before: State, after: State, tx: Tx) -> Bool {
  after.names.all_changes(before.names, (id, old_name, new_name) => {
    if old_name is none or new_name == old_name or not after.is_drawn_as_guide(id) { return true }
    new_name is not none and id == tx.user_id
  })
}

// This and the next rule make every line lead back to a guide.
pub fn teachers_learned_first(before: State, after: State) -> Bool {
  after.lessons.all_changes(before.lessons, (key, _, new_lesson) => {
    lesson = new_lesson else return true
    lesson.steps == 1 or after.lessons.get((key.0, lesson.teacher_id))?.steps == lesson.steps - 1
  })
}

pub fn passed_on_lessons_stay(before: State, after: State) -> Bool {
  after.lessons.all_changes(before.lessons, (key, old_lesson, _) => {
    old_lesson is none or after.lessons.count_by(it => it.guest_teacher, key) == 0
  })
}

pub fn taught_sights_stay(before: State, after: State) -> Bool {
  after.lessons.all_changes(before.lessons, (key, _, lesson) => {
    lesson is none or after.sights.has(key.0)
  })
    and after.sights.all_changes(before.sights, (id, _, sight) => {
      sight is not none or after.lessons.count_under(id) == 0
    })
}

// ## What's true of all the rows

// Each lesson was given by a guide, or by a guest who is one step nearer to her. So no line has a
// gap or a loop, and `steps` is its true length.
pub spec fn lines_lead_to_a_guide(db: State) -> Bool {
  every sight_id: Text, guest_id: Text {
    if db.lessons.row((sight_id, guest_id)) is some(lesson) {
      lesson.steps == 1 or db.lessons.row((sight_id, lesson.teacher_id))?.steps == lesson.steps - 1
    }
  }
}

pub spec fn taught_sights_are_listed(db: State) -> Bool {
  every sight_id: Text, guest_id: Text {
    if db.lessons.row((sight_id, guest_id)) is not none { db.sights.row(sight_id) is not none }
  }
}

pub spec fn learners_have_no_wish(db: State) -> Bool {
  every sight_id: Text, guest_id: Text {
    if db.lessons.row((sight_id, guest_id)) is not none {
      db.wishes.row((sight_id, guest_id)) is none
    }
  }
}

pub proof fn all_hold_in_a_new_lodge() {
  claim lines_lead_to_a_guide(State {})
  claim taught_sights_are_listed(State {})
  claim learners_have_no_wish(State {})
}
