// A guest's own stay: when they leave, where to find them, and whether and how much they'll teach.
// stay_life.stet has what happens to it from there.
import calls { Edit }
import time { Date }
import server/backend { Now, Tx, User }
import server/private_rows { Private }
import ../share/sky { LessonLimit, first_lesson_limit }
import ./access
import ./rows { Spot }
import ./state { State }
import ./stay_life { Standing, Stay, check_departure }

pub data StayDetails {
  leaves_on: Date,
  spot: Spot = "",
  will_teach: Bool = true,
  lesson_limit: LessonLimit = first_lesson_limit,
}

export query tonight(_: User, db: State, now: Now) -> Date { db.tonight(now) }

// These two are none until the guest has entered their departure date.
export query standing(user: User, db: State, now: Now) -> Standing? {
  Standing(try db.stays.get(user.id), db.tonight(now))
}

export query mine(user: User, db: State) -> StayDetails? { own_details(db, user) }

fn own_details(db: State, user: User) -> StayDetails? {
  Stay { leaves_on, will_teach, lesson_limit, .. } = try db.stays.get(user.id)
  spot = access.spot(db, user.id, user.role, user.id)
  StayDetails { leaves_on, spot, will_teach, lesson_limit }
}

export mutation begin(edit db: State, edit tx: Tx, details: StayDetails) {
  access.check_may_stay(tx)
  if db.stays.has(tx.user_id) { fail calls.invalid("You've already entered your stay.") }
  check_departure(details.leaves_on, db.tonight(tx.now))
  save(edit db, tx.user_id, details, db.tonight(tx.now))
}

export mutation update(
  user: User,
  edit db: State,
  edit tx: Tx,
  change: Edit<StayDetails>,
) -> StayDetails {
  access.check_may_stay(tx)
  saved = own_details(db, user) else fail access.needs_stay()
  details = change.over(saved)
  if details.leaves_on != saved.leaves_on { check_departure(details.leaves_on, db.tonight(tx.now)) }
  save(edit db, tx.user_id, details, db.tonight(tx.now))
  details
}

fn save(edit db: State, guest_id: Str, details: StayDetails, tonight: Date) {
  StayDetails { leaves_on, spot, will_teach, lesson_limit } = details
  var stay = db.stays.get(guest_id) else Stay(leaves_on, tonight)
  stay.move_departure(leaves_on, tonight)
  stay.will_teach = will_teach
  stay.lesson_limit = lesson_limit
  db.stays.put(guest_id, stay)
  db.spots.put(guest_id, Private(guest_id, spot))
}
