// A guest's own stay: when they leave, where to find them, and whether and how much they'll teach.
import calls { Edit }
import time { Date }
import server/backend { Now, Tx, User }
import server/private_rows { Private }
import ../share/sky { LessonLimit, first_lesson_limit }
import ./access
import ./rows { Spot, Stay }
import ./state { State }

// A mistyped year would have a guest suggested long after they had gone.
const longest_stay_in_days = 180

pub data StayDetails {
  leaves_on: Date,
  spot: Spot = "",
  will_teach: Bool = true,
  lesson_limit: LessonLimit = first_lesson_limit,
}

// Where a guest stands tonight, in the order that the guide's list has them.
pub type Standing = here | expected | left | never_came

pub fn Standing.new(stay: Stay, tonight: Date) -> Standing {
  if tonight < stay.leaves_on {
    if stay.arrival is :checked_in { :here } else { :expected }
  } else {
    if stay.arrival is :first_expected { :never_came } else { :left }
  }
}

export query tonight(_: User, db: State, now: Now) -> Date { db.tonight(now) }

// These two are none until the guest has entered their departure date.
export query standing(user: User, db: State, now: Now) -> Standing? {
  Standing(try db.stays.get(user.id), db.tonight(now))
}

export query mine(user: User, db: State) -> StayDetails? { own_details(db, user) }

fn own_details(db: State, user: User) -> StayDetails? {
  Stay { leaves_on, will_teach, lesson_limit, .. } = try db.stays.get(user.id)
  spot = access.spot(db, user.id, user.role, user.id)
  StayDetails { leaves_on, spot, will_teach, lesson_limit }
}

export mutation begin(edit db: State, edit tx: Tx, details: StayDetails) {
  access.check_may_stay(tx)
  if db.stays.has(tx.user_id) { fail calls.invalid("You've already entered your stay.") }
  check_departure(details.leaves_on, db.tonight(tx.now))
  save(edit db, tx.user_id, details, tx.now)
}

export mutation update(
  user: User,
  edit db: State,
  edit tx: Tx,
  change: Edit<StayDetails>,
) -> StayDetails {
  access.check_may_stay(tx)
  saved = own_details(db, user) else fail access.needs_stay()
  details = change.over(saved)
  if details.leaves_on != saved.leaves_on { check_departure(details.leaves_on, db.tonight(tx.now)) }
  save(edit db, tx.user_id, details, tx.now)
  details
}

fn save(edit db: State, guest_id: Str, details: StayDetails, now: Moment) {
  (StayDetails { leaves_on, spot, will_teach, lesson_limit }, today) = (details, db.tonight(now))
  var stay = db.stays.get(guest_id)
    else Stay { leaves_on, is_checked_out: leaves_on <= today, arrival: :first_expected }
  stay.move_departure(leaves_on, today)
  stay.will_teach = will_teach
  stay.lesson_limit = lesson_limit
  db.stays.put(guest_id, stay)
  db.spots.put(guest_id, Private(guest_id, spot))
}

// Tonight's date is allowed, and is how to say that a guest has left early.
pub fn check_departure(leaves_on: Date, today: Date) {
  claim succeeds == (0 <= leaves_on.day_number() - today.day_number() <= 180)

  if leaves_on < today {
    fail calls.invalid("That date has already passed.", field: "leaves_on")
  }

  if time.days_between(today, leaves_on) > longest_stay_in_days {
    fail calls.invalid("Choose a date within {longest_stay_in_days} days.", field: "leaves_on")
  }
}

// They're gone, and not just by the lodge's clock. The rules then keep them away, whatever its time
// zone, until they have a new date and a new check-in.
pub spec fn is_over(db: State, guest_id: Str, now: Moment) -> Bool {
  stay = db.stays.row(guest_id) else return true
  stay.is_checked_out and stay.leaves_on <= db.tonight(now)
}

// Checks someone out, even if their date has come, since a new time zone could take that back.
pub fn end(edit db: State, guest_id: Str, now: Moment) {
  claim is_over(db, guest_id, now)

  today = db.tonight(now)
  _ = db.stays.update(guest_id, stay => {
    stay.leaves_on = min(stay.leaves_on, today)
    stay.is_checked_out = true
  })
}
