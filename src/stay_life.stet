// The whole life of a stay. Only this file moves one on, from each step to the next:
//
// 1. A guest enters a departure date, and is expected (`Stay.new`).
// 2. A guide checks them in, and they're here (`Stay.check_in`). Moving the date now keeps that.
// 3. They leave, in one of two ways.
//    - Their date comes. Nothing is saved, so a new time zone can take that back.
//    - They're checked out, which it can't (`keep_leavers_away`). That's done by giving them
//      tonight's date (`Stay.move_departure`), or by disabling them or making them a guide (`end`).
// 4. A later date makes them expected again, and they're back at step 2.
import calls
import time { Date }
import server/backend { Tx }
import server/store
import ../share/sky { LessonLimit, first_lesson_limit }
import ./access
import ./state { State }

// Anyone can enter a date from anywhere, so a guest is only expected until a guide checks them in.
// One who is expected again was checked in for an earlier stay.
pub type Arrival = first_expected | expected_again | checked_in

pub data Stay {
  leaves_on: Date,
  will_teach: Bool = true,

  // Someone said that they had gone. Any other guest has left only if the lodge's clock is right.
  is_checked_out: Bool = false,

  // The latest night on which they were checked in again. A new time zone can't lower it.
  returned_on: Date? = none,

  // The default is for the stays that were saved before guests were checked in.
  arrival: Arrival = :checked_in,

  lesson_limit: LessonLimit = first_lesson_limit,
}

// Both are by day number.
pub data StayIndexes { departure: store.Index<Int>, checked_in_departure: store.Index<Int> }

pub StayIndexes is store.Indexes<Text, Stay> {
  fn add_keys(edit self, _guest_id: Text, stay: Stay) {
    @departure.add(stay.leaves_on.day_number())
    if stay.arrival is :checked_in { @checked_in_departure.add(stay.leaves_on.day_number()) }
  }
}

// Where a guest stands tonight, in the order that the guide's list has them.
pub type Standing = here | expected | left | never_came

pub fn Standing.new(stay: Stay, tonight: Date) -> Standing {
  if tonight < stay.leaves_on {
    if stay.arrival is :checked_in { :here } else { :expected }
  } else {
    if stay.arrival is :first_expected { :never_came } else { :left }
  }
}

// Returns the stay that a guide would check in, or give a new date.
pub fn find(db: State, tx: Tx, guest_id: Str) -> Stay {
  stay = db.stays.get(guest_id) else fail calls.not_found("That guest hasn't entered a stay.")
  if not access.has_guest_account(tx, guest_id) {
    fail calls.invalid("They no longer have a guest's account.")
  }

  stay
}

// ## Arriving

pub fn Stay.new(leaves_on: Date, tonight: Date) -> Stay {
  var stay = Stay { leaves_on, arrival: :first_expected }
  stay.leave_on(leaves_on, tonight)
  stay
}

pub fn Stay.check_in(edit self, tonight: Date) {
  if @arrival is :expected_again { @returned_on = max(@returned_on else tonight, tonight) }
  @arrival = :checked_in
}

// ## Leaving

// This is the only code that checks a guest out, or takes that back.
fn Stay.leave_on(edit self, day: Date, tonight: Date) {
  @leaves_on = day
  @is_checked_out = day <= tonight
}

// A mistyped year would have a guest suggested long after they had gone.
const longest_stay_in_days = 180

// Tonight's date is allowed, and is how to say that a guest has left early.
pub fn check_departure(leaves_on: Date, tonight: Date) {
  claim succeeds == (0 <= leaves_on.day_number() - tonight.day_number() <= 180)

  if leaves_on < tonight {
    fail calls.invalid("That date has already passed.", field: "leaves_on")
  }

  if time.days_between(tonight, leaves_on) > longest_stay_in_days {
    fail calls.invalid("Choose a date within {longest_stay_in_days} days.", field: "leaves_on")
  }
}

pub fn Stay.move_departure(edit self, leaves_on: Date, tonight: Date) {
  if leaves_on == @leaves_on { return }
  if @leaves_on <= tonight and @arrival is :checked_in { @arrival = :expected_again }
  @leave_on(leaves_on, tonight)
}

// They're gone, and not just by the lodge's clock. The rules then keep them away, whatever its time
// zone, until they have a new date and a new check-in.
pub spec fn is_over(db: State, guest_id: Str, now: Moment) -> Bool {
  stay = db.stays.row(guest_id) else return true
  stay.is_checked_out and stay.leaves_on <= db.tonight(now)
}

// Checks someone out, even if their date has come, since a new time zone could take that back.
pub fn end(edit db: State, guest_id: Str, now: Moment) {
  claim is_over(db, guest_id, now)

  tonight = db.tonight(now)
  _ = db.stays.update(guest_id, stay => stay.leave_on(min(stay.leaves_on, tonight), tonight))
}

// A patch for older data. An earlier release didn't check out someone who was disabled or made a
// guide once their date had come. So call this before anything that could bring them back, which is
// a change to their account or to the time zone.
pub fn mend_missed_check_out(edit db: State, tx: Tx, id: Str) {
  if not access.has_guest_account(tx, id) { end(edit db, id, tx.now) }
}

// A new time zone may make it a night earlier. This moves back the dates of those who were checked
// out, so that they don't return.
pub fn keep_leavers_away(edit db: State, tx: Tx) {
  tonight = db.tonight(tx.now)
  booked = db.guests_booked(tonight)
  spec saved = db.stays
  for done, id in booked {
    invariant db.tonight(tx.now) == tonight
    invariant every other in booked[..done] {
      not (db.is_booked(other, tonight) and db.is_checked_out(other))
    }

    invariant every other: Text {
      identical(db.stays.row(other), saved.row(other))
        or (saved.row(other) is some(stay)
          and tonight < stay.leaves_on
          and db.stays.row(other) == Stay { ..stay, leaves_on: tonight, is_checked_out: true })
    }

    if db.is_checked_out(id) {
      end(edit db, id, tx.now)
    } else {
      mend_missed_check_out(edit db, tx, id)
    }
  }
}
