// These tests break each rule on purpose. The mutations never do, so nothing else would notice if a
// rule were weakened or removed.
import server/private_rows { Private }
import ../share/sky { Details }
import ./helpers { march }
import ./roles { Role }
import ./rows { Lesson, Sight, Wish }
import ./stay_life { Arrival, Stay }

fn teach(edit db: State, teacher_id: Str, learner_id: Str, steps: Size) {
  key = ("vega", learner_id)
  db.lessons.put(key, Lesson { teacher_id, steps, night: march(1), ended_wish: db.wishes.get(key) })
}

fn undo(edit db: State, learner_id: Str) { db.lessons.remove(("vega", learner_id)) }

fn make_wish(edit db: State, learner_id: Str) {
  db.last_wish_number += 1
  db.wishes.put(("vega", learner_id), Wish { turn: 2, number: db.last_wish_number })
}

fn kits_wish() -> Wish { Wish { turn: 0, passed_over: ["ann"] } }

// Noor, the guide, has shown Vega to Ann, Cy, Di and Ivy, and Ann has shown Bo. Di has left, Ivy
// has left and come back, Hal has checked out early, and Gus would like to learn it. Sam is
// expected, Jo is expected again, and Max never came. Noor has also shown Kit, who had wished for
// it.
fn sample() -> State {
  var db = State { last_wish_number: 5 }
  db.sights.put("vega", Sight { details: Details { name: "Vega" } })
  for id in ["ann", "bo", "cy", "ed", "gus", "kit"] {
    db.stays.put(id, Stay { leaves_on: march(3) })
  }

  db.stays.put("di", Stay { leaves_on: march(2) })
  db.stays.put("hal", Stay { leaves_on: march(2), is_checked_out: true })
  db.stays.put("ivy", Stay { leaves_on: march(3), returned_on: march(2) })
  db.names.put("noor", "Noor")
  db.stays.put("sam", Stay { leaves_on: march(3), arrival: :first_expected })
  db.stays.put("jo", Stay { leaves_on: march(3), arrival: :expected_again })
  db.stays.put("max", Stay { leaves_on: march(2), arrival: :first_expected })
  for id in ["ann", "di", "flo"] { db.names.put(id, "Guest") }
  for id in ["ann", "cy", "di", "ivy"] { teach(edit db, "noor", id, 1) }
  teach(edit db, "ann", "bo", 2)
  db.wishes.put(("vega", "gus"), Wish { turn: 1 })
  kits = Lesson { teacher_id: "noor", steps: 1, night: march(1), ended_wish: kits_wish() }
  db.lessons.put(("vega", "kit"), kits)
  db
}

// Returns whether the rules let this user make this edit, at noon on March 2. Rosa is another
// guide.
fn may(user_id: Str, make_edit: fn(edit State)) -> Bool {
  role: Role = if user_id is "noor" | "rosa" { :guide } else { :guest }
  before = sample()
  var after = copy before
  var tx = saved_state.fake_tx(user_id, march(2).start_of_day() + 12h, role.rank())
  make_edit(edit after)
  saved_state.run_rules(before, after, edit tx)
  tx.broken_rule is none
}

test "only a guide changes the sights or the time zone" {
  user = each("noor", "ann")
  mars = Sight { details: Details { name: "Mars" } }
  expect may(user, db => db.sights.put("mars", mars)) == (user == "noor")
  expect may(user, db => { db.time_zone = "Asia/Amman" }) == (user == "noor")
}

test "a guest can't change another's name, stay or spot" {
  user = each("noor", "ann", "bo")
  expect may(user, db => db.names.put("ann", "Annie")) == (user != "bo")
  expect may(user, db => db.stays.put("ann", Stay { leaves_on: march(9) })) == (user != "bo")
  expect may(user, db => db.spots.put("ann", Private("ann", "Tent 4"))) == (user == "ann")
  expect not may(user, db => db.spots.put("ann", Private("bo", "Tent 4")))
}

test "only a guest changes their own limit" {
  user = each("noor", "ann", "bo")
  expect may(user, db => db.stays.put("ann", Stay { leaves_on: march(3), lesson_limit: 9 }))
    == (user == "ann")
  newcomer = Stay { leaves_on: march(3), arrival: :first_expected, lesson_limit: 9 }
  expect not may(user, db => db.stays.put("newcomer", newcomer))
  expect may("newcomer", db => db.stays.put("newcomer", newcomer))
}

test "a new name has to be fit, and a sight's has to be its own" {
  (name, is_fit) = each(("Mars", true), ("Ma\nrs", false), ("\u{3164}", false))
  expect may("ann", db => db.names.put("ann", name)) == is_fit
  expect may("newcomer", db => db.names.put("newcomer", name)) == is_fit
  expect may("noor", db => db.sights.put(each("vega", "mars"), Sight { details: Details { name } }))
    == is_fit

  twin = Sight { details: Details { name: "VE\u{200b}GA" } }
  expect may("noor", db => db.sights.put("vega", twin))
  expect not may("noor", db => db.sights.put("mars", twin))
}

test "only a guide checks a guest in, and only before their date has come" {
  user = each("noor", "sam")
  expect may(user, db => db.stays.put("sam", Stay { leaves_on: march(3) })) == (user == "noor")
  expect not may("noor", db => db.stays.put("max", Stay { leaves_on: march(2) }))
}

test "a date checks nobody in, and a check-in lasts until its guest has left" {
  (id, right) = each(
    ("newcomer", Arrival.first_expected),
    ("sam", Arrival.first_expected),
    ("max", Arrival.first_expected),
    ("di", Arrival.expected_again),
    ("jo", Arrival.expected_again),
    ("ann", Arrival.checked_in),
  )
  (user, arrival) = (each("noor", id), each(Arrival.all))
  expect may(user, db => db.stays.put(id, Stay { leaves_on: march(9), arrival }))
    == (arrival == right)
}

test "nobody is drawn who has never been checked in" {
  id = each("ed", "jo", "hal", "sam", "max", "newcomer")
  has_been_here = ["ed", "jo", "hal"].has(id)
  expect may("noor", db => teach(edit db, "noor", id, 1)) == has_been_here
  expect may(id, db => teach(edit db, "ann", id, 2)) == has_been_here
}

test "a guest checks out just when they're given a date that has come" {
  (id, arrival) = each(("ann", Arrival.checked_in), ("newcomer", Arrival.first_expected))
  is_checked_out = each(false, true)
  expect may(id, db => db.stays.put(id, Stay { leaves_on: march(2), is_checked_out, arrival }))
    == is_checked_out
  expect may(id, db => db.stays.put(id, Stay { leaves_on: march(9), is_checked_out, arrival }))
    != is_checked_out
  same_date = Stay { leaves_on: march(2), will_teach: false, is_checked_out }
  expect may("hal", db => db.stays.put("hal", same_date)) == is_checked_out
  expect may("di", db => db.stays.put("di", same_date)) != is_checked_out
}

test "a guide can check out a guest whose date has come, and can't undo a check-out" {
  expect may("noor", db => db.stays.put("di", Stay { leaves_on: march(2), is_checked_out: true }))
  expect not may("noor", db => db.stays.put("ann", Stay {
    leaves_on: march(3),
    is_checked_out: true,
  }))

  expect not may("noor", db => db.stays.put("hal", Stay { leaves_on: march(2) }))
}

// In Honolulu it's still the night of March 1.
test "a new time zone doesn't bring back a guest who has checked out" {
  expect not may("noor", db => { db.time_zone = "Pacific/Honolulu" })
  expect may("noor", db => {
    db.time_zone = "Pacific/Honolulu"
    db.stays.put("hal", Stay { leaves_on: march(1), is_checked_out: true })
  })
}

test "a guest's return is recorded when they're checked in, and isn't forgotten" {
  returned_on = each(none, some(march(1)), some(march(2)))
  (id, arrival, has_returned) = each(
    ("jo", Arrival.checked_in, true),
    ("ivy", Arrival.checked_in, true),
    ("ann", Arrival.checked_in, false),
    ("sam", Arrival.checked_in, false),
    ("di", Arrival.expected_again, false),
  )
  expect may("noor", db => db.stays.put(id, Stay { leaves_on: march(3), returned_on, arrival }))
    == (returned_on == if has_returned { some(march(2)) } else { none })
  expect not may(id, db => db.stays.remove(id))
}

test "only the learner confirms or undoes a lesson from a guest" {
  user = each("noor", "ann", "bo", "ed")
  expect may(user, db => teach(edit db, "ann", "ed", 2)) == (user == "ed")
  expect may(user, db => undo(edit db, "bo")) == (user == "bo")
}

test "only a guide marks or undoes a guide's lesson, and she marks only her own" {
  user = each("noor", "cy", "ed")
  expect may(user, db => teach(edit db, "noor", "ed", 1)) == (user == "noor")
  expect may(user, db => undo(edit db, "cy")) == (user == "noor")
  expect not may(user, db => teach(edit db, "cy", "ed", 1))
}

test "a lesson is never rewritten" { expect not may("bo", db => teach(edit db, "cy", "bo", 2)) }

test "a guest who has left stays in the drawing" {
  expect not may("noor", db => undo(edit db, each("di", "ivy")))
  expect not may("noor", db => db.sights.remove("vega"))
}

test "a guest in a drawing never loses their name, and it's fixed once they've left" {
  expect not may(each("noor", "di"), db => db.names.put("di", "Someone"))
  expect not may(each("noor", "di"), db => db.names.remove("di"))
  expect not may(each("noor", "ann"), db => db.names.remove("ann"))
  expect may("noor", db => db.names.put("ann", "Annie"))
  expect may("noor", db => db.names.put("flo", "Florence"))
  expect may("noor", db => db.names.remove("flo"))
}

test "the name of a guide who is in a drawing is never removed, and only she changes it" {
  user = each("noor", "rosa")
  expect not may(user, db => db.names.remove("noor"))
  expect may(user, db => db.names.put("noor", "A former guide")) == (user == "noor")
  expect may(user, db => db.names.put("noor", "Noor"))
}

test "every line leads back to a guide, one step at a time" {
  expect may("ed", db => teach(edit db, "bo", "ed", 3))
  expect not may("ed", db => teach(edit db, "bo", "ed", 2))
  expect not may("ed", db => teach(edit db, "flo", "ed", 2))
  expect not may("ed", db => teach(edit db, "ed", "ed", 2))
  expect not may("noor", db => undo(edit db, "ann"))
}

test "nobody makes a wish for someone else, and a guest can't drop or change another's" {
  user = each("noor", "ed", "gus")
  expect may(user, db => make_wish(edit db, "ed")) == (user == "ed")
  expect may(user, db => db.wishes.put(("vega", "gus"), Wish { turn: 2 })) == (user == "gus")
  expect may(user, db => db.wishes.remove(("vega", "gus"))) == (user != "ed")
}

test "a wish keeps its age, and a new one is the newest" {
  number = each(0, 5, 6, 7)
  (id, right) = each(("gus", 0), ("ed", 6))
  expect may(id, db => {
    db.last_wish_number = 6
    db.wishes.put(("vega", id), Wish { turn: 1, passed_over: ["ann"], number })
  }) == (number == right)

  expect not may(id, db => { db.last_wish_number = 4 })
}

test "a lesson keeps just the wish that it ends" {
  (id, ended_wish) = (each("gus", "ed"), each(none, some(Wish { turn: 1 }), some(kits_wish())))
  lesson = Lesson { teacher_id: "noor", steps: 1, night: march(2), ended_wish }
  expect may("noor", db => {
    db.lessons.put(("vega", id), lesson)
    db.wishes.remove(("vega", id))
  }) == (ended_wish == if id == "gus" { some(Wish { turn: 1 }) } else { none })
}

test "undoing a lesson brings back just the wish that it ended" {
  (user, id) = each(("noor", "kit"), ("noor", "cy"), ("bo", "bo"))
  returned = each(none, some(kits_wish()), some(Wish { turn: 0 }))
  expect may(user, db => {
    undo(edit db, id)
    if returned is some(wish) { db.wishes.put(("vega", id), wish) }
  }) == (returned == if id == "kit" { some(kits_wish()) } else { none })
}

test "nobody waits for a sight that they've learned" {
  expect not may("bo", db => make_wish(edit db, "bo"))
  expect not may("gus", db => teach(edit db, "ann", "gus", 2))
}
