import sim
import ../share/sky { Details }
import ./helpers { march }
import ./plans { meetings }
import ./roles { Role }
import ./rows { Lesson, Sight, Stay }

// Each guest is a name, the day that they leave, and their lessons from the guide. Those at 0 would
// like to learn.
fn lodge(guests: List<(Text, time.Day, Size)>) -> State {
  var db = State {}
  db.sights.put("vega", Sight { details: Details { name: "Vega" } })
  for (id, leaves, steps) in guests {
    db.stays.put(id, Stay { leaves_on: march(leaves) })
    if steps == 0 {
      db.wishes.put(("vega", id), Wish { turn: db.wishes.size() })
    } else {
      db.lessons.put(("vega", id), Lesson { teacher_id: "someone", steps, night: march(1) })
    }
  }

  db
}

fn paired(db: State, night: time.Day) -> Text {
  pairs(db, march(night)).map(it => "{sent_to(it)} > {it.learner_id}").join(", ")
}

fn sent_to(pair: Pair) -> Text {
  pair.teacher_id else if pair.is_queued { "queue" } else { "guide" }
}

fn set_limit(edit db: State, id: Str, limit: sky.LessonLimit) {
  _ = db.stays.update(id, stay => { stay.lesson_limit = limit })
}

test "as teachers leave, a wish goes to the next soonest, and at last to the guide" {
  db = lodge([("ann", 4, 1), ("bo", 2, 3), ("cy", 3, 2), ("zed", 5, 0)])
  expect paired(db, 1) == "bo > zed" and paired(db, 2) == "cy > zed"
  expect paired(db, 3) == "ann > zed" and paired(db, 4) == "guide > zed"
  expect paired(db, 5) == ""
}

test "someone four lessons from the guide isn't suggested, even if there's nobody else" {
  expect paired(lodge([("ann", 2, 4), ("bo", 9, 3), ("zed", 5, 0)]), 1) == "bo > zed"
  expect paired(lodge([("ann", 2, 4), ("zed", 5, 0)]), 1) == "guide > zed"
}

test "of teachers who leave together, those nearest the guide take turns, and keep their learners" {
  var db = lodge([("ann", 2, 2), ("bo", 2, 1), ("cy", 2, 1), ("x", 7, 0), ("y", 6, 0), ("z", 5, 0)])
  expect paired(db, 1) == "bo > z, cy > y, bo > x"
  db.wishes.remove(("vega", "z"))
  expect paired(db, 1) == "cy > y, bo > x"
}

test "a teacher who would rather not, or whom the learner has passed over, is skipped" {
  var db = lodge([("ann", 2, 1), ("bo", 3, 1), ("cy", 4, 1), ("y", 5, 0), ("z", 5, 0)])
  db.stays.put("ann", Stay { leaves_on: march(2), will_teach: false })
  db.wishes.put(("vega", "z"), Wish { turn: 0, passed_over: ["bo"] })
  expect paired(db, 1) == "bo > y, cy > z"
}

test "knowing one sight doesn't make a teacher of another, and one out of season isn't paired" {
  var db = lodge([("ann", 2, 1), ("zed", 5, 0)])
  db.sights.put("vega", Sight { details: Details { name: "Vega" }, is_in_season: false })
  db.sights.put("mars", Sight { details: Details { name: "Mars" } })
  db.wishes.put(("mars", "zed"), Wish { turn: 0 })
  expect paired(db, 1) == "guide > zed"
}

test "wishes from before there were numbers are served first, unless their learners leave later" {
  var db = lodge([("ann", 2, 1), ("w", 5, 0), ("x", 5, 0), ("y", 5, 0), ("z", 6, 0)])
  set_limit(edit db, "ann", 1)
  db.wishes.put(("vega", "w"), Wish { turn: 0, number: 1 })
  expect paired(db, 1) == "ann > x, queue > y, queue > w, queue > z"
}

test "a full teacher's turns are shared by their equals" {
  learners = List.filled_by(24, i => ("learner {i}", time.Day(9), Size(0)))
  var db = lodge([("ann", 2, 1), ("bo", 2, 1), ("cy", 2, 1)] + learners)
  for id in ["ann", "bo", "cy"] { set_limit(edit db, id, 20) }
  full = each("ann", "bo", "cy")
  set_limit(edit db, full, 1)
  db.lessons.put(("vega", "di"), Lesson { teacher_id: full, steps: 2, night: march(1) })
  found = pairs(db, march(1))
  for id in ["ann", "bo", "cy"] {
    expect found.count(it => it.teacher_id == id) == if id == full { 0 } else { 12 }
  }
}

// Half of the guests can teach, and the other half would like to learn.
fn crowded_lodge(guests: Int) -> State {
  lodge(List.filled_by(guests, i => ("guest {i}", time.Day(2 + i % 5), Size(i % 2))))
}

// A test can't time the work, so this goes by the memory that it asks for. The viewers are a
// learner, a teacher who leaves first, and a guide.
test "anyone's plan for twice as many guests takes about twice the work" {
  (viewer, role) = each(("guest 0", Role.guest), ("guest 5", Role.guest), ("noor", Role.guide))
  guests = each(50, 200)
  (small, large) = (crowded_lodge(guests), crowded_lodge(guests * 2))
  small_cost = sim.bytes_allocated(() => { _ = meetings(small, viewer, role.rank(), march(1)) })
  large_cost = sim.bytes_allocated(() => { _ = meetings(large, viewer, role.rank(), march(1)) })
  expect large_cost < small_cost * 5 / 2
}
