// Who is paired with whom. queue.tests follows a busy evening through the running server.
import random
import sim
import server/saved_state
import server/scenarios
import ../share/sky { Details }
import ./helpers { Lodge, arrive, march, open_lodge, pass_along }
import ./lessons
import ./main { play }
import ./plans { meetings }
import ./roles { Role }
import ./rows { Lesson, Sight }
import ./wishes

const sight_ids = ["mars", "vega"]

// Each guest is a name, the day that they leave, and their lessons from the guide. Those at 0 would
// like to learn.
fn lodge(guests: List<(Text, time.Day, Size)>) -> State {
  var db = State {}
  db.sights.put("vega", Sight { details: Details { name: "Vega" } })
  for (id, leaves, steps) in guests {
    db.stays.put(id, Stay { leaves_on: march(leaves) })
    if steps == 0 {
      db.wishes.put(("vega", id), Wish { turn: db.wishes.size() })
    } else {
      db.lessons.put(("vega", id), Lesson { teacher_id: "someone", steps, night: march(1) })
    }
  }

  db
}

fn paired(db: State, night: time.Day) -> Text {
  pairs(db, march(night)).map(it => "{sent_to(it)} > {it.learner_id}").join(", ")
}

fn sent_to(pair: Pair) -> Text {
  pair.teacher_id else if pair.is_queued { "queue" } else { "guide" }
}

fn set_limit(edit db: State, id: Str, limit: sky.LessonLimit) {
  _ = db.stays.update(id, stay => { stay.lesson_limit = limit })
}

test "as teachers leave, a wish goes to the next soonest, and at last to the guide" {
  db = lodge([("ann", 4, 1), ("bo", 2, 3), ("cy", 3, 2), ("zed", 5, 0)])
  expect paired(db, 1) == "bo > zed" and paired(db, 2) == "cy > zed"
  expect paired(db, 3) == "ann > zed" and paired(db, 4) == "guide > zed"
  expect paired(db, 5) == ""
}

test "someone four lessons from the guide isn't suggested, even if there's nobody else" {
  expect paired(lodge([("ann", 2, 4), ("bo", 9, 3), ("zed", 5, 0)]), 1) == "bo > zed"
  expect paired(lodge([("ann", 2, 4), ("zed", 5, 0)]), 1) == "guide > zed"
}

test "a teacher who would rather not, or whom the learner has passed over, is skipped" {
  var db = lodge([("ann", 2, 1), ("bo", 3, 1), ("cy", 4, 1), ("y", 5, 0), ("z", 5, 0)])
  db.stays.put("ann", Stay { leaves_on: march(2), will_teach: false })
  db.wishes.put(("vega", "z"), Wish { turn: 0, passed_over: ["bo"] })
  expect paired(db, 1) == "bo > y, cy > z"
}

test "knowing one sight doesn't make a teacher of another, and one out of season isn't paired" {
  var db = lodge([("ann", 2, 1), ("zed", 5, 0)])
  db.sights.put("vega", Sight { details: Details { name: "Vega" }, is_in_season: false })
  db.sights.put("mars", Sight { details: Details { name: "Mars" } })
  db.wishes.put(("mars", "zed"), Wish { turn: 0 })
  expect paired(db, 1) == "guide > zed"
}

test "wishes from before there were numbers are served first, unless their learners leave later" {
  var db = lodge([("ann", 2, 1), ("w", 5, 0), ("x", 5, 0), ("y", 5, 0), ("z", 6, 0)])
  set_limit(edit db, "ann", 1)
  db.wishes.put(("vega", "w"), Wish { turn: 0, number: 1 })
  expect paired(db, 1) == "ann > x, queue > y, queue > w, queue > z"
}

// ## Taking turns

test "of teachers who leave together, those nearest the guide take turns, and keep their learners" {
  var db = lodge([("ann", 2, 2), ("bo", 2, 1), ("cy", 2, 1), ("x", 7, 0), ("y", 6, 0), ("z", 5, 0)])
  expect paired(db, 1) == "bo > z, cy > y, bo > x"
  db.wishes.remove(("vega", "z"))
  expect paired(db, 1) == "cy > y, bo > x"
}

test "a full teacher's turns are shared by their equals" {
  learners = List.filled_by(24, i => ("learner {i}", time.Day(9), Size(0)))
  var db = lodge([("ann", 2, 1), ("bo", 2, 1), ("cy", 2, 1)] + learners)
  for id in ["ann", "bo", "cy"] { set_limit(edit db, id, 20) }
  full = each("ann", "bo", "cy")
  set_limit(edit db, full, 1)
  db.lessons.put(("vega", "di"), Lesson { teacher_id: full, steps: 2, night: march(1) })
  found = pairs(db, march(1))
  for id in ["ann", "bo", "cy"] {
    expect found.count(it => it.teacher_id == id) == if id == full { 0 } else { 12 }
  }
}

// Counting turns among just those with room would send X to Cy, once Y's lesson had filled Ann.
test "a lesson that fills one of three equal teachers doesn't move a wish that's served earlier" {
  var db = lodge([("ann", 2, 1), ("bo", 2, 1), ("cy", 2, 1), ("x", 5, 0), ("y", 6, 0)])
  set_limit(edit db, "ann", 1)
  db.wishes.put(("vega", "x"), Wish { turn: 1 })
  db.wishes.put(("vega", "y"), Wish { turn: 3 })
  expect paired(db, 1) == "bo > x, ann > y"
  var tx = saved_state.fake_tx("y", march(1).start_of_day() + 12h)
  lessons.confirm(edit db, edit tx, "vega", "ann")
  expect paired(db, 1) == "bo > x"
}

test "equally good teachers take turns, even if each wish is granted before the next"
    with scenarios {
  play(() => {
    Lodge { noor, vega, .. } = open_lodge()
    for name in ["Ann", "Bo"] { pass_along(noor, vega, [arrive(name, 3)]) }
    var asked = List<Text>()
    for name in ["Cy", "Di", "Ed", "Flo"] {
      learner = arrive(name, 9).client
      learner.send(Server.wishes.make(vega))
      teacher = learner.send(Server.plans.for_guest()).learning[0].teacher else panic("two can")
      learner.send(Server.lessons.confirm(vega, teacher.id))
      asked.push(teacher.name)
    }

    expect asked == ["Bo", "Ann", "Bo", "Ann"]
  })
}

// Each event is about one of the wishes that are open, or makes a wish for either of two sights.
type Event = wish(is_for_vega: Bool) | grant(u8) | give_up(u8)
type TeacherCount = Int where 2 <= it <= 4

test "no equally good teacher is sent two more learners than another, until one is full" (
  teacher_count: TeacherCount,
  events: List<Event>,
) {
  var db = State {}, sent = Map<(Text, Text), Int>()
  tonight = march(1)
  now = tonight.start_of_day() + 12h
  teacher_ids = List.filled_by(teacher_count, i => "teacher {i}")
  for id in sight_ids {
    db.sights.put(id, Sight { details: Details { name: id } })
    for teacher_id in teacher_ids {
      db.stays.put(teacher_id, Stay { leaves_on: march(3), lesson_limit: 20 })
      db.lessons.put((id, teacher_id), Lesson { teacher_id: "noor", steps: 1, night: tonight })
    }
  }

  for i, event in events {
    open = pairs(db, tonight)
    loads =
      teacher_ids.map(id => db.lessons_given(id, tonight) + open.count(it => it.teacher_id == id))
    if loads.has(20) { return }
    match event {
      :wish(is_for_vega) => {
        (sight_id, learner_id) = (if is_for_vega { "vega" } else { "mars" }, "learner {i}")
        db.stays.put(learner_id, Stay { leaves_on: march(9) })
        var tx = saved_state.fake_tx(learner_id, now)
        wishes.make(edit db, edit tx, sight_id)
        pair = pairs(db, tonight).first_where(it => it.learner_id == learner_id)
        sent.get_or_insert((sight_id, pair?.teacher_id else panic("there are teachers")), 0) += 1
        counts = teacher_ids.map(id => sent.get((sight_id, id)) else 0)
        expect counts.all(a => counts.all(b => a - b <= 1))
      }
      :grant(at) | :give_up(at) => {
        if open.is_empty() { continue }
        Pair { sight_id, learner_id, teacher_id, is_queued: _ } = open[at % open.size]
        var tx = saved_state.fake_tx(learner_id, now)
        if event is :grant(_) {
          lessons.confirm(edit db, edit tx, sight_id, teacher_id else panic("there are teachers"))
        } else {
          wishes.drop(edit db, edit tx, sight_id)
        }
      }
    }
  }
}

// ## On generated nights

const guest_ids = ["a", "b", "c", "d", "e", "f", "g", "h", "i", "j", "k", "l"]

// The night is March 2. With so few dates and such low limits, many teachers are equal or full.
fn busy_lodge(seed: u64) -> State {
  var db = State {}, rng = random.new(seed)
  for id in guest_ids {
    db.stays.put(id, Stay {
      leaves_on: march([2, 3, 4, 4, 4, 4, 4, 5][rng.below(8)]),
      will_teach: rng.below(8) > 0,
      arrival: if rng.below(12) > 0 { :checked_in } else { :expected_again },
      lesson_limit: 1 + rng.below(3),
    })
  }

  for sight_id in sight_ids {
    db.sights.put(sight_id, Sight { details: Details { name: sight_id } })
    for id in guest_ids {
      other_id = guest_ids[rng.below(guest_ids.size)]
      if rng.below(3) == 0 {
        (teacher_id, steps) = if rng.below(3) > 0 {
          ("noor", 1)
        } else {
          (other_id, 2 + rng.below(3))
        }

        db.lessons.put((sight_id, id), Lesson { teacher_id, steps, night: march(1 + rng.below(2)) })
      } else {
        passed_over: List<Text> = if rng.below(3) == 0 { [other_id] } else { [] }
        db.wishes.put((sight_id, id), Wish {
          turn: rng.below(60),
          passed_over,
          number: rng.below(20),
        })
      }
    }
  }

  db
}

fn stay_of(db: State, id: Str) -> Stay { db.stays.get(id) else panic("each guest has a stay") }

test "each wish in turn gets one of the best teachers who still have room" (seed: u64) {
  db = busy_lodge(seed)
  here = guest_ids.filter(
    id => stay_of(db, id).arrival is :checked_in and stay_of(db, id).leaves_on > march(2)
  )
  open = db.wishes.all()
    .to_list()
    .filter(((key, _)) => here.has(key.1))
    .sorted_by(((key, wish)) => (stay_of(db, key.1).leaves_on, wish.number, key.1[..], key.0[..]))
  found = pairs(db, march(2))
  expect found.map(it => (it.sight_id, it.learner_id)) == open.map(it => it.0)

  var taken = db.lessons.all().values().filter(it => it.night == march(2)).map(it => it.teacher_id)
  for at, pair in found {
    able = here.filter_map(id => {
      (stay, lesson) = (stay_of(db, id), try db.lessons.get((pair.sight_id, id)))
      if not stay.will_teach or lesson.steps > 3 or open[at].1.passed_over.has(id) { return none }
      (id, (stay.leaves_on, lesson.steps))
    })

    free = able.filter(((id, _)) => taken.count(it => it == id) < stay_of(db, id).lesson_limit)
    best = free.filter(it => free.all(other => it.1 <= other.1)).map(it => it.0)
    if best.is_empty() {
      is_final_night = stay_of(db, pair.learner_id).leaves_on == march(3)
      expect sent_to(pair) == if able.is_empty() or is_final_night { "guide" } else { "queue" }
    } else {
      expect best.has(sent_to(pair)) and not pair.is_queued
      taken.push(sent_to(pair))
    }
  }
}

test "confirming a suggested lesson moves nobody else, unless it makes a teacher" (seed: u64) {
  db = busy_lodge(seed)
  for pair in pairs(db, march(2)) {
    teacher_id = pair.teacher_id else continue
    var after = copy db
    _ = after.stays.update(pair.learner_id, stay => { stay.will_teach = false })
    before = pairs(after, march(2))
    if not before.has(pair) { continue }
    var tx = saved_state.fake_tx(pair.learner_id, march(2).start_of_day() + 12h)
    lessons.confirm(edit after, edit tx, pair.sight_id, teacher_id)
    expect pairs(after, march(2)) == before.filter(it => it != pair)
  }
}

// ## Work

// Half of the guests can teach, and the other half would like to learn.
fn crowded_lodge(guests: Int) -> State {
  lodge(List.filled_by(guests, i => ("guest {i}", time.Day(2 + i % 5), Size(i % 2))))
}

// A test can't time the work, so this goes by the memory that it asks for. The viewers are a
// learner, a teacher who leaves first, and a guide.
test "anyone's plan for twice as many guests takes about twice the work" {
  (viewer, role) = each(("guest 0", Role.guest), ("guest 5", Role.guest), ("noor", Role.guide))
  guests = each(50, 200)
  (small, large) = (crowded_lodge(guests), crowded_lodge(guests * 2))
  small_cost = sim.bytes_allocated(() => { _ = meetings(small, viewer, role.rank(), march(1)) })
  large_cost = sim.bytes_allocated(() => { _ = meetings(large, viewer, role.rank(), march(1)) })
  expect large_cost < small_cost * 5 / 2
}
