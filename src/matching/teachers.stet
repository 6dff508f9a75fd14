// Who could teach a sight, and which of them is chosen for a wish.
part of matching

pub data Teacher { id: Text, leaves_on: Date, steps: Size }

// Returns the guests who may be suggested for a sight, whether or not they're full.
pub fn teachers(db: State, tonight: Date, sight_id: Str) -> List<Teacher> {
  claim are_teachers(db, tonight, sight_id, result)

  db.guests_here(tonight).filter_map(id => as_teacher(db, sight_id, id))
}

fn as_teacher(db: State, sight_id: Str, id: Str) -> Teacher? {
  lesson = try db.lessons.get((sight_id, id))
  stay = try db.stays.get(id)
  if lesson.steps > furthest_teacher or not stay.will_teach { return none }
  Teacher { id, leaves_on: stay.leaves_on, steps: lesson.steps }
}

// ## Choosing one

// A sight's teachers. Most wishes go to the same few, so those are kept until they're all full.
type Rota { everyone: List<Teacher>, first_choices: List<Teacher> }

fn Rota.new(take everyone: List<Teacher>, rooms: Rooms) -> Rota {
  Rota { first_choices: best_of(everyone, rooms), everyone }
}

// Returns the guest who should teach this wish, or none if no guest with room can.
fn Rota.suggest(edit self, wish: Wish, rooms: Rooms) -> Teacher? {
  proved require are_soonest(@first_choices, @everyone, rooms)
  claim are_soonest(@first_choices, @everyone, rooms) and identical(@everyone, old @everyone)
  claim if result is some(chosen) {
    @everyone.has(chosen) and not wish.passed_over.has(chosen.id) and has_room(rooms, chosen.id)
  }

  // Nobody who could teach and has room is overlooked, or leaves before the one who is chosen.
  claim every other in @everyone {
    if not wish.passed_over.has(other.id) and has_room(rooms, other.id) {
      result is some(chosen) and chosen.leaves_on <= other.leaves_on
    }
  }

  // There are none only if nobody had room when they were chosen. Room never grows while wishes are
  // served, so nobody has any now, and a long queue needn't search the teachers again for each
  // wish.
  if @first_choices.is_empty() { return none }
  if not @first_choices.any(it => has_room(rooms, it.id)) {
    @first_choices = best_of(@everyone, rooms)
  }

  if wish.passed_over.is_empty() { return take_turn(@first_choices, wish.turn, rooms) }
  offered = @everyone.filter(it => not wish.passed_over.has(it.id))
  take_turn(best_of(offered, rooms), wish.turn, rooms)
}

// Of those with room who leave soonest, returns the ones who are nearest the guide, along with
// their equals who are full.
fn best_of(offered: [Teacher], rooms: Rooms) -> List<Teacher> {
  claim are_soonest(result, offered, rooms)
  claim result.is_empty() or any teacher in result { has_room(rooms, teacher.id) }

  best = offered.filter(it => has_room(rooms, it.id)).min_by(it => (it.leaves_on, it.steps))
    else return []
  offered.filter(it => it.leaves_on == best.leaves_on and it.steps == best.steps)
}

// A wish's own turn fixes the order in which it tries its teachers. If that went by who is busiest,
// or counted only those with room, one guest's lesson could change another's teacher.
fn take_turn(equals: [Teacher], turn: Size, rooms: Rooms) -> Teacher? {
  claim if result is some(chosen) {
    equals.has(chosen) and has_room(rooms, chosen.id)
  } else {
    every teacher in equals { not has_room(rooms, teacher.id) }
  }

  // Counting again without a full teacher keeps all their turns from going to the next in line.
  var untried = List.filled_by(equals.size, at => at)
  while not untried.is_empty() {
    invariant every at in untried { 0 <= at < equals.size }
    invariant every at, teacher in equals { untried.has(at) or not has_room(rooms, teacher.id) }

    teacher = equals[untried.remove(turn % untried.size)]
    if has_room(rooms, teacher.id) { return teacher }
  }

  none
}

// ## For the claims above

spec fn are_teachers(db: State, tonight: Date, sight_id: Str, listed: [Teacher]) -> Bool {
  (every teacher in listed {
    could_teach(db, tonight, sight_id, teacher.id)
      and db.stays.row(teacher.id)?.leaves_on == teacher.leaves_on
  })
    and every id: Text {
      if could_teach(db, tonight, sight_id, id) {
        any teacher in listed { teacher.id == id }
      }
    }
}

// They're among those offered, and nobody with room leaves before them. There's one if anyone who
// is offered has room.
spec fn are_soonest(chosen: [Teacher], offered: [Teacher], rooms: Rooms) -> Bool {
  (every teacher in chosen { offered.has(teacher) }) and every other in offered {
    if has_room(rooms, other.id) {
      not chosen.is_empty() and every teacher in chosen { teacher.leaves_on <= other.leaves_on }
    }
  }
}
