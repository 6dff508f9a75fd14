// Chooses a teacher for each wish. Suggestions are never saved, but worked out whenever they're
// asked for, so none can outlast a guest's stay.
import time { Date }
import ../share/sky { furthest_teacher }
import ./rows { Wish }
import ./state { State }
import ./stay_life { Stay }

// A wish that could be granted tonight. If it has no teacher and isn't queued, it's for the guide.
pub data Pair { sight_id: Text, learner_id: Text, teacher_id: Text?, is_queued: Bool }

pub fn Pair.includes(self, guest_id: Str) -> Bool {
  @learner_id == guest_id or @teacher_id == guest_id
}

// Returns a pair for each wish of a guest who is here, in the order that they're served.
pub fn pairs(db: State, tonight: Date) -> List<Pair> {
  // These are the brief's own two rules.
  claim every pair in result {
    if pair.teacher_id is some(id) {
      db.lessons.row((pair.sight_id, id)) is some(lesson) and lesson.steps <= 3
    }
  }

  claim every pair in result {
    if pair.teacher_id is some(id) { db.stays.row(id) is some(stay) and tonight < stay.leaves_on }
  }

  // Nobody is paired unless a guide has checked them in for this stay.
  claim every pair in result {
    db.stays.row(pair.learner_id)?.arrival == :checked_in
      and if pair.teacher_id is some(id) { db.stays.row(id)?.arrival == :checked_in }
  }

  claim every pair in result { is_suggestion(db, tonight, result, pair) }

  // Nobody is suggested for more lessons than their limit leaves.
  claim every id: Text {
    is_within_limit(db, tonight, id, result.count(it => it.teacher_id == id))
  }

  // Those who leave soonest are served first, and then the older wish. No place is held back for a
  // wish that's served later.
  claim every i in 1..result.size { not is_served_before(db, result[i], result[i - 1]) }
  claim every i, pair in result { is_suggestion(db, tonight, result[..i], pair) }

  // No wish is served twice, or left out.
  claim every i, pair in result { not has_pair(result[..i], pair.sight_id, pair.learner_id) }
  claim every sight_id: Text, learner_id: Text {
    if is_waiting(db, tonight, sight_id, learner_id) { has_pair(result, sight_id, learner_id) }
  }

  in_season = db.sights.all().keys().filter(id => db.sights.get(id)?.is_in_season == true)
  var rooms = rooms_at_first(db, tonight)
  var rotas = in_season.map(id => Rota(teachers(db, tonight, id), rooms))
  var found = List<Pair>()
  requests = serving_order(db, tonight, in_season)
  for done, request in requests {
    invariant found.size == done and every i, pair in found {
      pair.sight_id == in_season[requests[i].sight_at] and pair.learner_id == requests[i].learner_id
    }

    invariant every i, pair in found { is_suggestion(db, tonight, found[..i], pair) }
    invariant every pair in found { is_suggestion(db, tonight, found, pair) }
    invariant every id: Text {
      is_within_limit(db, tonight, id, found.count(it => it.teacher_id == id))
    }

    invariant every id: Text {
      if db.is_here(id, tonight) { rooms.get(id) == room_after(db, tonight, found, id) }
    }

    invariant rotas.size == in_season.size and every at, rota in rotas {
      are_teachers(db, tonight, in_season[at], rota.everyone)
        and are_soonest(rota.first_choices, rota.everyone, rooms)
    }

    Request { sight_at, learner_id, leaves_on, wish } = request
    teacher_id = rotas[sight_at].suggest(wish, rooms)?.id
    if teacher_id is some(id) { rooms[id] -= 1 }
    is_queued = teacher_id is none
      and time.days_between(tonight, leaves_on) > 1
      and rotas[sight_at].everyone.any(it => not wish.passed_over.has(it.id))
    found.push(Pair { sight_id: in_season[sight_at], learner_id, teacher_id, is_queued })
  }

  prove every request in requests {
    has_pair(found, in_season[request.sight_at], request.learner_id)
  }

  prove every at in 0..in_season.size, id: Text {
    if is_waiting(db, tonight, in_season[at], id) { has_pair(found, in_season[at], id) }
  }

  found
}

// Changing a name moves nobody, since the pairs and the queue don't depend on anyone's.
pub proof fn pairs_ignore_names(db: State, other: State, tonight: Date) {
  claim identical(pairs(State { ..db, names: other.names }, tonight), pairs(db, tonight))
}

// A wish of a guest who is here. `sight_at` is a position in the list of sights.
data Request { sight_at: Size, learner_id: Text, leaves_on: Date, wish: Wish }

fn serving_order(db: State, tonight: Date, sight_ids: [Text]) -> List<Request> {
  claim every request in result { is_open(db, tonight, sight_ids, request) }
  claim every at in 0..sight_ids.size, learner_id: Text {
    if db.is_here(learner_id, tonight) and db.wishes.row((sight_ids[at], learner_id)) is not none {
      has_request(result, at, learner_id)
    }
  }

  claim are_distinct(result)
  claim every i in 1..result.size {
    (result[i - 1].leaves_on, result[i - 1].wish.number)
      <= (result[i].leaves_on, result[i].wish.number)
  }

  var requests = List<Request>()
  here = stays_here(db, tonight)
  for learner_id, stay in here {
    invariant every request in requests {
      is_open(db, tonight, sight_ids, request) and not _rest.has(request.learner_id)
    }

    invariant are_distinct(requests)
    invariant every at in 0..sight_ids.size, id: Text {
      if here.has(id) and not _rest.has(id) and db.wishes.row((sight_ids[at], id)) is not none {
        has_request(requests, at, id)
      }
    }

    spec earlier = requests
    for sight_at, sight_id in sight_ids {
      invariant every request in earlier { requests.has(request) }
      invariant every request in requests {
        is_open(db, tonight, sight_ids, request)
          and (earlier.has(request)
            or (request.learner_id == learner_id and request.sight_at < sight_at))
      }

      invariant are_distinct(requests)
      invariant every at in 0..sight_at {
        if db.wishes.row((sight_ids[at], learner_id)) is not none {
          has_request(requests, at, learner_id)
        }
      }

      wish = db.wishes.get((sight_id, learner_id)) else continue
      requests.push(Request { sight_at, learner_id, leaves_on: stay.leaves_on, wish })
    }
  }

  // Only wishes from before there were numbers can tie. Those stay in order of guest and sight.
  requests.sort_by(it => (it.leaves_on, it.wish.number))
  requests
}

spec fn is_open(db: State, tonight: Date, sight_ids: [Text], request: Request) -> Bool {
  request.sight_at < sight_ids.size
    and db.is_here(request.learner_id, tonight)
    and db.stays.row(request.learner_id)?.leaves_on == request.leaves_on
    and db.wishes.row((sight_ids[request.sight_at], request.learner_id)) == request.wish
}

spec fn has_request(requests: [Request], sight_at: Int, learner_id: Str) -> Bool {
  any request in requests {
    request.sight_at == sight_at and request.learner_id == learner_id
  }
}

spec fn are_distinct(requests: [Request]) -> Bool {
  requests.all_distinct(it => (it.sight_at, it.learner_id))
}

fn stays_here(db: State, tonight: Date) -> Map<Text, Stay> {
  claim every id: Text {
    result.get(id) == if db.is_here(id, tonight) { db.stays.row(id) } else { none }
  }

  Map.of(db.guests_here(tonight), id => (id, saved_stay(db, id)))
}

fn saved_stay(db: State, id: Str) -> Stay {
  db.stays.get(id) else panic("a guest who is here has a stay")
}

// How many more lessons each guest who is here may be suggested for. It can be below 0.
type Rooms = Map<Text, Int>

fn rooms_at_first(db: State, tonight: Date) -> Rooms {
  claim every id: Text {
    if db.is_here(id, tonight) { result.get(id) == places(db, tonight, id) }
  }

  Map.of(db.guests_here(tonight), id => {
    (id, saved_stay(db, id).lesson_limit - db.lessons_given(id, tonight))
  })
}

fn has_room(rooms: Rooms, id: Str) -> Bool { rooms.get(id) is some(room) and room > 0 }

// What a guest's limit leaves, after the lessons that they've given tonight.
spec fn places(db: State, tonight: Date, id: Str) -> Int {
  stay = db.stays.row(id) else return 0
  stay.lesson_limit - db.lessons_given(id, tonight)
}

pub spec fn is_within_limit(db: State, tonight: Date, id: Str, suggested: Int) -> Bool {
  suggested == 0 or suggested <= places(db, tonight, id)
}

spec fn room_after(db: State, tonight: Date, served: [Pair], id: Str) -> Int {
  places(db, tonight, id) - served.count(it => it.teacher_id == id)
}

spec fn is_served_before(db: State, one: Pair, other: Pair) -> Bool {
  (some(stay), some(other_stay)) =
    (db.stays.row(one.learner_id), db.stays.row(other.learner_id)) else return false
  wish = db.wishes.row((one.sight_id, one.learner_id)) else return false
  other_wish = db.wishes.row((other.sight_id, other.learner_id)) else return false
  stay.leaves_on < other_stay.leaves_on
    or (stay.leaves_on == other_stay.leaves_on and wish.number < other_wish.number)
}

pub spec fn has_pair(found: [Pair], sight_id: Str, learner_id: Str) -> Bool {
  any pair in found { pair.sight_id == sight_id and pair.learner_id == learner_id }
}

// A guest is waiting if they're here, and have a wish for a sight that's in season.
pub spec fn is_waiting(db: State, tonight: Date, sight_id: Str, learner_id: Str) -> Bool {
  db.wishes.row((sight_id, learner_id)) is not none
    and db.sights.row(sight_id)?.is_in_season == true
    and db.stays.row(learner_id) is some(stay)
    and stay.arrival is :checked_in
    and tonight < stay.leaves_on
}

// What makes a suggestion right: its learner is waiting, and its teacher could teach them. Nobody
// else who could, and who has room once these wishes are served, is overlooked. It's queued just if
// it has no teacher though somebody could teach it, and its learner has another night.
pub spec fn is_suggestion(db: State, tonight: Date, served: [Pair], pair: Pair) -> Bool {
  wish = db.wishes.row((pair.sight_id, pair.learner_id)) else return false
  stay = db.stays.row(pair.learner_id) else return false
  is_waiting(db, tonight, pair.sight_id, pair.learner_id)
    and (if pair.teacher_id is some(chosen) {
      could_teach(db, tonight, pair.sight_id, chosen) and not wish.passed_over.has(chosen)
    })
    and (every id: Text {
      if could_teach(db, tonight, pair.sight_id, id)
          and not wish.passed_over.has(id)
          and room_after(db, tonight, served, id) > 0 {
        pair.teacher_id is some(chosen)
          and db.stays.row(chosen) is some(first)
          and db.stays.row(id) is some(other)
          and first.leaves_on <= other.leaves_on
      }
    })
    and pair.is_queued
      == (pair.teacher_id is none
        and stay.leaves_on.day_number() > tonight.day_number() + 1
        and any id: Text {
          could_teach(db, tonight, pair.sight_id, id) and not wish.passed_over.has(id)
        })
}

spec fn could_teach(db: State, tonight: Date, sight_id: Str, id: Str) -> Bool {
  db.lessons.row((sight_id, id)) is some(lesson)
    and lesson.steps <= 3
    and db.stays.row(id) is some(stay)
    and stay.arrival is :checked_in
    and tonight < stay.leaves_on
    and stay.will_teach
}

pub data Teacher { id: Text, leaves_on: Date, steps: Size }

// Returns the guests who may be suggested for a sight, whether or not they're full.
pub fn teachers(db: State, tonight: Date, sight_id: Str) -> List<Teacher> {
  claim are_teachers(db, tonight, sight_id, result)

  db.guests_here(tonight).filter_map(id => as_teacher(db, sight_id, id))
}

spec fn are_teachers(db: State, tonight: Date, sight_id: Str, listed: [Teacher]) -> Bool {
  (every teacher in listed {
    could_teach(db, tonight, sight_id, teacher.id)
      and db.stays.row(teacher.id)?.leaves_on == teacher.leaves_on
  })
    and every id: Text {
      if could_teach(db, tonight, sight_id, id) {
        any teacher in listed { teacher.id == id }
      }
    }
}

fn as_teacher(db: State, sight_id: Str, id: Str) -> Teacher? {
  lesson = try db.lessons.get((sight_id, id))
  stay = try db.stays.get(id)
  if lesson.steps > furthest_teacher or not stay.will_teach { return none }
  Teacher { id, leaves_on: stay.leaves_on, steps: lesson.steps }
}

// A sight's teachers. Most wishes go to the same few, so those are kept until they're all full.
type Rota { everyone: List<Teacher>, first_choices: List<Teacher> }

// They're among those offered, and nobody with room leaves before them. There's one if anyone who
// is offered has room.
spec fn are_soonest(chosen: [Teacher], offered: [Teacher], rooms: Rooms) -> Bool {
  (every teacher in chosen { offered.has(teacher) }) and every other in offered {
    if has_room(rooms, other.id) {
      not chosen.is_empty() and every teacher in chosen { teacher.leaves_on <= other.leaves_on }
    }
  }
}

fn Rota.new(take everyone: List<Teacher>, rooms: Rooms) -> Rota {
  Rota { first_choices: best_of(everyone, rooms), everyone }
}

// Returns the guest who should teach this wish, or none if no guest with room can.
fn Rota.suggest(edit self, wish: Wish, rooms: Rooms) -> Teacher? {
  proved require are_soonest(@first_choices, @everyone, rooms)
  claim are_soonest(@first_choices, @everyone, rooms) and identical(@everyone, old @everyone)
  claim if result is some(chosen) {
    @everyone.has(chosen) and not wish.passed_over.has(chosen.id) and has_room(rooms, chosen.id)
  }

  // Nobody who could teach and has room is overlooked, or leaves before the one who is chosen.
  claim every other in @everyone {
    if not wish.passed_over.has(other.id) and has_room(rooms, other.id) {
      result is some(chosen) and chosen.leaves_on <= other.leaves_on
    }
  }

  if @first_choices.is_empty() { return none }
  if not @first_choices.any(it => has_room(rooms, it.id)) {
    @first_choices = best_of(@everyone, rooms)
  }

  if wish.passed_over.is_empty() { return take_turn(@first_choices, wish.turn, rooms) }
  offered = @everyone.filter(it => not wish.passed_over.has(it.id))
  take_turn(best_of(offered, rooms), wish.turn, rooms)
}

// Of those with room who leave soonest, returns the ones who are nearest the guide, along with
// their equals who are full.
fn best_of(offered: [Teacher], rooms: Rooms) -> List<Teacher> {
  claim are_soonest(result, offered, rooms)
  claim result.is_empty() or any teacher in result { has_room(rooms, teacher.id) }

  best = offered.filter(it => has_room(rooms, it.id)).min_by(it => (it.leaves_on, it.steps))
    else return []
  offered.filter(it => it.leaves_on == best.leaves_on and it.steps == best.steps)
}

// A wish's own turn fixes the order in which it tries its teachers. If that went by who is busiest,
// or counted only those with room, one guest's lesson could change another's teacher.
fn take_turn(equals: [Teacher], turn: Size, rooms: Rooms) -> Teacher? {
  claim if result is some(chosen) {
    equals.has(chosen) and has_room(rooms, chosen.id)
  } else {
    every teacher in equals { not has_room(rooms, teacher.id) }
  }

  // Counting again without a full teacher keeps all their turns from going to the next in line.
  var untried = List.filled_by(equals.size, at => at)
  while not untried.is_empty() {
    invariant every at in untried { 0 <= at < equals.size }
    invariant every at, teacher in equals { untried.has(at) or not has_room(rooms, teacher.id) }

    teacher = equals[untried.remove(turn % untried.size)]
    if has_room(rooms, teacher.id) { return teacher }
  }

  none
}
