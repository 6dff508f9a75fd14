// Chooses a teacher for each wish. Suggestions are never saved, but worked out whenever they're
// asked for, so none can outlast a guest's stay.
import time { Date }
import ../share/sky { furthest_teacher }
import ./rows { Wish }
import ./state { State }

// A wish that could be granted tonight. If it has no teacher, it's for the guide.
pub data Pair { sight_id: Text, learner_id: Text, teacher_id: Text? }

pub fn Pair.includes(self, guest_id: Str) -> Bool {
  @learner_id == guest_id or @teacher_id == guest_id
}

// Returns a pair for each wish of a guest who is here, beginning with the guests who leave soonest.
pub fn pairs(db: State, tonight: Date) -> List<Pair> {
  // These are the brief's own two rules.
  claim every pair in result {
    if pair.teacher_id is some(id) {
      db.lessons.row((pair.sight_id, id)) is some(lesson) and lesson.steps <= 3
    }
  }

  claim every pair in result {
    if pair.teacher_id is some(id) { db.stays.row(id) is some(stay) and tonight < stay.leaves_on }
  }

  // Nobody is paired unless a guide has checked them in for this stay.
  claim every pair in result {
    db.stays.row(pair.learner_id)?.arrival == :checked_in
      and if pair.teacher_id is some(id) { db.stays.row(id)?.arrival == :checked_in }
  }

  claim every pair in result {
    is_suggestion(db, tonight, pair.sight_id, pair.learner_id, pair.teacher_id)
  }

  // No wish is left out.
  claim every sight_id: Text, learner_id: Text {
    if is_waiting(db, tonight, sight_id, learner_id) { has_pair(result, sight_id, learner_id) }
  }

  in_season = db.sights.all().keys().filter(id => db.sights.get(id)?.is_in_season == true)
  rotas = in_season.map(id => Rota(teachers(db, tonight, id)))
  var found = List<Pair>()
  here = db.guests_here(tonight)
  for done, learner_id in here {
    invariant every id in here[..done], sight_id in in_season {
      if db.wishes.row((sight_id, id)) is not none { has_pair(found, sight_id, id) }
    }

    spec earlier = found
    for at, sight_id in in_season {
      invariant every pair in earlier { found.has(pair) }
      invariant every id in in_season[..at] {
        if db.wishes.row((id, learner_id)) is not none { has_pair(found, id, learner_id) }
      }

      wish = db.wishes.get((sight_id, learner_id)) else continue
      found.push(Pair { sight_id, learner_id, teacher_id: rotas[at].suggest(wish)?.id })
    }
  }

  found
}

pub spec fn has_pair(found: [Pair], sight_id: Str, learner_id: Str) -> Bool {
  any pair in found { pair.sight_id == sight_id and pair.learner_id == learner_id }
}

// A guest is waiting if they're here, and have a wish for a sight that's in season.
pub spec fn is_waiting(db: State, tonight: Date, sight_id: Str, learner_id: Str) -> Bool {
  db.wishes.row((sight_id, learner_id)) is not none
    and db.sights.row(sight_id)?.is_in_season == true
    and db.stays.row(learner_id) is some(stay)
    and stay.arrival is :checked_in
    and tonight < stay.leaves_on
}

// What makes a suggestion right: its learner is waiting, its teacher could teach them, and nobody
// else who could leaves sooner. It has no teacher only if nobody could.
pub spec fn is_suggestion(
  db: State,
  tonight: Date,
  sight_id: Str,
  learner_id: Str,
  teacher_id: Text?,
) -> Bool {
  wish = db.wishes.row((sight_id, learner_id)) else return false
  is_waiting(db, tonight, sight_id, learner_id)
    and (if teacher_id is some(chosen) {
      could_teach(db, tonight, sight_id, chosen) and not wish.passed_over.has(chosen)
    })
    and every id: Text {
      if could_teach(db, tonight, sight_id, id) and not wish.passed_over.has(id) {
        teacher_id is some(chosen)
          and db.stays.row(chosen) is some(first)
          and db.stays.row(id) is some(other)
          and first.leaves_on <= other.leaves_on
      }
    }
}

spec fn could_teach(db: State, tonight: Date, sight_id: Str, id: Str) -> Bool {
  db.lessons.row((sight_id, id)) is some(lesson)
    and lesson.steps <= 3
    and db.stays.row(id) is some(stay)
    and stay.arrival is :checked_in
    and tonight < stay.leaves_on
    and stay.will_teach
}

pub data Teacher { id: Text, leaves_on: Date, steps: Size }

// Returns the guests who may be suggested for a sight.
pub fn teachers(db: State, tonight: Date, sight_id: Str) -> List<Teacher> {
  claim every teacher in result {
    could_teach(db, tonight, sight_id, teacher.id)
      and db.stays.row(teacher.id)?.leaves_on == teacher.leaves_on
  }

  claim every id: Text {
    if could_teach(db, tonight, sight_id, id) {
      any teacher in result { teacher.id == id }
    }
  }

  db.guests_here(tonight).filter_map(id => as_teacher(db, sight_id, id))
}

fn as_teacher(db: State, sight_id: Str, id: Str) -> Teacher? {
  lesson = try db.lessons.get((sight_id, id))
  stay = try db.stays.get(id)
  if lesson.steps > furthest_teacher or not stay.will_teach { return none }
  Teacher { id, leaves_on: stay.leaves_on, steps: lesson.steps }
}

// A sight's teachers. Most wishes go to the same few, so those are found once.
type Rota { everyone: List<Teacher>, first_choices: List<Teacher> }
  claim are_soonest(@first_choices, @everyone)

// They're among those offered, and nobody leaves before them. There's one if anyone is offered.
spec fn are_soonest(chosen: [Teacher], offered: [Teacher]) -> Bool {
  chosen.is_empty() == offered.is_empty() and every teacher in chosen {
    offered.has(teacher) and every other in offered { teacher.leaves_on <= other.leaves_on }
  }
}

fn Rota.new(take everyone: List<Teacher>) -> Rota {
  Rota { first_choices: best_of(everyone), everyone }
}

// Returns the guest who should teach this wish, or none if no guest can.
fn Rota.suggest(self, wish: Wish) -> Teacher? {
  claim if result is some(chosen) {
    @everyone.has(chosen) and not wish.passed_over.has(chosen.id)
  }

  // Nobody who could teach is overlooked, or leaves before the one who is chosen.
  claim every other in @everyone {
    if not wish.passed_over.has(other.id) {
      result is some(chosen) and chosen.leaves_on <= other.leaves_on
    }
  }

  if wish.passed_over.is_empty() { return take_turn(@first_choices, wish.turn) }
  take_turn(best_of(@everyone.filter(it => not wish.passed_over.has(it.id))), wish.turn)
}

// Of those who leave soonest, returns the ones who are nearest the guide.
fn best_of(offered: [Teacher]) -> List<Teacher> {
  claim are_soonest(result, offered)

  first_day = offered.map(it => it.leaves_on).min() else return []
  soonest = offered.filter(it => it.leaves_on == first_day)
  fewest_steps = soonest.map(it => it.steps).min()
  soonest.filter(it => it.steps == fewest_steps)
}

// Going by a wish's own turn, and not by who is busiest, keeps one guest's lesson from changing
// another's teacher.
fn take_turn(equals: [Teacher], turn: Size) -> Teacher? {
  if equals.is_empty() { return none }
  equals[turn % equals.size]
}
