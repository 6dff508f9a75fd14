// Chooses a teacher for each wish. Suggestions are never saved, but worked out whenever they're
// asked for, so none can outlast a guest's stay.
//
// `pairs` takes the wishes in serving order, and gives each a teacher who still has room. Each of
// those three things has a file in matching/, and so do the definitions that the claims use.
import time { Date }
import ../share/sky { furthest_teacher }
import ./rows { Wish }
import ./state { State }
import ./stay_life { Stay }

part matching/serving_order, matching/rooms, matching/teachers, matching/spec

// A wish that could be granted tonight. If it has no teacher and isn't queued, it's for the guide.
pub data Pair { sight_id: Text, learner_id: Text, teacher_id: Text?, is_queued: Bool }

pub fn Pair.includes(self, guest_id: Str) -> Bool {
  @learner_id == guest_id or @teacher_id == guest_id
}

// Returns a pair for each wish of a guest who is here, in the order that they're served.
pub fn pairs(db: State, tonight: Date) -> List<Pair> {
  // These are the brief's own two rules.
  claim every pair in result {
    if pair.teacher_id is some(id) {
      db.lessons.row((pair.sight_id, id)) is some(lesson) and lesson.steps <= 3
    }
  }

  claim every pair in result {
    if pair.teacher_id is some(id) { db.stays.row(id) is some(stay) and tonight < stay.leaves_on }
  }

  // Nobody is paired unless a guide has checked them in for this stay.
  claim every pair in result {
    db.stays.row(pair.learner_id)?.arrival == :checked_in
      and if pair.teacher_id is some(id) { db.stays.row(id)?.arrival == :checked_in }
  }

  // Nobody is suggested for more lessons than their limit leaves.
  claim every id: Text {
    is_within_limit(db, tonight, id, result.count(it => it.teacher_id == id))
  }

  // Those who leave soonest are served first, and then the older wish.
  claim every i in 1..result.size { not is_served_before(db, result[i], result[i - 1]) }

  // Each pair is right for the room that teachers had when its wish was served, so none is held
  // back for a later wish.
  claim every i, pair in result { is_suggestion(db, tonight, result[..i], pair) }

  // It's still right for the room that's left at the end. That says less, but needs no position, so
  // it's the claim that holds up when access.stet and plans.stet filter the pairs and sort them.
  claim every pair in result { is_suggestion(db, tonight, result, pair) }

  // No wish is served twice, or left out.
  claim every i, pair in result { not has_pair(result[..i], pair.sight_id, pair.learner_id) }
  claim every sight_id: Text, learner_id: Text {
    if is_waiting(db, tonight, sight_id, learner_id) { has_pair(result, sight_id, learner_id) }
  }

  in_season = db.sights.all().keys().filter(id => db.sights.get(id)?.is_in_season == true)
  var rooms = rooms_at_first(db, tonight)
  var rotas = in_season.map(id => Rota(teachers(db, tonight, id), rooms))
  var found = List<Pair>()
  requests = serving_order(db, tonight, in_season)
  for done, request in requests {
    invariant found.size == done and every i, pair in found {
      pair.sight_id == in_season[requests[i].sight_at] and pair.learner_id == requests[i].learner_id
    }

    invariant every i, pair in found { is_suggestion(db, tonight, found[..i], pair) }
    invariant every pair in found { is_suggestion(db, tonight, found, pair) }
    invariant every id: Text {
      is_within_limit(db, tonight, id, found.count(it => it.teacher_id == id))
    }

    invariant every id: Text {
      if db.is_here(id, tonight) {
        rooms.get(id) == room(db, tonight, id, found.count(it => it.teacher_id == id))
      }
    }

    invariant rotas.size == in_season.size and every at, rota in rotas {
      are_teachers(db, tonight, in_season[at], rota.everyone)
        and are_soonest(rota.first_choices, rota.everyone, rooms)
    }

    Request { sight_at, learner_id, leaves_on, wish } = request
    teacher_id = rotas[sight_at].suggest(wish, rooms)?.id
    if teacher_id is some(id) { rooms[id] -= 1 }
    is_queued = teacher_id is none
      and time.days_between(tonight, leaves_on) > 1
      and rotas[sight_at].everyone.any(it => not wish.passed_over.has(it.id))
    found.push(Pair { sight_id: in_season[sight_at], learner_id, teacher_id, is_queued })
  }

  prove every request in requests {
    has_pair(found, in_season[request.sight_at], request.learner_id)
  }

  prove every at in 0..in_season.size, id: Text {
    if is_waiting(db, tonight, in_season[at], id) { has_pair(found, in_season[at], id) }
  }

  found
}

// Changing a name moves nobody, since the pairs and the queue don't depend on anyone's.
pub proof fn pairs_ignore_names(db: State, other: State, tonight: Date) {
  claim identical(pairs(State { ..db, names: other.names }, tonight), pairs(db, tonight))
}
