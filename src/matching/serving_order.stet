// The order in which wishes are served: first those of the learners who leave soonest, and then the
// older wish.
part of matching

// A wish of a guest who is here. `sight_at` is a position in the list of sights.
data Request { sight_at: Size, learner_id: Text, leaves_on: Date, wish: Wish }

fn serving_order(db: State, tonight: Date, sight_ids: [Text]) -> List<Request> {
  claim every request in result { is_open(db, tonight, sight_ids, request) }
  claim every at in 0..sight_ids.size, learner_id: Text {
    if db.is_here(learner_id, tonight) and db.wishes.row((sight_ids[at], learner_id)) is not none {
      has_request(result, at, learner_id)
    }
  }

  claim are_distinct(result)
  claim every i in 1..result.size {
    (result[i - 1].leaves_on, result[i - 1].wish.number)
      <= (result[i].leaves_on, result[i].wish.number)
  }

  var requests = List<Request>()
  here = stays_here(db, tonight)
  for learner_id, stay in here {
    invariant every request in requests {
      is_open(db, tonight, sight_ids, request) and not _rest.has(request.learner_id)
    }

    invariant are_distinct(requests)
    invariant every at in 0..sight_ids.size, id: Text {
      if here.has(id) and not _rest.has(id) and db.wishes.row((sight_ids[at], id)) is not none {
        has_request(requests, at, id)
      }
    }

    spec earlier = requests
    for sight_at, sight_id in sight_ids {
      invariant every request in earlier { requests.has(request) }
      invariant every request in requests {
        is_open(db, tonight, sight_ids, request)
          and (earlier.has(request)
            or (request.learner_id == learner_id and request.sight_at < sight_at))
      }

      invariant are_distinct(requests)
      invariant every at in 0..sight_at {
        if db.wishes.row((sight_ids[at], learner_id)) is not none {
          has_request(requests, at, learner_id)
        }
      }

      wish = db.wishes.get((sight_id, learner_id)) else continue
      requests.push(Request { sight_at, learner_id, leaves_on: stay.leaves_on, wish })
    }
  }

  // Only wishes from before there were numbers can tie. Those stay in order of guest and sight.
  requests.sort_by(it => (it.leaves_on, it.wish.number))
  requests
}

fn stays_here(db: State, tonight: Date) -> Map<Text, Stay> {
  claim every id: Text {
    result.get(id) == if db.is_here(id, tonight) { db.stays.row(id) } else { none }
  }

  Map.of(db.guests_here(tonight), id => (id, saved_stay(db, id)))
}

fn saved_stay(db: State, id: Str) -> Stay {
  db.stays.get(id) else panic("a guest who is here has a stay")
}

// ## For the claims above

spec fn is_open(db: State, tonight: Date, sight_ids: [Text], request: Request) -> Bool {
  request.sight_at < sight_ids.size
    and db.is_here(request.learner_id, tonight)
    and db.stays.row(request.learner_id)?.leaves_on == request.leaves_on
    and db.wishes.row((sight_ids[request.sight_at], request.learner_id)) == request.wish
}

spec fn has_request(requests: [Request], sight_at: Int, learner_id: Str) -> Bool {
  any request in requests {
    request.sight_at == sight_at and request.learner_id == learner_id
  }
}

spec fn are_distinct(requests: [Request]) -> Bool {
  requests.all_distinct(it => (it.sight_at, it.learner_id))
}
