// What the pairs have to be, in the rules' own words. Only claims use these, and they call none of
// the matcher's code, so that one slip can't change both.
part of matching

// What makes a suggestion right: its learner is waiting, and its teacher could teach them. Nobody
// else who could, and who has room once these wishes are served, is overlooked. It's queued just if
// it has no teacher though somebody could teach it, and its learner has another night.
pub spec fn is_suggestion(db: State, tonight: Date, served: [Pair], pair: Pair) -> Bool {
  wish = db.wishes.row((pair.sight_id, pair.learner_id)) else return false
  stay = db.stays.row(pair.learner_id) else return false
  is_waiting(db, tonight, pair.sight_id, pair.learner_id)
    and (if pair.teacher_id is some(chosen) {
      could_teach(db, tonight, pair.sight_id, chosen) and not wish.passed_over.has(chosen)
    })
    and (every id: Text {
      if could_teach(db, tonight, pair.sight_id, id)
          and not wish.passed_over.has(id)
          and room(db, tonight, id, served.count(it => it.teacher_id == id)) > 0 {
        pair.teacher_id is some(chosen)
          and db.stays.row(chosen) is some(first)
          and db.stays.row(id) is some(other)
          and first.leaves_on <= other.leaves_on
      }
    })
    and pair.is_queued
      == (pair.teacher_id is none
        and stay.leaves_on.day_number() > tonight.day_number() + 1
        and any id: Text {
          could_teach(db, tonight, pair.sight_id, id) and not wish.passed_over.has(id)
        })
}

// A guest is waiting if they're here, and have a wish for a sight that's in season.
pub spec fn is_waiting(db: State, tonight: Date, sight_id: Str, learner_id: Str) -> Bool {
  db.wishes.row((sight_id, learner_id)) is not none
    and db.sights.row(sight_id)?.is_in_season == true
    and db.stays.row(learner_id) is some(stay)
    and stay.arrival is :checked_in
    and tonight < stay.leaves_on
}

spec fn could_teach(db: State, tonight: Date, sight_id: Str, id: Str) -> Bool {
  db.lessons.row((sight_id, id)) is some(lesson)
    and lesson.steps <= 3
    and db.stays.row(id) is some(stay)
    and stay.arrival is :checked_in
    and tonight < stay.leaves_on
    and stay.will_teach
}

// What a guest's limit leaves, after the lessons that they've given tonight and those that they're
// suggested for. Someone with no stay has none.
spec fn room(db: State, tonight: Date, id: Str, suggested: Int) -> Int {
  limit: Int = db.stays.row(id)?.lesson_limit else 0
  limit - db.lessons_given(id, tonight) - suggested
}

pub spec fn is_within_limit(db: State, tonight: Date, id: Str, suggested: Int) -> Bool {
  suggested == 0 or room(db, tonight, id, suggested) >= 0
}

spec fn is_served_before(db: State, one: Pair, other: Pair) -> Bool {
  (some(stay), some(other_stay)) =
    (db.stays.row(one.learner_id), db.stays.row(other.learner_id)) else return false
  wish = db.wishes.row((one.sight_id, one.learner_id)) else return false
  other_wish = db.wishes.row((other.sight_id, other.learner_id)) else return false
  stay.leaves_on < other_stay.leaves_on
    or (stay.leaves_on == other_stay.leaves_on and wish.number < other_wish.number)
}

pub spec fn has_pair(found: [Pair], sight_id: Str, learner_id: Str) -> Bool {
  any pair in found { pair.sight_id == sight_id and pair.learner_id == learner_id }
}
