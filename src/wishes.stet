// What each guest would like to learn.
import calls
import server/backend { Tx }
import ../share/isolation { isolated }
import ./access
import ./rows { Wish }
import ./sights
import ./state { State }

export mutation make(edit db: State, edit tx: Tx, sight_id: Text) {
  claim succeeds
    == (not access.is_guide(tx.role)
      and db.sights.row(sight_id)?.is_in_season == true
      and db.is_booked(tx.user_id, db.tonight(tx.now))
      and db.lessons.row((sight_id, tx.user_id)) is none)
  claim if succeeds { db.wishes.row((sight_id, tx.user_id)) is not none }

  access.check_is_guest(tx.role)
  sight = sights.find(db, sight_id)
  if not sight.is_in_season {
    fail calls.invalid("{isolated(sight.details.name)} is out of season.")
  }

  if not db.is_booked(tx.user_id, db.tonight(tx.now)) { fail access.needs_stay() }

  key = (sight_id, tx.user_id)
  if db.lessons.has(key) { fail calls.invalid("You've already learned this.") }
  if db.wishes.has(key) { return }
  turn = (db.last_turns.get(sight_id) else 0) + 1
  db.last_turns.put(sight_id, turn)
  db.last_wish_number += 1
  db.wishes.insert(key, Wish { turn, number: db.last_wish_number })
}

export mutation drop(edit db: State, edit tx: Tx, sight_id: Text) {
  db.wishes.remove((sight_id, tx.user_id))
}

// For a learner who can't find their suggested teacher, or would rather ask another.
export mutation pass_over(edit db: State, edit tx: Tx, sight_id: Text, teacher_id: Text) {
  var wish = find(db, sight_id, tx.user_id)
  if wish.passed_over.has(teacher_id) or not db.lessons.has((sight_id, teacher_id)) { return }
  wish.passed_over.push(teacher_id)
  db.wishes.put((sight_id, tx.user_id), wish)
}

export mutation start_over(edit db: State, edit tx: Tx, sight_id: Text) {
  wish = find(db, sight_id, tx.user_id)
  db.wishes.put((sight_id, tx.user_id), Wish { ..wish, passed_over: [] })
}

fn find(db: State, sight_id: Text, guest_id: Text) -> Wish {
  db.wishes.get((sight_id, guest_id)) else fail calls.not_found("That's no longer on your list.")
}
