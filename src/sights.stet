// The guide's list of things to find in the sky.
import calls { Edit, Seen }
import time { Date }
import server/backend { Now, Staff, Tx, User }
import ../share/isolation { isolated }
import ../share/sky { Details }
import ./naming
import ./rows { Sight }
import ./state { State }

pub data ListedSight { key id: Text, details: Details, is_in_season: Bool }

pub fn ListedSight.new(id: Str, sight: Sight) -> ListedSight {
  ListedSight { id, details: sight.details, is_in_season: sight.is_in_season }
}

// Everyone who is signed in may see every sight.
pub fn find(db: State, id: Str) -> Sight {
  db.sights.get(id) else fail calls.not_found("That sight is no longer on the list.")
}

// Where the user stands with a sight.
pub type Progress = unlearned | wished | learned

// A sight, with what can change harmlessly. `knowing` and `waiting` count the guests who are here.
pub data Summary {
  sight: ListedSight,
  progress: Progress,
  knowing: Int,
  waiting: Int,
  lessons: Int,
}

fn summarize(db: State, user: User, id: Str, tonight: Date) -> Summary {
  here = db.guests_here(tonight)
  Summary {
    sight: ListedSight(id, find(db, id)),
    progress: progress(db.lessons.has((id, user.id)), db.wishes.has((id, user.id))),
    knowing: here.count(guest_id => db.lessons.has((id, guest_id))),
    waiting: here.count(guest_id => db.wishes.has((id, guest_id))),
    lessons: db.lessons.count_under(id),
  }
}

table progress(has_lesson: Bool, has_wish: Bool) -> Progress {
  true  | _     => :learned
  false | true  => :wished
  false | false => :unlearned
}

export query one(user: User, db: State, now: Now, id: Text) -> Summary {
  summarize(db, user, id, db.tonight(now))
}

// Those in season come first, in the order that they were added.
export query list(user: User, db: State, now: Now) -> List<Summary> {
  tonight = db.tonight(now)
  summaries = db.sights.all().keys().map(id => summarize(db, user, id, tonight))
  summaries.sorted_by(it => not it.sight.is_in_season)
}

export mutation add(_: Staff, edit db: State, edit tx: Tx, details: Details) -> Text {
  id = tx.new_id()
  check_new_name(db, id, details.name)
  db.sights.insert(id, Sight { details })
  id
}

export mutation update(_: Staff, edit db: State, id: Text, change: Edit<Details>) -> Details {
  sight = find(db, id)
  details = change.over(sight.details)
  if details.name != sight.details.name { check_new_name(db, id, details.name) }
  db.sights.put(id, Sight { ..sight, details })
  details
}

export mutation set_in_season(_: Staff, edit db: State, id: Text, is_in_season: Bool) {
  sight = find(db, id)
  db.sights.put(id, Sight { ..sight, is_in_season })
}

export mutation remove(_: Staff, edit db: State, seen: Seen<ListedSight>) {
  id = seen.value.id
  seen.check_unchanged(ListedSight(id, find(db, id)))
  if db.lessons.count_under(id) > 0 {
    fail calls.invalid("Guests have learned this, so it stays. Mark it as out of season instead.")
  }

  for key in db.wishes.all().under(id).keys() { db.wishes.remove(key) }
  db.last_turns.remove(id)
  db.sights.remove(id)
}

fn check_new_name(db: State, id: Str, name: Str) {
  naming.check_is_fit(name)

  // Two sights with one name would split its guests between two drawings.
  holders = db.sights.all_with_key(it => it.name_key, naming.key(name)).to_list()
  (_, holder) = holders.first_where(it => it.0 != id) else return
  fail calls.invalid("{isolated(holder.details.name)} is already on the list.", field: "name")
}
