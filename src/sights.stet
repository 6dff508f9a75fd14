// The guide's list of things to find in the sky.
import calls
import unicode
import server/backend { Staff, Tx, User }
import ../share/sky { Details }
import ./rows { Sight }
import ./state { State }

pub data ListedSight { key id: Text, details: Details, is_in_season: Bool }

fn ListedSight.new(id: Str, sight: Sight) -> ListedSight {
  ListedSight { id, details: sight.details, is_in_season: sight.is_in_season }
}

// They're in the order that they were added.
export query list(_: User, db: State) -> List<ListedSight> {
  db.sights.all().map(row => ListedSight(row.key(), row.value()))
}

export mutation add(_: Staff, edit db: State, edit tx: Tx, details: Details) -> Text {
  id = tx.new_id()
  check_name_is_free(db, id, details.name)
  db.sights.insert(id, Sight { details })
  id
}

// Two sights with one name would split its guests between two drawings.
fn check_name_is_free(db: State, id: Str, name: Str) {
  (holder_id, holder) = db.sights.find(it => it.name, unicode.name_key(name)) else return
  if holder_id != id {
    fail calls.invalid("{holder.details.name} is already on the list.", field: "name")
  }
}
