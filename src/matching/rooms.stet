// A guest's room is how many more lessons they may be suggested for tonight. spec.stet defines it,
// and this keeps count of it while wishes are served. It only ever goes down, and can be below 0.
part of matching

// The room of each guest who is here.
type Rooms = Map<Text, Int>

fn rooms_at_first(db: State, tonight: Date) -> Rooms {
  claim every id: Text {
    if db.is_here(id, tonight) { result.get(id) == room(db, tonight, id, 0) }
  }

  Map.of(db.guests_here(tonight), id => {
    (id, saved_stay(db, id).lesson_limit - db.lessons_given(id, tonight))
  })
}

fn has_room(rooms: Rooms, id: Str) -> Bool { rooms.get(id) is some(left) and left > 0 }
