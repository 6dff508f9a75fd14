// The people through whom a sight has been passed down.
import time { Date }
import server/backend { Now, User }
import ./access
import ./naming { name_of }
import ./sights
import ./state { State }

// One lesson, which joins a teacher to a learner. `is_here` and `is_mine` are about the learner.
pub data Link {
  key learner_id: Text,
  learner: Text,
  teacher_id: Text,
  teacher: Text,
  steps: Size,
  night: Date,
  is_here: Bool,
  is_mine: Bool,
  may_undo: Bool,
}

export query may_see(user: User, db: State) -> Bool {
  access.may_see_drawings(db, user.id, user.role)
}

// Those nearest the guide come first, and among those the newest. There are none for a user who may
// not see drawings.
export query of(user: User, db: State, now: Now, sight_id: Text) -> List<Link> {
  claim succeeds == (db.sights.row(sight_id) is not none)

  // Every lesson is drawn, whether or not its guests are still here.
  claim every learner_id: Text {
    if succeeds
        and (access.is_guide(user.role) or db.has_been_checked_in(user.id))
        and db.lessons.row((sight_id, learner_id)) is not none {
      any link in result { link.learner_id == learner_id }
    }
  }

  claim if succeeds {
    every link in result {
      is_as_saved(db, sight_id, link)
        and link.is_here == db.is_here(link.learner_id, db.tonight(now))
    }
  }

  _ = sights.find(db, sight_id)
  if not access.may_see_drawings(db, user.id, user.role) { return [] }
  tonight = db.tonight(now)
  links = db.lessons.all().under(sight_id).to_list().map(((key, lesson)) => Link {
    learner_id: key.1,
    learner: name_of(db, key.1),
    teacher_id: lesson.teacher_id,
    teacher: name_of(db, lesson.teacher_id),
    steps: lesson.steps,
    night: lesson.night,
    is_here: db.is_here(key.1, tonight),
    is_mine: key.1 == user.id,
    may_undo: access.undo_refusal(db, user.id, user.role, key, lesson, tonight) is none,
  })

  links.sorted_by(link => (link.steps, -link.night.day_number(), link.learner[..]))
}

spec fn is_as_saved(db: State, sight_id: Str, link: Link) -> Bool {
  lesson = db.lessons.row((sight_id, link.learner_id)) else return false
  link.teacher_id == lesson.teacher_id
    and link.steps == lesson.steps
    and link.night == lesson.night
    and (if db.names.row(link.learner_id) is some(name) { link.learner == name })
    and (if db.names.row(link.teacher_id) is some(name) { link.teacher == name })
}
