// What there is to do tonight.
import time { Date }
import server/backend { Now, Staff, User }
import ./access
import ./account { name_of }
import ./matching { Pair }
import ./sights { ListedSight }
import ./state { State }

pub data Partner { key id: Text, name: Text, leaves_on: Date, spot: Text }

// If there's no teacher, it's for the guide. `has_passed_over` is only told to the learner.
pub data Meeting { sight: ListedSight, learner: Partner, teacher: Partner?, has_passed_over: Bool }

// Returns the meetings that the user may see, beginning with the learners who leave soonest.
fn meetings(db: State, user_id: Str, rank: Int, tonight: Date) -> List<Meeting> {
  pairs = access.pairs(db, user_id, rank, tonight)
  pairs.map(pair => Meeting {
    sight: ListedSight(pair.sight_id, sights.find(db, pair.sight_id)),
    learner: partner(db, user_id, rank, pair.learner_id, pairs),
    teacher: pair.teacher_id.map(id => partner(db, user_id, rank, id, pairs)),
    has_passed_over: pair.learner_id == user_id
      and db.wishes.get((pair.sight_id, user_id)) is some(wish)
      and not wish.passed_over.is_empty(),
  })
}

fn partner(db: State, user_id: Str, rank: Int, id: Str, pairs: [Pair]) -> Partner {
  stay = db.stays.get(id) else panic("only guests who are here are paired")
  spot = access.spot(db, user_id, rank, id, tonights_pairs: pairs)
  Partner { id, name: name_of(db, id), leaves_on: stay.leaves_on, spot }
}

pub data GuestPlan { learning: List<Meeting>, teaching: List<Meeting> }

export query for_guest(user: User, db: State, now: Now) -> GuestPlan {
  all = meetings(db, user.id, user.role, db.tonight(now))
  GuestPlan {
    learning: all.filter(it => it.learner.id == user.id),
    teaching: all.filter(it => it.teacher?.id == user.id),
  }
}

pub data GuidePlan {
  waiting: List<Meeting>,
  paired: List<Meeting>,
  fading: List<Text>,  // The names of the sights whose teachers all leave in the morning.
  guests_here: Int,
  has_time_zone: Bool,
}

export query for_guide(guide: Staff, db: State, now: Now) -> GuidePlan {
  tonight = db.tonight(now)
  all = meetings(db, guide.id, guide.role, tonight)
  fading = db.sights.all()
    .to_list()
    .filter(((id, sight)) => sight.is_in_season and is_fading(db, id, tonight))
  GuidePlan {
    waiting: all.filter(it => it.teacher is none),
    paired: all.filter(it => it.teacher is not none),
    fading: fading.map(((_, sight)) => Text(sight.details.name)),
    guests_here: db.guests_here(tonight).size,
    has_time_zone: db.time_zone is not none,
  }
}

fn is_fading(db: State, sight_id: Str, tonight: Date) -> Bool {
  last_departure = matching.teachers(db, tonight, sight_id).map(it => it.leaves_on).max()
  last_departure is some(day) and time.days_between(tonight, day) == 1
}
