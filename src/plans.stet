// What there is to do tonight.
import time { Date }
import server/backend { Now, Staff, User }
import ./access
import ./matching { Pair, is_suggestion, is_waiting }
import ./naming { name_of }
import ./sights { ListedSight }
import ./state { State }

pub data Partner { key id: Text, name: Text, leaves_on: Date, spot: Text }

// If there's no teacher and it isn't queued, it's for the guide. `has_passed_over` is only told to
// the learner.
pub data Meeting {
  sight: ListedSight,
  learner: Partner,
  teacher: Partner?,
  is_queued: Bool,
  has_passed_over: Bool,
}

// The meeting is a right suggestion, and shows each guest under their own name and date.
spec fn is_right(db: State, tonight: Date, meeting: Meeting) -> Bool {
  all = matching.pairs(db, tonight)
  (any pair in all {
    is_for(meeting, pair) and is_suggestion(db, tonight, all, pair)
  })
    and is_as_saved(db, meeting.learner)
    and if meeting.teacher is some(teacher) { is_as_saved(db, teacher) }
}

spec fn is_as_saved(db: State, shown: Partner) -> Bool {
  db.stays.row(shown.id)?.leaves_on == shown.leaves_on
    and if db.names.row(shown.id) is some(name) { shown.name == name }
}

spec fn is_for(meeting: Meeting, pair: Pair) -> Bool {
  meeting.sight.id == pair.sight_id
    and meeting.learner.id == pair.learner_id
    and meeting.teacher?.id == pair.teacher_id
    and meeting.is_queued == pair.is_queued
}

spec fn has_meeting(listed: [Meeting], sight_id: Str, learner_id: Str) -> Bool {
  any meeting in listed {
    meeting.sight.id == sight_id and meeting.learner.id == learner_id
  }
}

// Returns the meetings that the user may see, in the order that their wishes are served.
pub fn meetings(db: State, user_id: Str, rank: Int, tonight: Date) -> List<Meeting> {
  claim every meeting in result { is_right(db, tonight, meeting) }
  claim every sight_id: Text, learner_id: Text {
    if is_waiting(db, tonight, sight_id, learner_id)
        and (access.is_guide(rank) or learner_id == user_id) {
      has_meeting(result, sight_id, learner_id)
    }
  }

  claim every pair in matching.pairs(db, tonight) {
    if pair.teacher_id == user_id {
      any meeting in result { is_for(meeting, pair) }
    }
  }

  claim every id: Text {
    matching.is_within_limit(db, tonight, id, result.count(it => it.teacher?.id == id))
  }

  claim every meeting in result {
    if meeting.has_passed_over { meeting.learner.id == user_id }
  }

  pairs = access.pairs(db, user_id, rank, tonight)
  shown = pairs.map(pair => Meeting {
    sight: listed_sight(db, pair.sight_id),
    learner: partner(db, user_id, rank, pair.learner_id, pair),
    teacher: pair.teacher_id.map(id => partner(db, user_id, rank, id, pair)),
    is_queued: pair.is_queued,
    has_passed_over: pair.learner_id == user_id
      and db.wishes.get((pair.sight_id, user_id)) is some(wish)
      and not wish.passed_over.is_empty(),
  })

  prove shown.size == pairs.size and every i, pair in pairs { is_for(shown[i], pair) }
  prove every id: Text {
    shown.count(it => it.teacher?.id == id) == pairs.count(it => it.teacher_id == id)
  } by {
    same_loads(shown, pairs, id)
  }

  shown
}

proof fn same_loads(shown: [Meeting], pairs: [Pair], id: Text) {
  require shown.size == pairs.size, every i, pair in pairs { is_for(shown[i], pair) }
  claim shown.count(it => it.teacher?.id == id) == pairs.count(it => it.teacher_id == id)

  if pairs.size > 0 { same_loads(shown[1..], pairs[1..], id) }
}

fn listed_sight(db: State, id: Str) -> ListedSight {
  ListedSight(id, db.sights.get(id) else panic("only sights on the list are paired"))
}

fn partner(db: State, user_id: Str, rank: Int, id: Str, pair: Pair) -> Partner {
  stay = db.stays.get(id) else panic("only guests who are here are paired")
  spot = access.spot(db, user_id, rank, id, pair: pair)
  Partner { id, name: name_of(db, id), leaves_on: stay.leaves_on, spot }
}

// Keeps each learner's meetings together, beginning with whoever leaves soonest.
fn by_learner(take listed: List<Meeting>) -> List<Meeting> {
  claim is_permutation(result, old listed) and result.size == (old listed).size

  listed.sort_by(it => (it.learner.leaves_on, it.learner.id[..], it.sight.id[..]))
  listed
}

pub data GuestPlan { learning: List<Meeting>, teaching: List<Meeting>, lessons_given: Int }

export query for_guest(user: User, db: State, now: Now) -> GuestPlan {
  claim succeeds and every meeting in result.learning {
    is_right(db, db.tonight(now), meeting) and meeting.learner.id == user.id
  }

  claim succeeds and every meeting in result.teaching {
    is_right(db, db.tonight(now), meeting) and meeting.teacher?.id == user.id
  }

  claim succeeds and every sight_id: Text {
    if is_waiting(db, db.tonight(now), sight_id, user.id) {
      has_meeting(result.learning, sight_id, user.id)
    }
  }

  claim succeeds and every meeting in result.teaching {
    if meeting.has_passed_over { meeting.learner.id == user.id }
  }

  claim succeeds and matching.is_within_limit(db, db.tonight(now), user.id, result.teaching.size)

  // A teacher is told of everyone who has been sent to them.
  claim succeeds and every pair in matching.pairs(db, db.tonight(now)) {
    if pair.teacher_id == user.id {
      any meeting in result.teaching { is_for(meeting, pair) }
    }
  }

  all = meetings(db, user.id, user.role, db.tonight(now))
  teaching = all.filter(it => it.teacher?.id == user.id)
  spec load = all.count(it => it.teacher?.id == user.id)
  prove teaching.size == load and matching.is_within_limit(db, db.tonight(now), user.id, load)
  GuestPlan {
    learning: by_learner(all.filter(it => it.learner.id == user.id)),
    teaching: by_learner(teaching),
    lessons_given: db.lessons_given(user.id, db.tonight(now)),
  }
}

pub data GuidePlan {
  waiting: List<Meeting>,
  queued: List<Meeting>,  // in serving order
  paired: List<Meeting>,
  fading: List<Text>,  // The names of the sights whose teachers all leave in the morning.
  guests_here: Int,
  has_time_zone: Bool,
}

export query for_guide(guide: Staff, db: State, now: Now) -> GuidePlan {
  claim succeeds and every meeting in result.waiting {
    is_right(db, db.tonight(now), meeting) and meeting.teacher is none and not meeting.is_queued
  }

  claim succeeds and every meeting in result.queued {
    is_right(db, db.tonight(now), meeting) and meeting.teacher is none and meeting.is_queued
  }

  claim succeeds and every meeting in result.paired {
    is_right(db, db.tonight(now), meeting) and meeting.teacher is not none
  }

  claim succeeds and every sight_id: Text, learner_id: Text {
    if access.is_guide(guide.role) and is_waiting(db, db.tonight(now), sight_id, learner_id) {
      has_meeting(result.waiting, sight_id, learner_id)
        or has_meeting(result.queued, sight_id, learner_id)
        or has_meeting(result.paired, sight_id, learner_id)
    }
  }

  // No wish is in two lists.
  claim succeeds and every meeting in result.queued {
    not has_meeting(result.waiting, meeting.sight.id, meeting.learner.id)
      and not has_meeting(result.paired, meeting.sight.id, meeting.learner.id)
  }

  claim succeeds and every meeting in result.waiting {
    not has_meeting(result.paired, meeting.sight.id, meeting.learner.id)
  }

  claim succeeds and every id: Text {
    matching.is_within_limit(
      db,
      db.tonight(now),
      id,
      result.paired.count(it => it.teacher?.id == id),
    )
  }

  tonight = db.tonight(now)
  all = meetings(db, guide.id, guide.role, tonight)
  fading = db.sights.all()
    .to_list()
    .filter(((id, sight)) => sight.is_in_season and is_fading(db, id, tonight))
  GuidePlan {
    waiting: by_learner(all.filter(it => it.teacher is none and not it.is_queued)),
    queued: all.filter(it => it.is_queued),
    paired: by_learner(all.filter(it => it.teacher is not none)),
    fading: fading.map(((_, sight)) => Text(sight.details.name)),
    guests_here: db.guests_here(tonight).size,
    has_time_zone: db.time_zone is not none,
  }
}

fn is_fading(db: State, sight_id: Str, tonight: Date) -> Bool {
  last_departure = matching.teachers(db, tonight, sight_id).map(it => it.leaves_on).max()
  last_departure is some(day) and time.days_between(tonight, day) == 1
}
