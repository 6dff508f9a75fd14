// Proves that what a guest is sent doesn't depend on another's secrets. Nothing calls this code.
// Each proof asks, changes a secret, and asks again. access.tests covers the other secrets.
import server/backend { Now, User }
import server/private_rows { Private }
import ./access
import ./lineage
import ./plans
import ./rows { Spot, Wish }
import ./sights
import ./state { State }
import ./stays

// A refusal could give a secret away too.
type Outcome<T, E> = replied(T) | refused(E)

fn outcome<T, E>(f: fn() -> T fails E) -> Outcome<T, E> {
  :replied(f() catch failure { return :refused(failure) })
}

// Someone who has never been checked in is sent no meeting and no link, which are what show another
// guest's name, date or spot.
pub fn strangers_are_shown_nobody(
  db: State,
  user: User,
  now: Now,
  sight_id: Text,
) -> ProofOnly<Bool> fails nothing {
  claim result

  if access.is_guide(user.role) or db.has_been_checked_in(user.id) { return proof_only(true) }
  plan = outcome(() => plans.for_guest(user, db, now))
  drawing = outcome(() => lineage.of(user, db, now, sight_id))
  proof_only(
    (plan is :replied(sent) and sent.learning.is_empty() and sent.teaching.is_empty())
      and not (drawing is :replied(links) and not links.is_empty())
  )
}

// A spot makes no difference to the plan of a guest who isn't paired with its owner.
pub fn plan_hides_unpaired_spots(
  edit db: State,
  user: User,
  now: Now,
  guest_id: Str,
  spot: Spot,
) -> ProofOnly<Bool> fails nothing {
  claim result

  if access.is_guide(user.role) or user.id == guest_id { return proof_only(true) }
  pairs = access.pairs(db, user.id, user.role, db.tonight(now))
  if pairs.any(pair => pair.learner_id == guest_id or pair.teacher_id == guest_id) {
    return proof_only(true)
  }

  before = outcome(() => plans.for_guest(user, db, now))
  met_before = plans.meetings(db, user.id, user.role, db.tonight(now))
  db.spots.put(guest_id, Private(guest_id, spot))
  prove identical(pairs, access.pairs(db, user.id, user.role, db.tonight(now)))
  met_after = plans.meetings(db, user.id, user.role, db.tonight(now))
  prove identical(met_before, met_after)
  after = outcome(() => plans.for_guest(user, db, now))
  proof_only(identical(before, after))
}

// These are the other queries that a guest may ask about the lodge. Add any new one here.
pub fn other_queries_hide_spots(
  edit db: State,
  user: User,
  now: Now,
  sight_id: Text,
  guest_id: Str,
  spot: Spot,
) -> ProofOnly<Bool> fails nothing {
  claim result

  if user.id == guest_id { return proof_only(true) }
  before = (
    outcome(() => lineage.of(user, db, now, sight_id)),
    outcome(() => lineage.may_see(user, db)),
    outcome(() => sights.list(user, db, now)),
    outcome(() => sights.one(user, db, now, sight_id)),
    outcome(() => stays.mine(user, db)),
    outcome(() => stays.standing(user, db, now)),
  )
  db.spots.put(guest_id, Private(guest_id, spot))
  after = (
    outcome(() => lineage.of(user, db, now, sight_id)),
    outcome(() => lineage.may_see(user, db)),
    outcome(() => sights.list(user, db, now)),
    outcome(() => sights.one(user, db, now, sight_id)),
    outcome(() => stays.mine(user, db)),
    outcome(() => stays.standing(user, db, now)),
  )
  proof_only(identical(before, after))
}

// Making or changing a wish, as by passing a teacher over, makes no difference to a drawing.
pub fn drawing_hides_wishes(
  edit db: State,
  user: User,
  now: Now,
  sight_id: Text,
  key: (Text, Text),
  wish: Wish,
) -> ProofOnly<Bool> fails nothing {
  claim result

  before = outcome(() => lineage.of(user, db, now, sight_id))
  db.wishes.put(key, wish)
  after = outcome(() => lineage.of(user, db, now, sight_id))
  proof_only(identical(before, after))
}
