// The guide's list of guests, and the lodge's time zone.
import calls { Edit }
import time { Date }
import tzdata
import server/backend { Now, Staff, Tx }
import ./access
import ./naming { UserName, name_of }
import ./state { State }
import ./stay_life { Standing, Stay }

// A guide may only get round to marking a lesson once its guest has gone.
const days_listed_after_leaving = 7

pub data ListedGuest {
  key id: Text,
  name: Text,
  leaves_on: Date,
  standing: Standing,
  may_be_marked: Bool,
  spot: Text,
  will_teach: Bool,
  lesson_limit: Int,
  knows: List<Text>,
}

// Those who are here come first, beginning with whoever leaves soonest.
export query guests(guide: Staff, db: State, now: Now) -> List<ListedGuest> {
  tonight = db.tonight(now)
  since = tonight.plus_days(-days_listed_after_leaving) else tonight
  recent = db.stays.all_by(it => it.departure).from(since.day_number()).to_list()
  recent
    .map(((id, stay)) => listed(db, guide, id, stay, tonight))
    .sorted_by(guest => (Int(guest.standing), guest.leaves_on, guest.name[..]))
}

fn listed(db: State, guide: Staff, id: Str, stay: Stay, tonight: Date) -> ListedGuest {
  ListedGuest {
    id,
    name: name_of(db, id),
    leaves_on: stay.leaves_on,
    standing: Standing(stay, tonight),
    may_be_marked: db.has_been_checked_in(id),
    spot: access.spot(db, guide.id, guide.role, id),
    will_teach: stay.will_teach,
    lesson_limit: stay.lesson_limit,
    knows: sights_known_by(db, id),
  }
}

// Returns their names, in the order that they were listed.
fn sights_known_by(db: State, guest_id: Str) -> List<Text> {
  db.sights.all()
    .to_list()
    .filter(((sight_id, _)) => db.lessons.has((sight_id, guest_id)))
    .map(((_, sight)) => Text(sight.details.name))
}

// For a guest who has changed their plans without telling the app.
export mutation set_departure(
  _: Staff,
  edit db: State,
  edit tx: Tx,
  id: Text,
  leaves_on: Edit<Date>,
) -> Date {
  var stay = stay_life.find(db, tx, id)
  tonight = db.tonight(tx.now)
  stay.move_departure(leaves_on.over(stay.leaves_on), tonight)
  stay_life.check_departure(stay.leaves_on, tonight)
  db.stays.put(id, stay)
  stay.leaves_on
}

export mutation set_name(
  _: Staff,
  edit db: State,
  edit tx: Tx,
  id: Text,
  name: Edit<UserName>,
) -> UserName {
  claim naming.is_same_but_for_name(old db, db, id)
  claim succeeds
    == (tx.members.get(id) is some(member)
      and not access.is_guide(member.role)
      and not (old db).is_drawn_as_guide(id)
      and naming.could_rename(old db, id, name, tx.now))
  claim if succeeds { naming.is_renamed(old db, db, id, name) }

  access.check_may_rename(db, tx, id)
  naming.rename(edit db, id, name, tx.now)
}

export query time_zone(_: Staff, db: State) -> Text? { db.time_zone }

export mutation set_time_zone(_: Staff, edit db: State, edit tx: Tx, name: Text) {
  if tzdata.load(name) is none {
    fail calls.invalid("Enter a time zone such as America/Phoenix.", field: "name")
  }

  db.time_zone = name
  stay_life.keep_leavers_away(edit db, tx)
}
