// The guests who are expected, and how a guide says that one has arrived.
import calls
import time { Date }
import server/backend { Now, Staff, Tx }
import ./access
import ./naming { name_of }
import ./state { State, database }
import ./stay_life

// Anyone can choose any name, so the guide also sees the address that they've shown is theirs.
pub data ExpectedGuest { key id: Text, name: Text, email: Text, leaves_on: Date }

// Whoever leaves soonest comes first.
export query expected(_: Staff, now: Now) -> List<ExpectedGuest> {
  db = database.state()
  listed = db.guests_booked(db.tonight(now)).filter_map(id => {
    (stay, member) = (try db.stays.get(id), try database.members().get(id))
    if stay.arrival is :checked_in or not access.is_guest_account(member) { return none }
    ExpectedGuest { id, name: name_of(db, id), email: member.name, leaves_on: stay.leaves_on }
  })

  listed.sorted_by(guest => (guest.leaves_on, guest.name[..]))
}

export mutation check_in(_: Staff, edit db: State, edit tx: Tx, id: Text) {
  claim succeeds
    == ((old db).stays.row(id) is some(saved)
      and saved.arrival is not :checked_in
      and db.tonight(tx.now) < saved.leaves_on
      and access.has_guest_account(tx, id))
  claim if succeeds { db.is_here(id, db.tonight(tx.now)) }

  var stay = stay_life.find(db, tx, id)
  tonight = db.tonight(tx.now)
  if stay.leaves_on <= tonight { fail calls.invalid("Their departure date has come.") }
  if stay.arrival is :checked_in { fail calls.invalid("They've already been checked in.") }
  stay.check_in(tonight)
  db.stays.put(id, stay)
}
