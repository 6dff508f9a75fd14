// What the scenes share. Each scene starts on the morning of Monday, March 1, 2027.
import calls { Edit }
import test_tabs { BrowserTab, css }
import time { Date }
import server/scenarios { TestClient }
import ../share/sky { Details }
import ./account { joined, signed_in }
import ./check_ins
import ./lessons
import ./lineage
import ./naming { UserName }
import ./people { id_of, invited }
import ./plans
import ./sights
import ./stays { StayDetails }
import ./wishes

pub data Guest { client: TestClient, id: Text }

pub fn march(day: time.Day) -> Date { Date { year: 2027, month: 3, day } }

// Has someone join, and say that they leave on this day of March. No guide has seen them yet.
pub fn book(name: Str, leaves: time.Day, staff: TestClient) -> Guest {
  client = joined(name)
  client.send(Server.stays.begin(StayDetails { leaves_on: march(leaves), spot: "{name}'s tent" }))
  Guest { client, id: id_of(staff, name) }
}

// Returns a guest who has been checked in. If they leave on March 1, they've checked out again.
pub fn arrive(name: Str, leaves: time.Day) -> Guest {
  admin = signed_in("admin")
  guest = book(name, max(leaves, 2), admin)
  admin.send(Server.check_ins.check_in(guest.id))
  if leaves == 1 {
    guest.change_stay(stay => { stay.leaves_on = march(1) })
  }

  guest
}

pub fn Guest.change_stay(self, change: fn(edit StayDetails)) {
  saved = @client.send(Server.stays.mine()) else panic("they have no stay")
  var changed = copy saved
  change(edit changed)
  _ = @client.send(Server.stays.update(Edit.of(saved, changed)))
}

pub fn own_name(client: TestClient) -> Text { client.send(Server.account.my_name()) }

pub fn take_name(client: TestClient, name: UserName) {
  saved = client.send(Server.account.set_name(Edit.of(own_name(client), name)))
  expect saved == name
}

// Noor is its guide, and has listed Vega. A sight's field has its id.
pub data Lodge { noor: TestClient, noor_id: Text, vega: Text }

pub fn open_lodge() -> Lodge {
  (noor, noor_id) = invited("Noor", :guide)
  Lodge { noor, noor_id, vega: noor.send(Server.sights.add(Details { name: "Vega" })) }
}

// The guide teaches the first of these guests, and each of them teaches the next.
pub fn pass_along(guide: TestClient, sight_id: Str, line: [Guest]) {
  guide.send(Server.lessons.mark_taught(sight_id, line[0].id))
  for i in 1..line.size {
    line[i].client.send(Server.lessons.confirm(sight_id, line[i - 1].id))
  }
}

// Returns the name of whoever is suggested for their first wish, or none if no guest is.
pub fn Guest.teacher(self) -> Text? {
  @client.send(Server.plans.for_guest()).learning.first()?.teacher?.name
}

// Returns a sight's lessons, each as its teacher, its learner and its steps from the guide.
pub fn lines(viewer: TestClient, sight_id: Str) -> List<Text> {
  viewer.send(Server.lineage.of(sight_id)).map(it => "{it.teacher} > {it.learner} {it.steps}")
}

// Returns what's written in a sight's list of lessons, row by row.
pub fn lesson_cells(tab: BrowserTab) -> List<Text> {
  tab.texts(css("tbody td")).filter(it => it != "")
}

// Returns the texts of what's on one line, in the order that the browser has laid them out.
pub fn left_to_right(tab: BrowserTab, selector: Str) -> List<Text> {
  (texts, boxes) = (tab.texts(css(selector)), tab.bounding_boxes(css(selector)))
  List.filled_by(texts.size, i => (boxes[i].x, texts[i])).sorted_by(it => it.0).map(it => it.1)
}

// ## The two stock evenings

pub data Evening { noor: TestClient, noor_id: Text, vega: Text, ann: Guest, ben: Guest, cy: Guest }

// Noor has shown Vega to Ann, who has shown Ben. Cy would like to learn it, and is sent to Ann,
// since she leaves first.
pub fn usual_evening() -> Evening {
  Lodge { noor, noor_id, vega } = open_lodge()
  (ann, ben, cy) = (arrive("Ann", 3), arrive("Ben", 5), arrive("Cy", 6))
  pass_along(noor, vega, [ann, ben])
  cy.client.send(Server.wishes.make(vega))
  Evening { noor, noor_id, vega, ann, ben, cy }
}

pub data BusyEvening {
  noor: TestClient,
  vega: Text,
  mars: Text,
  ann: Guest,
  ben: Guest,
  cy: Guest,
  di: Guest,
  ed: Guest,
  flo: Guest,
}

// Noor has shown Vega and Mars to Ann and Ben, who have three places between them. The other four
// have wished for Vega, and won't teach.
pub fn busy_evening() -> BusyEvening {
  Lodge { noor, vega, .. } = open_lodge()
  mars = noor.send(Server.sights.add(Details { name: "Mars" }))
  (ann, ben) = (arrive("Ann", 2), arrive("Ben", 4))
  ann.change_stay(stay => { stay.lesson_limit = 2 })
  ben.change_stay(stay => { stay.lesson_limit = 1 })
  for teacher in [ann, ben] {
    for sight_id in [vega, mars] { pass_along(noor, sight_id, [teacher]) }
  }

  (cy, di, ed, flo) = (arrive("Cy", 3), arrive("Di", 5), arrive("Ed", 5), arrive("Flo", 6))
  for learner in [flo, ed, di, cy] {
    learner.change_stay(stay => { stay.will_teach = false })
    learner.client.send(Server.wishes.make(vega))
  }

  BusyEvening { noor, vega, mars, ann, ben, cy, di, ed, flo }
}
