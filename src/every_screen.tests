// A tour of every screen and dialog, for the tests that check one thing on all of them. Add each
// new screen here.
import test_tabs { BrowserTab }
import server/scenarios { TestClient }
import ../share/sky { Details }
import ./helpers { Guest, Lodge, arrive, book, march, open_lodge, pass_along, take_name }
import ./sights
import ./wishes

// What people have typed. The names have to differ, since the tour finds buttons by them, and no
// sight can be Vega, which a new lodge already has.
pub data Words {
  guide: Text,
  teacher: Text,
  learner: Text,
  leaver: Text,
  newcomer: Text,
  sights: [Text; 3],
  spot: Text,
}

pub fn Words.all(self) -> List<Text> {
  [@guide, @teacher, @learner, @leaver, @newcomer, @spot] + @sights.map(it => it)
}

pub data Tour {
  words: Words,
  guide: TestClient,
  teacher: Guest,
  learner: Guest,
  leaver: Guest,
  newcomer: Guest,
  sight_ids: List<Text>,
}

// Fills every list. The guide has shown two sights to the teacher, who leaves first and has passed
// one on to the leaver. The learner is paired for one, queued for the other, and waits for a third.
pub fn Tour.new(words: Words) -> Tour {
  Lodge { noor, .. } = open_lodge()
  (teacher, learner, leaver) = (arrive("Ann", 2), arrive("Ben", 5), arrive("Cy", 5))
  newcomer = book("Sam", 5, noor)
  sight_ids = words.sights.map(name => noor.send(Server.sights.add(Details { name })))
  take_name(noor, words.guide)
  for (guest, name) in [
    (teacher, words.teacher),
    (learner, words.learner),
    (leaver, words.leaver),
    (newcomer, words.newcomer),
  ] {
    take_name(guest.client, name)
    guest.change_stay(stay => {
      stay.spot = words.spot
      stay.lesson_limit = 2
    })
  }

  pass_along(noor, sight_ids[0], [teacher, leaver])
  pass_along(noor, sight_ids[1], [teacher])
  leaver.change_stay(stay => {
    stay.leaves_on = march(1)
    stay.will_teach = false
  })

  for id in sight_ids { learner.client.send(Server.wishes.make(id)) }
  Tour { words, guide: noor, teacher, learner, leaver, newcomer, sight_ids }
}

// Each visit is to an address, and presses some buttons there. The last two change the lodge.
fn Tour.visits(self) -> List<(TestClient, Text, List<Text>)> {
  Words { teacher, learner, newcomer, sights, .. } = @words
  sight: Text = "/sights/{@sight_ids[0]}"
  [
    (@guide, "/", []),
    (@guide, "/sights", []),
    (@guide, "/people", []),
    (@guide, "/guests", ["Change {learner}'s name", "Cancel", "Change {learner}'s departure"]),
    (@guide, sight, ["Change", "Remove"]),
    (@guide, sight, ["Guest"]),
    (@guide, "/sights/{@sight_ids[1]}", ["Undo {teacher}'s lesson"]),
    (@teacher.client, "/", []),
    (@teacher.client, "/account", []),
    (@teacher.client, sight, []),
    (@leaver.client, sight, []),
    (@newcomer.client, "/", []),
    (@learner.client, sight, ["Who showed you"]),
    (@learner.client, "/", ["Confirm lesson: {sights[0]}", "Yes, I can find it"]),
    (@guide, "/", ["Mark taught: {learner}, {sights[2]}", "Check in {newcomer}, Sam@example.com"]),
  ]
}

// Looks at each screen as it opens and after each press, and returns all the faults that it's told.
pub fn Tour.faults(self, find: fn(BrowserTab) -> List<Text>) -> List<Text> {
  var found = List<Text>()
  for (client, address, buttons) in @visits() {
    tab = client.open_tab(address)
    found += find(tab).map(fault => "{fault} at {address}")
    for button in buttons {
      tab.click(button)
      found += find(tab).map(fault => "{fault} at {address}, after {button}")
    }

    tab.close()
  }

  found
}
