// Names that are written from right to left, on a page that isn't.
import test_tabs { BrowserTab, css }
import server/scenarios { TestClient }
import ../share/sky { Details }
import ./helpers { Lodge, arrive, book, march, open_lodge, pass_along, rename }
import ./lessons
import ./main { play }
import ./sights
import ./wishes

with scenarios, test_tabs

// Returns the texts of what's on one line, in the order that the browser has laid them out.
pub fn left_to_right(tab: BrowserTab, selector: Str) -> List<Text> {
  (texts, boxes) = (tab.texts(css(selector)), tab.bounding_boxes(css(selector)))
  List.filled_by(texts.size, i => (boxes[i].x, texts[i])).sorted_by(it => it.0).map(it => it.1)
}

test "an arrow points from teacher to learner, whichever way their names are written" {
  set_time_limit(120s)
  play(() => {
    (Lodge { noor, vega, .. }, layla, omar) = (open_lodge(), arrive("Layla", 3), arrive("Omar", 5))
    (guide, teacher, learner) =
      each(("Noor", "ليلى", "عمر"), ("Noor", "שרה", "דוד"), ("نور", "ليلى", "عمر"))
    rename(noor, guide)
    rename(layla.client, teacher)
    rename(omar.client, learner)
    pass_along(noor, vega, [layla])
    omar.client.send(Server.wishes.make(vega))
    expect left_to_right(noor.open_tab("/"), ".paired strong > *") == [teacher, learner]

    omar.client.send(Server.lessons.confirm(vega, layla.id))
    tab = omar.client.open_tab("/sights/{vega}")
    expect left_to_right(tab, ".own-line > *") == [guide, teacher, learner]
    expect left_to_right(tab, ".star .label") == [guide, teacher, learner]
  })
}

// ## Every screen

// Leaves out whatever is between Unicode's two marks for isolating text.
fn outside_isolates(text: Str) -> Text {
  var outside = "", depth = 0
  for letter in text.chars {
    if letter == '\u{2068}' { depth += 1 }
    if depth == 0 { outside.push_char(letter) }
    if letter == '\u{2069}' { depth -= 1 }
  }

  outside
}

// A span or a strong flows with the words around it. Any other element here is a bdi or a block.
const set_apart = "body :not(span, strong, :has(*)), td strong"

// Returns the names that could move the words around them, since they're neither isolated nor all
// that their element holds.
fn loose(tab: BrowserTab, names: [Text]) -> List<Text> {
  shown = outside_isolates(tab.texts(css("body")).join(" "))
  names
    .filter(name => shown.split_text(name).size - 1 > tab.count(css(set_apart, text: name)))
    .map(name => "{name} at {tab.address()}")
}

// The guide has shown two sights to the teacher, who leaves first and has passed one on to the
// leaver. The learner is paired for one, queued for the other, and waits for a third.
test "no name or spot can rearrange the words around it, on any screen" {
  set_time_limit(120s)
  play(() => {
    names: List<Text> = each(
      ["نور", "ليلى", "عمر", "سلمى", "هدى", "الشعرى", "سهيل", "الثريا", "خيمة 4"],
      ["נועה", "שרה!", "2 דוד", "רות (Ruth)", "תמר", "כימה", "כסיל", "עיש", "אוהל 4"],
    )
    [guide, teacher, learner, leaver, newcomer, first, second, third, spot] =
      names else panic("there are nine")
    (Lodge { noor, .. }, ann, ben, cy) =
      (open_lodge(), arrive("Ann", 2), arrive("Ben", 5), arrive("Cy", 5))
    sam = book("Sam", 5, noor)
    ids = [first, second, third].map(name => noor.send(Server.sights.add(Details { name })))
    rename(noor, guide)
    for (guest, name) in [(ann, teacher), (ben, learner), (cy, leaver), (sam, newcomer)] {
      rename(guest.client, name)
      guest.change_stay(stay => {
        stay.spot = spot
        stay.lesson_limit = 2
      })
    }

    pass_along(noor, ids[0], [ann, cy])
    pass_along(noor, ids[1], [ann])
    cy.change_stay(stay => {
      stay.leaves_on = march(1)
      stay.will_teach = false
    })

    for id in ids { ben.client.send(Server.wishes.make(id)) }

    // Each visit is to an address, and presses some buttons there.
    sight: Text = "/sights/{ids[0]}"
    visits: List<(TestClient, Text, List<Text>)> = [
      (noor, "/", []),
      (noor, "/sights", []),
      (noor, "/people", []),
      (noor, "/guests", ["Change {learner}'s name", "Cancel", "Change {learner}'s departure"]),
      (noor, sight, ["Change", "Remove"]),
      (noor, sight, ["Guest"]),
      (noor, "/sights/{ids[1]}", ["Undo {teacher}'s lesson"]),
      (ann.client, "/", []),
      (cy.client, sight, []),
      (sam.client, "/", []),
      (ben.client, sight, ["Who showed you"]),
      (ben.client, "/", ["Confirm lesson: {first}", "Yes, I can find it"]),
      (noor, "/", ["Mark taught: {learner}, {third}", "Check in {newcomer}, Sam@example.com"]),
    ]
    var found = List<Text>()
    for (client, address, buttons) in visits {
      tab = client.open_tab(address)
      found += loose(tab, names)
      for button in buttons {
        tab.click(button)
        found += loose(tab, names)
      }

      tab.close()
    }

    expect found == []

    // These refusals name someone or something.
    noor.send(Server.sights.set_in_season(ids[2], false))
    for (client, call, name) in [
      (noor, Server.lessons.mark_taught(ids[0], ann.id), teacher),
      (ann.client, Server.wishes.make(ids[2]), third),
    ] {
      expect client.send(call) fails e
        and e.message.contains(name)
        and not outside_isolates(e.message).contains(name)
    }

    expect noor.send(Server.sights.add(Details { name: first })) fails e
      and e.message.contains(first)
      and not outside_isolates(e.message).contains(first)
  })
}
