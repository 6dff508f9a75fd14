// What a browser really lays out, on a phone and at a desk.
import test_tabs { BoundingBox, BrowserTab, css }
import server/scenarios { TestClient, wait }
import ../share/sky { Details }
import ./account { signed_in }
import ./every_screen { Tour, Words }
import ./helpers { Lodge, arrive, open_lodge, pass_along, take_name }
import ./lessons
import ./main { play }
import ./sights
import ./wishes

with scenarios, test_tabs

const widths = [390, 1200]

fn is_within(inner: BoundingBox, outer: BoundingBox) -> Bool {
  outer.x <= inner.x
    and inner.x + inner.width <= outer.x + outer.width
    and outer.y <= inner.y
    and inner.y + inner.height <= outer.y + outer.height
}

// ## Nothing is cut off

// `list` is the class of one of the guide's lists.
fn check_spots_are_whole(tab: BrowserTab, list: Str, spots: [Text]) {
  expect tab.texts(css(".{list} small bdi")) == spots
  for width in widths {
    tab.resize(width, 800)
    expect not tab.overflows_horizontally(css("html, .{list}, .{list} *"))
    section = tab.bounding_box(css(".{list}"))
    parts = tab.bounding_boxes(css(".{list} :is(small bdi, button)"))
    expect parts.size == 2 * spots.size and parts.all(it => is_within(it, section))
  }
}

test "the guide can read all of where to find a guest who is waiting or queued" {
  set_time_limit(120s)
  play(() => {
    (Lodge { noor, vega, .. }, ann, ben, cy, di) =
      (open_lodge(), arrive("Ann", 6), arrive("Ben", 5), arrive("Cy", 3), arrive("Di", 5))
    spots: List<Text> = ["Behind the dining tent, at the second telescope", "w".repeat(120)]
    for i, guest in [ben, di] {
      guest.change_stay(stay => { stay.spot = spots[i] })
      guest.client.send(Server.wishes.make(vega))
    }

    tab = noor.open_tab("/")
    check_spots_are_whole(tab, "waiting", spots)

    ann.change_stay(stay => { stay.lesson_limit = 1 })
    pass_along(noor, vega, [ann])
    cy.client.send(Server.wishes.make(vega))
    wait(3s)
    check_spots_are_whole(tab, "queued", spots)
  })
}

// Whatever holds a name or a spot, apart from the drawing. On a phone an Undo button's padding
// hangs over the edge of its cell and its row, however short the names are, so those two are left
// out.
const holders = [
  "html",
  "h1",
  ":has(> table)",
  ".list *",
  ".cards *",
  "tbody :not(:has([data-tip=Undo]))",
]

fn overflowing(tab: BrowserTab) -> List<Text> {
  var found = List<Text>()
  for width in widths {
    tab.resize(width, 800)
    for holder in holders {
      if tab.count(css(holder)) > 0 and tab.overflows_horizontally(css(holder)) {
        found.push("{holder}, {width} wide,")
      }
    }
  }

  found
}

test "the longest names and spots are whole on every screen, without scrolling sideways" {
  set_time_limit(120s)
  play(() => {
    long = each("W", "Wide words ").repeat(120)
    (person, sight) = (long.first_bytes(99), long.first_bytes(59))
    tour = Tour(Words {
      guide: "W{person}",
      teacher: "M{person}",
      learner: "O{person}",
      leaver: "Q{person}",
      newcomer: "G{person}",
      sights: ["A{sight}", "B{sight}", "C{sight}"],
      spot: long.first_bytes(120),
    })

    expect tour.faults(tab => overflowing(tab)) == []
  })
}

// ## A drawing's labels

// A label is at least this high when the drawing has its usual five columns.
table least_label_height(width: Int) -> F64 {
  390  => 11.0
  else => 17.0
}

fn check_labels(tab: BrowserTab, count: Int) {
  for width in widths {
    tab.resize(width, 800)
    (sky, labels) = (tab.bounding_box(css("svg:has(.star)")), tab.bounding_boxes(css(".label")))
    expect labels.size == count and not tab.overflows_horizontally(css(":has(> .label)"))
    for i, label in labels {
      expect labels[..i].filter(other => other.overlaps(label)) == []
      expect is_within(label, sky) and label.height >= least_label_height(width)
    }
  }
}

test "full names in a drawing don't touch, and are whole in the list of lessons" {
  set_time_limit(120s)
  play(() => {
    Lodge { noor, vega, .. } = open_lodge()
    line = ["Hassan", "Margaret", "Will"].map(it => arrive(it, 5))
    (guide, names) =
      ("Mohammed Al-Mansouri", ["Mohammed Hassan", "Margaret Thompson", "W".repeat(100)])
    take_name(noor, guide)
    for i, guest in line { take_name(guest.client, names[i]) }
    pass_along(noor, vega, line)

    tab = noor.open_tab("/sights/{vega}")
    check_labels(tab, 4)
    expect tab.texts(css("tbody td:nth-child(-n + 2)"))
      == [names[0], guide, names[1], names[0], names[2], names[1]]
  })
}

// Two guides head the lines, so that there are labels above, below and at each edge.
test "no label touches another or leaves the drawing, however wide or tall its letters are" {
  set_time_limit(120s)
  play(() => {
    (Lodge { noor, vega, .. }, admin) = (open_lodge(), signed_in("admin"))
    guests = List.filled_by(7, i => arrive("Guest{i}", 5))
    pass_along(noor, vega, guests[..4])
    pass_along(admin, vega, guests[4..6])
    guests[6].client.send(Server.lessons.confirm(vega, guests[2].id))

    // Hers is in bold.
    tab = guests[3].client.open_tab("/sights/{vega}")
    for letter in ["i", "W", "m ", "星", "🌌", "ش", "﷽", "Ẳ\u{30a}\u{30a}\u{30a}"] {
      for client in [noor, admin] + guests.map(it => it.client) {
        take_name(client, letter.repeat(25))
      }

      wait(3s)
      expect tab.texts(css(".label")).all(it => it.starts_with(letter))
      check_labels(tab, 9)
    }
  })
}

// ## Nothing sinks

// Returns how far down its screen something is, on a phone and at a desk.
fn depths(client: TestClient, address: Str, selector: Str) -> List<F64> {
  tab = client.open_tab(address)
  var found = List<F64>()
  for width in widths {
    tab.resize(width, 800)
    found.push(tab.bounding_box(css(selector)).y)
  }

  tab.close()
  found
}

test "the forms and Your line are as near the top after 30 lessons as after one" {
  set_time_limit(120s)
  play(() => {
    Lodge { noor, vega, .. } = open_lodge()
    mars = noor.send(Server.sights.add(Details { name: "Mars" }))
    guests = List.filled_by(30, i => arrive("Guest{i}", 5))
    for guest in guests { pass_along(noor, vega, [guest]) }
    pass_along(noor, mars, guests[..1])

    for (client, selector) in [
      (noor, "main form"),
      (arrive("Ann", 5).client, "main form"),
      (guests[0].client, ".own-line"),
    ] {
      expect depths(client, "/sights/{vega}", selector)
        == depths(client, "/sights/{mars}", selector)
    }

    expect noor.open_tab("/sights/{vega}").texts(css(".label")).sorted()
      == (List.filled_by(30, i => "Guest{i}") + ["Noor"]).sorted()
  })
}

// These are the screens that keep everyone who has ever come. `lines` is how many the guide starts.
test "no form sinks as a season's guests come, whatever shape their lines take" {
  set_time_limit(120s)
  play(() => {
    (Lodge { noor, vega, .. }, ann, ben) = (open_lodge(), arrive("Ann", 5), arrive("Ben", 5))
    pass_along(noor, vega, [ann])
    sight: Text = "/sights/{vega}"
    places: List<(TestClient, Text, Text)> = [
      (noor, sight, "main form"),
      (ben.client, sight, "main form"),
      (ann.client, sight, ".own-line"),
      (noor, "/people", "main form"),
    ]
    at_first = places.map(it => depths(it.0, it.1, it.2))

    lines = each(12, 4, 1)
    guests = List.filled_by(12, i => arrive("Guest{i}", 5))
    for i, guest in guests {
      if i < lines {
        pass_along(noor, vega, [guest])
      } else {
        guest.client.send(Server.lessons.confirm(vega, guests[i - lines].id))
      }
    }

    expect places.map(it => depths(it.0, it.1, it.2)) == at_first
  })
}
