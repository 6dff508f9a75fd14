// What a browser really lays out, on a phone and at a desk.
import test_tabs { BoundingBox, BrowserTab, css }
import server/scenarios { wait }
import ./helpers { arrive, open_lodge, pass_along }
import ./main { play }
import ./wishes

with scenarios, test_tabs

const widths = [390, 1200]

fn is_within(inner: BoundingBox, outer: BoundingBox) -> Bool {
  outer.x <= inner.x
    and inner.x + inner.width <= outer.x + outer.width
    and outer.y <= inner.y
    and inner.y + inner.height <= outer.y + outer.height
}

// ## Nothing is cut off

// `list` is the class of one of the guide's lists.
fn check_spots_are_whole(tab: BrowserTab, list: Str, spots: [Text]) {
  expect tab.texts(css(".{list} small bdi")) == spots
  for width in widths {
    tab.resize(width, 800)
    expect not tab.overflows_horizontally(css("html, .{list}, .{list} *"))
    section = tab.bounding_box(css(".{list}"))
    parts = tab.bounding_boxes(css(".{list} :is(small bdi, button)"))
    expect parts.size == 2 * spots.size and parts.all(it => is_within(it, section))
  }
}

test "the guide can read all of where to find a guest who is waiting or queued" {
  set_time_limit(120s)
  play(() => {
    ((noor, vega), ann, ben, cy, di) =
      (open_lodge(), arrive("Ann", 6), arrive("Ben", 5), arrive("Cy", 3), arrive("Di", 5))
    spots: List<Text> = ["Behind the dining tent, at the second telescope", "w".repeat(120)]
    for i, guest in [ben, di] {
      guest.change_stay(stay => { stay.spot = spots[i] })
      guest.client.send(Server.wishes.make(vega))
    }

    tab = noor.open_tab("/")
    check_spots_are_whole(tab, "waiting", spots)

    ann.change_stay(stay => { stay.lesson_limit = 1 })
    pass_along(noor, vega, [ann])
    cy.client.send(Server.wishes.make(vega))
    wait(3s)
    check_spots_are_whole(tab, "queued", spots)
  })
}
