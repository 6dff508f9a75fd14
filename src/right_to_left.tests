// Names that are written from right to left, on a page that isn't.
import test_tabs { BrowserTab, css }
import server/scenarios
import ./helpers { arrive, open_lodge, pass_along, rename }
import ./lessons
import ./main { play }
import ./wishes

with scenarios, test_tabs

// Returns the texts of what's on one line, in the order that the browser has laid them out.
pub fn left_to_right(tab: BrowserTab, selector: Str) -> List<Text> {
  (texts, boxes) = (tab.texts(css(selector)), tab.bounding_boxes(css(selector)))
  List.filled_by(texts.size, i => (boxes[i].x, texts[i])).sorted_by(it => it.0).map(it => it.1)
}

test "an arrow points from teacher to learner, whichever way their names are written" {
  set_time_limit(120s)
  play(() => {
    ((noor, vega), layla, omar) = (open_lodge(), arrive("Layla", 3), arrive("Omar", 5))
    (guide, teacher, learner) =
      each(("Noor", "ليلى", "عمر"), ("Noor", "שרה", "דוד"), ("نور", "ليلى", "عمر"))
    rename(noor, guide)
    rename(layla.client, teacher)
    rename(omar.client, learner)
    pass_along(noor, vega, [layla])
    omar.client.send(Server.wishes.make(vega))
    expect left_to_right(noor.open_tab("/"), ".paired strong > *") == [teacher, learner]

    omar.client.send(Server.lessons.confirm(vega, layla.id))
    tab = omar.client.open_tab("/sights/{vega}")
    expect left_to_right(tab, ".own-line > *") == [guide, teacher, learner]
    expect left_to_right(tab, ".star text") == [guide, teacher, learner]
  })
}
