// Names that are written from right to left, on a page that isn't.
import test_tabs { BrowserTab, css }
import server/scenarios
import ../share/sky { Details }
import ./every_screen { Tour, Words }
import ./helpers { Lodge, arrive, left_to_right, open_lodge, pass_along, take_name }
import ./lessons
import ./main { play }
import ./sights
import ./wishes

with scenarios, test_tabs

test "an arrow points from teacher to learner, whichever way their names are written" {
  set_time_limit(120s)
  play(() => {
    (Lodge { noor, vega, .. }, layla, omar) = (open_lodge(), arrive("Layla", 3), arrive("Omar", 5))
    (guide, teacher, learner) =
      each(("Noor", "ليلى", "عمر"), ("Noor", "שרה", "דוד"), ("نور", "ليلى", "عمر"))
    take_name(noor, guide)
    take_name(layla.client, teacher)
    take_name(omar.client, learner)
    pass_along(noor, vega, [layla])
    omar.client.send(Server.wishes.make(vega))
    expect left_to_right(noor.open_tab("/"), ".paired strong > *") == [teacher, learner]

    omar.client.send(Server.lessons.confirm(vega, layla.id))
    tab = omar.client.open_tab("/sights/{vega}")
    expect left_to_right(tab, ".own-line > *") == [guide, teacher, learner]
    expect left_to_right(tab, ".star .label") == [guide, teacher, learner]
  })
}

// ## Every screen

// Leaves out whatever is between Unicode's two marks for isolating text.
fn outside_isolates(text: Str) -> Text {
  var outside = "", depth = 0
  for letter in text.chars {
    if letter == '\u{2068}' { depth += 1 }
    if depth == 0 { outside.push_char(letter) }
    if letter == '\u{2069}' { depth -= 1 }
  }

  outside
}

// A span or a strong flows with the words around it. Any other element here is a bdi or a block.
const set_apart = "body :not(span, strong, :has(*)), td strong"

// Returns the names that could move the words around them, since they're neither isolated nor all
// that their element holds.
fn loose(tab: BrowserTab, names: [Text]) -> List<Text> {
  shown = outside_isolates(tab.texts(css("body")).join(" "))
  names.filter(name => shown.split_text(name).size - 1 > tab.count(css(set_apart, text: name)))
}

fn arabic() -> Words {
  Words {
    guide: "نور",
    teacher: "ليلى",
    learner: "عمر",
    leaver: "سلمى",
    newcomer: "هدى",
    sights: ["الشعرى", "سهيل", "الثريا"],
    spot: "خيمة 4",
  }
}

fn hebrew() -> Words {
  Words {
    guide: "נועה",
    teacher: "שרה!",
    learner: "2 דוד",
    leaver: "רות (Ruth)",
    newcomer: "תמר",
    sights: ["כימה", "כסיל", "עיש"],
    spot: "אוהל 4",
  }
}

test "no name or spot can rearrange the words around it, on any screen" {
  set_time_limit(120s)
  play(() => {
    tour = Tour(each(arabic(), hebrew()))
    Tour { words, guide, teacher, sight_ids, .. } = tour
    expect tour.faults(tab => loose(tab, words.all())) == []

    // These refusals name someone or something.
    guide.send(Server.sights.set_in_season(sight_ids[2], false))
    for (client, call, name) in [
      (guide, Server.lessons.mark_taught(sight_ids[0], teacher.id), words.teacher),
      (teacher.client, Server.wishes.make(sight_ids[2]), words.sights[2]),
    ] {
      expect client.send(call) fails e
        and e.message.contains(name)
        and not outside_isolates(e.message).contains(name)
    }

    taken = words.sights[0]
    expect guide.send(Server.sights.add(Details { name: taken })) fails e
      and e.message.contains(taken)
      and not outside_isolates(e.message).contains(taken)
  })
}
