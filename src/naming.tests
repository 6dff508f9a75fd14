// Names with characters that can't be seen.
import calls { Edit }
import server/scenarios { anonymous }
import ../share/sky { Details }
import ./account
import ./helpers { arrive, name_of, open_lodge, rename }
import ./lodge
import ./main { play }
import ./people
import ./sights

with scenarios

test "a sight can't be listed again with an invisible character or other spaces" {
  play(() => {
    (noor, _) = open_lodge()
    mars = noor.send(Server.sights.add(Details { name: "Mars" }))
    _ = noor.send(Server.sights.add(Details { name: "Orion Nebula" }))
    (name, listed) = each(
      ("Vega\u{200b}", "Vega"),
      ("Orion  Nebula", "Orion Nebula"),
      ("Orion\u{a0}Nebula", "Orion Nebula"),
    )
    refusal = "{listed} is already on the list."
    expect noor.send(Server.sights.add(Details { name })) fails e and e.message == refusal
    renaming = Server.sights.update(mars, Edit.of(Details { name: "Mars" }, Details { name }))
    expect noor.send(renaming) fails e and e.message == refusal
    _ = noor.send(Server.sights.add(Details { name: "Vega B" }))
  })
}

const control_refusal =
  "A name can't have a line break, a control character or a direction override."

const unseen_refusal = "Enter a name that can be seen."

test "a name with a control character or nothing visible is refused, however it's given" {
  play(() => {
    ((noor, vega), ann) = (open_lodge(), arrive("Ann", 5))
    (name, reason) = each(
      ("A\nB", control_refusal),
      ("A\u{0}B", control_refusal),
      ("\u{202e}Ann", control_refusal),
      ("\u{200e}", unseen_refusal),
      ("\u{3164}", unseen_refusal),
    )
    expect rename(ann.client, name) fails e and e.message == reason
    expect noor.send(Server.lodge.set_name(ann.id, Edit.of("Ann", name))) fails e
      and e.message == reason
    expect anonymous().send(Server.account.join(name, "bo@example.com", "a-password", none)) fails e
      and e.message == reason
    expect noor.send(Server.people.invite(name, "cy@example.com", :guest)) fails e
      and e.message == reason
    expect noor.send(Server.people.list()).map(it => it.name) == ["Admin", "Noor", "Ann"]

    expect noor.send(Server.sights.add(Details { name })) fails e and e.message == reason
    renaming = Server.sights.update(vega, Edit.of(Details { name: "Vega" }, Details { name }))
    expect noor.send(renaming) fails e and e.message == reason
  })
}

test "the joiners in a Persian name and in an emoji are allowed" {
  play(() => {
    ((noor, _), ann) = (open_lodge(), arrive("Ann", 5))
    name = each("علی\u{200c}رضا", "👩\u{200d}🚀", "❤\u{fe0f}\u{200d}🔥")
    rename(ann.client, name)
    expect name_of(ann.client) == name
    _ = noor.send(Server.sights.add(Details { name }))
  })
}

// ## The rules themselves

table Unseen | text: Str {
  nothing    | ""
  zero_width | "\u{200b}"
  non_joiner | "\u{200c}"
  joiner     | "\u{200d}"
  mark       | "\u{200f}"
  soft       | "\u{ad}"
  byte_order | "\u{feff}"
  filler     | "\u{3164}"
  selector   | "\u{fe0f}"
  tag        | "\u{e0041}"
}

table Space   | text: Str {
  plain       | " "
  no_break    | "\u{a0}"
  thin        | "\u{2009}"
  ideographic | "\u{3000}"
  braille     | "\u{2800}"
}

test "capitals, invisible characters and spacing never make a name different, or unfit" (
  changes: List<(Unseen, Space, Bool)>,
) {
  var name = "", blank = ""
  for i, letter in "étoile du nord".chars.list() {
    (unseen, space, is_changed) = changes.get(i) else (Unseen.nothing, Space.plain, false)
    name.add(unseen.text)
    blank.add("{unseen.text}{space.text}")
    if letter == ' ' {
      name.add(space.text.repeat(if is_changed { 3 } else { 1 }))
    } else {
      name.push_char(if is_changed { unicode.upper_char(letter) } else { letter })
    }
  }

  expect key("{blank}{name}{blank}") == key("Étoile du Nord") and is_fit(name) and not is_fit(blank)
  for other in ["Etoile du Nord", "Étoile duNord", "Étoile du Nord B"] {
    expect key(name) != key(other)
  }
}

test "every line break, control character and direction override makes a name unfit" {
  for (first, last) in [(0, 0x1f), (0x7f, 0x9f), (0x2028, 0x202e), (0x2066, 0x2069)] {
    for code in first..=last {
      letter = Char.of(code) else panic("these are all characters")
      expect not ["{letter}Ann", "A{letter}nn", "Ann{letter}"].any(it => is_fit(it))
    }
  }
}
