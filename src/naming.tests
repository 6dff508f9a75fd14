// Who may change a name, and what a new one may be.
import calls { Edit }
import tasks
import test_tabs { BrowserTab, css }
import server/scenarios { TestClient, anonymous, move_clock, wait }
import ../share/sky { Details }
import ./account { signed_in }
import ./check_ins
import ./helpers {
  Evening, Lodge, arrive, book, lesson_cells, lines, march, open_lodge, own_name, take_name,
  usual_evening,
}
import ./lessons
import ./lodge
import ./main { play, restart }
import ./people
import ./plans
import ./sights
import ./stays
import ./wishes

with scenarios

fn rename_by_form(tab: BrowserTab, name: Str) {
  tab.type("Your name", name)
  tab.click("Change name")
}

fn rename_in_list(tab: BrowserTab, old_name: Str, name: Str) {
  tab.click("Change {old_name}'s name")
  tab.type("Name", name)
  tab.click("Save")
}

fn all_names(staff: TestClient) -> List<Text> {
  staff.send(Server.people.list()).map(it => it.name).sorted()
}

const fixed_name = "This name is in a drawing from a stay that's over, so it can't be changed."

// ## Changing your own

test "a guest corrects his name, and open screens show it, as they do after a restart"
    with test_tabs {
  play(() => {
    Evening { noor, vega, ben, cy, .. } = usual_evening()
    _ = book("Sam", 7, noor)
    (desk, sky) = (
      noor.open_tab("/guests", browser: "desk"),
      cy.client.open_tab("/sights/{vega}", browser: "sky"),
    )
    phone = ben.client.open_tab("/account", browser: "phone")
    expect phone.value("Your name") == "Ben"
    rename_by_form(phone, "Benjamin")
    expect phone.is_visible("Your name is saved.")
    wait(3s)
    expect desk.texts(css("tbody strong")) == ["Ann", "Benjamin", "Cy", "Sam"]
    expect sky.texts(css(".star .label")) == ["Noor", "Ann", "Benjamin"]
    expect lesson_cells(sky)
      == ["Ann", "Noor", "Mar 1, 2027", "1", "Benjamin", "Ann", "Mar 1, 2027", "2"]

    restart()
    expect own_name(ben.client) == "Benjamin" and own_name(signed_in("Ben")) == "Benjamin"
  })
}

test "the first admin corrects her name, and teaches under it" with test_tabs {
  play(() => {
    (Evening { vega, cy, .. }, admin) = (usual_evening(), signed_in("admin"))
    tab = admin.open_tab("/account")
    expect tab.value("Your name") == "Admin" and tab.texts(css("header .avatar")) == ["A"]
    rename_by_form(tab, "Rosa")
    expect tab.texts(css("header .avatar")) == ["R"]
    admin.send(Server.lessons.mark_taught(vega, cy.id))
    restart()
    expect lines(admin, vega) == ["Noor > Ann 1", "Rosa > Cy 1", "Ann > Ben 2"]
  })
}

test "a guide who has already taught corrects her name, and heads her line under it" {
  play(() => {
    Evening { noor, vega, .. } = usual_evening()
    take_name(noor, "Noor Haddad")
    expect lines(noor, vega) == ["Noor Haddad > Ann 1", "Ann > Ben 2"]
  })
}

test "a name has to be one that they could have joined with, and may be another's" with test_tabs {
  play(() => {
    Evening { ann, cy, .. } = usual_evening()
    tab = cy.client.open_tab("/account")
    rename_by_form(tab, each("", "   ", "a".repeat(101)))
    expect tab.is_visible("Enter a name of up to 100 characters.") and own_name(cy.client) == "Cy"

    for name in ["a".repeat(100), "é".repeat(100), "Ann"] {
      rename_by_form(tab, name)
      expect own_name(cy.client) == name
    }

    [meeting] = cy.client.send(Server.plans.for_guest()).learning else panic("he has one wish")
    expect meeting.learner.id == cy.id and meeting.teacher?.id == ann.id
  })
}

test "a new name moves nobody in the queue" with test_tabs {
  play(() => {
    Evening { noor, vega, ann, ben, cy, .. } = usual_evening()
    ann.change_stay(stay => { stay.lesson_limit = 2 })
    ben.change_stay(stay => { stay.will_teach = false })
    (di, ed) = (arrive("Di", 6), arrive("Ed", 6))
    for guest in [di, ed] { guest.client.send(Server.wishes.make(vega)) }
    desk = noor.open_tab("/")
    expect desk.texts(css(".queued strong")) == ["Di: Vega", "Ed: Vega"]
    take_name(ed.client, "Abe")
    wait(3s)
    expect desk.texts(css(".queued strong")) == ["Di: Vega", "Abe: Vega"]
    expect desk.texts(css(".paired strong")) == ["Ann → Cy"] and cy.teacher() == "Ann"
  })
}

test "a guest who has left keeps their name if it's in a drawing, until they're checked in again"
    with test_tabs {
  play(() => {
    Evening { noor, vega, ben, cy, .. } = usual_evening()
    move_clock(24h * 5)
    take_name(cy.client, "Cyrus")

    tab = ben.client.open_tab("/account")
    rename_by_form(tab, "Benjamin")
    expect tab.is_visible(fixed_name)
    ben.change_stay(stay => { stay.leaves_on = march(9) })
    expect take_name(ben.client, "Benjamin") fails e and e.message == fixed_name
    expect lines(noor, vega) == ["Noor > Ann 1", "Ann > Ben 2"]

    noor.send(Server.check_ins.check_in(ben.id))
    tab.click("Change name")
    expect lines(noor, vega) == ["Noor > Ann 1", "Ann > Benjamin 2"]
  })
}

// ## From the guide's list

test "the guide changes a teacher's name, and her learner's open screen shows it" with test_tabs {
  play(() => {
    Evening { noor, vega, ann, cy, .. } = usual_evening()
    phone = cy.client.open_tab("/", browser: "phone")
    hers = ann.client.open_tab("/account", browser: "hers")
    desk = noor.open_tab("/guests", browser: "desk")
    expect phone.is_visible("Ask Ann")
    desk.click("Change Ann's name")
    expect desk.value("Name") == "Ann"
    desk.type("Name", " ")
    desk.click("Save")
    expect desk.is_visible("Enter a name of up to 100 characters.")
    desk.type("Name", "Ann Okafor")
    desk.click("Save")
    wait(3s)
    expect phone.is_visible("Ask Ann Okafor") and hers.value("Your name") == "Ann Okafor"

    desk.visit("/sights/{vega}")
    expect lesson_cells(desk)
      == ["Ann Okafor", "Noor", "Mar 1, 2027", "1", "Ben", "Ann Okafor", "Mar 1, 2027", "2"]
    hers.visit("/")
    expect hers.is_visible("1 of 4 lessons given tonight")
  })
}

test "an expected guest is renamed by himself and by the guide, and is still expected"
    with test_tabs {
  play(() => {
    Evening { noor, vega, .. } = usual_evening()
    sam = book("Sam", 7, noor)
    (tonight, list) = (noor.open_tab("/"), noor.open_tab("/guests"))
    take_name(sam.client, "Samir")
    wait(3s)
    expect tonight.texts(css(".expected strong")) == ["Samir"]
    rename_in_list(list, "Samir", "Samir Aziz")
    wait(3s)
    expect tonight.texts(css(".expected strong")) == ["Samir Aziz"]
    expect sam.client.send(Server.stays.standing()) is some(:expected)
    expect lines(sam.client, vega).is_empty()
  })
}

test "only a guide changes another's name, and never a guide's or an admin's" {
  play(() => {
    (Evening { noor, ann, cy, .. }, admin) = (usual_evening(), signed_in("admin"))
    (_, lea_id) = people.invited("Lea", :guide)
    admin_id = people.id_of(admin, "admin")
    before = all_names(admin)
    for (caller, id, name) in [
      (cy.client, ann.id, "Ann"),
      (noor, admin_id, "Admin"),
      (noor, lea_id, "Lea"),
      (admin, lea_id, "Lea"),
    ] {
      expect caller.send(Server.lodge.set_name(id, Edit.of(name, "Zed"))) fails e
        and e.kind is :forbidden
    }

    expect anonymous().send(Server.lodge.set_name(cy.id, Edit.of("Cy", "Zed"))) fails e
      and e.kind is :signed_out
    expect anonymous().send(Server.account.set_name(Edit.of("Cy", "Zed"))) fails e
      and e.kind is :signed_out
    expect noor.send(Server.lodge.set_name("nobody", Edit.of("Cy", "Zed"))) fails e
      and e.kind is :not_found
    expect all_names(admin) == before
  })
}

test "the guide's form says why it can't rename a new guide, or a leaver who is drawn"
    with test_tabs {
  play(() => {
    (Evening { noor, ben, cy, .. }, admin) = (usual_evening(), signed_in("admin"))
    sam = book("Sam", 7, noor)
    admin.send(Server.people.set_role(cy.id, :guide))
    for guest in [ben, sam] { admin.send(Server.people.set_disabled(guest.id, true)) }
    desk = noor.open_tab("/guests")
    for (name, reason) in [
      ("Cy", "Guides and admins change their own names, under Your account."),
      ("Ben", fixed_name),
    ] {
      rename_in_list(desk, name, "Zed")
      expect desk.is_visible(reason)
      desk.click("Cancel")
    }

    rename_in_list(desk, "Sam", "Samir")
    expect all_names(admin) == ["Admin", "Ann", "Ben", "Cy", "Noor", "Samir"]
  })
}

test "a guide who has taught, and is now a guest, is still the only one who changes her name" {
  play(() => {
    (Evening { noor, noor_id, vega, .. }, admin) = (usual_evening(), signed_in("admin"))
    admin.send(Server.people.set_role(noor_id, :guest))
    expect admin.send(Server.lodge.set_name(noor_id, Edit.of("Noor", "Zed"))) fails e
      and e.message.contains("only they can change their name")
    take_name(noor, "Nour")
    expect lines(admin, vega) == ["Nour > Ann 1", "Ann > Ben 2"]
  })
}

test "the server refuses a bad name that no form has checked" {
  play(() => {
    Evening { noor, cy, .. } = usual_evening()
    is_by_guide = each(false, true)
    for name in ["", "   ", "a".repeat(101), "Cyrus"] {
      change = "\"name\":\{\"was\":\"Cy\",\"now\":\"{name}\"\}"
      reply = if is_by_guide {
        noor.post("/_calls/lodge/set_name", "\{\"id\":\"{cy.id}\",{change}\}")
      } else {
        cy.client.post("/_calls/account/set_name", "\{{change}\}")
      }

      expect (reply.status(), own_name(cy.client))
        == if name == "Cyrus" { (200, "Cyrus") } else { (400, "Cy") }
    }
  })
}

test "if a guest and the guide change his name at the same time, just one of them is saved" {
  play(() => {
    Evening { noor, ben, .. } = usual_evening()
    (clients, names) = ([ben.client, noor], ["Benjamin", "Benji"])
    calls = [
      Server.account.set_name(Edit.of("Ben", "Benjamin")),
      Server.lodge.set_name(ben.id, Edit.of("Ben", "Benji")),
    ]
    replies = simulate(only: [], () => tasks.map_index(2, i => clients[i].post_call(calls[i])))
    expect replies.map(it => it.status()).sorted() == [200, 400]
    expect replies.any(it => it.contains("changed since you saw it"))
    expect own_name(ben.client) == names[if replies[0].status() == 200 { 0 } else { 1 }]
  })
}

// ## Characters that can't be seen

test "a sight can't be listed again with an invisible character or other spaces" {
  play(() => {
    Lodge { noor, .. } = open_lodge()
    mars = noor.send(Server.sights.add(Details { name: "Mars" }))
    _ = noor.send(Server.sights.add(Details { name: "Orion Nebula" }))
    (name, listed) = each(
      ("Vega\u{200b}", "Vega"),
      ("Orion  Nebula", "Orion Nebula"),
      ("Orion\u{a0}Nebula", "Orion Nebula"),
    )
    refusal = "{listed} is already on the list."
    expect noor.send(Server.sights.add(Details { name })) fails e and e.message == refusal
    renaming = Server.sights.update(mars, Edit.of(Details { name: "Mars" }, Details { name }))
    expect noor.send(renaming) fails e and e.message == refusal
    _ = noor.send(Server.sights.add(Details { name: "Vega B" }))
  })
}

const control_refusal =
  "A name can't have a line break, a control character or a direction override."

const unseen_refusal = "Enter a name that can be seen."

test "a name with a control character or nothing visible is refused, however it's given" {
  play(() => {
    (Lodge { noor, vega, .. }, ann) = (open_lodge(), arrive("Ann", 5))
    (name, reason) = each(
      ("A\nB", control_refusal),
      ("A\u{0}B", control_refusal),
      ("\u{202e}Ann", control_refusal),
      ("\u{200e}", unseen_refusal),
      ("\u{3164}", unseen_refusal),
    )
    expect take_name(ann.client, name) fails e and e.message == reason
    expect noor.send(Server.lodge.set_name(ann.id, Edit.of("Ann", name))) fails e
      and e.message == reason
    expect anonymous().send(Server.account.join(name, "bo@example.com", "a-password", none)) fails e
      and e.message == reason
    expect noor.send(Server.people.invite(name, "cy@example.com", :guest)) fails e
      and e.message == reason
    expect noor.send(Server.people.list()).map(it => it.name) == ["Admin", "Noor", "Ann"]

    expect noor.send(Server.sights.add(Details { name })) fails e and e.message == reason
    renaming = Server.sights.update(vega, Edit.of(Details { name: "Vega" }, Details { name }))
    expect noor.send(renaming) fails e and e.message == reason
  })
}

test "the joiners in a Persian name and in an emoji are allowed" {
  play(() => {
    (Lodge { noor, .. }, ann) = (open_lodge(), arrive("Ann", 5))
    name = each("علی\u{200c}رضا", "👩\u{200d}🚀", "❤\u{fe0f}\u{200d}🔥")
    take_name(ann.client, name)
    expect own_name(ann.client) == name
    _ = noor.send(Server.sights.add(Details { name }))
  })
}

// ## The checks themselves

table Unseen | text: Str {
  nothing    | ""
  zero_width | "\u{200b}"
  non_joiner | "\u{200c}"
  joiner     | "\u{200d}"
  mark       | "\u{200f}"
  soft       | "\u{ad}"
  byte_order | "\u{feff}"
  filler     | "\u{3164}"
  selector   | "\u{fe0f}"
  tag        | "\u{e0041}"
}

table Space   | text: Str {
  plain       | " "
  no_break    | "\u{a0}"
  thin        | "\u{2009}"
  ideographic | "\u{3000}"
  braille     | "\u{2800}"
}

test "capitals, invisible characters and spacing never make a name different, or unfit" (
  changes: List<(Unseen, Space, Bool)>,
) {
  var name = "", blank = ""
  for i, letter in "étoile du nord".chars.list() {
    (unseen, space, is_changed) = changes.get(i) else (Unseen.nothing, Space.plain, false)
    name.add(unseen.text)
    blank.add("{unseen.text}{space.text}")
    if letter == ' ' {
      name.add(space.text.repeat(if is_changed { 3 } else { 1 }))
    } else {
      name.push_char(if is_changed { unicode.upper_char(letter) } else { letter })
    }
  }

  expect key("{blank}{name}{blank}") == key("Étoile du Nord") and is_fit(name) and not is_fit(blank)
  for other in ["Etoile du Nord", "Étoile duNord", "Étoile du Nord B"] {
    expect key(name) != key(other)
  }
}

test "every line break, control character and direction override makes a name unfit" {
  for (first, last) in [(0, 0x1f), (0x7f, 0x9f), (0x2028, 0x202e), (0x2066, 0x2069)] {
    for code in first..=last {
      letter = Char.of(code) else panic("these are all characters")
      expect not ["{letter}Ann", "A{letter}nn", "Ann{letter}"].any(it => is_fit(it))
    }
  }
}
