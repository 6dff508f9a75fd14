// Correcting a name.
import calls { Edit }
import test_tabs { BrowserTab, css }
import server/scenarios { TestClient, anonymous, kill, move_clock, start, wait }
import ./account { UserName, signed_in }
import ./check_ins
import ./helpers { Guest, arrive, book, march, open_lodge, pass_along }
import ./lessons
import ./lineage
import ./lodge
import ./main { play }
import ./people
import ./plans
import ./wishes

with scenarios

data Scene { noor: TestClient, vega: Text, ann: Guest, bne: Guest, cy: Guest, sam: Guest }

// Noor has shown Vega to Ann, who has shown Bne. Cy is paired with Ann, and Sam is expected.
fn scene() -> Scene {
  (noor, vega) = open_lodge()
  (ann, bne, cy) = (arrive("Ann", 3), arrive("Bne", 5), arrive("Cy", 6))
  pass_along(noor, vega, [ann, bne])
  cy.client.send(Server.wishes.make(vega))
  Scene { noor, vega, ann, bne, cy, sam: book("Sam", 7, noor) }
}

fn name_of(client: TestClient) -> Text { client.send(Server.account.my_name()) }

fn rename(client: TestClient, name: UserName) {
  saved = client.send(Server.account.set_name(Edit.of(name_of(client), name)))
  expect saved == name
}

fn rename_by_form(tab: BrowserTab, name: Str) {
  tab.type("Your name", name)
  tab.click("Change name")
}

fn lines(viewer: TestClient, sight_id: Str) -> List<Text> {
  viewer.send(Server.lineage.of(sight_id)).map(it => "{it.teacher} > {it.learner}")
}

fn lesson_cells(tab: BrowserTab) -> List<Text> { tab.texts(css("tbody td")).filter(it => it != "") }

const fixed_name = "This name is in a drawing from a stay that's over, so it can't be changed."

test "a guest corrects his name, and open screens show it, as they do after a restart"
    with test_tabs {
  play(() => {
    Scene { noor, vega, bne, cy, .. } = scene()
    (desk, sky) = (
      noor.open_tab("/guests", browser: "desk"),
      cy.client.open_tab("/sights/{vega}", browser: "sky"),
    )
    phone = bne.client.open_tab("/account", browser: "phone")
    expect phone.value("Your name") == "Bne"
    rename_by_form(phone, "Ben")
    expect phone.is_visible("Your name is saved.")
    wait(3s)
    expect desk.texts(css("tbody strong")) == ["Ann", "Ben", "Cy", "Sam"]
    expect sky.texts(css(".star text")) == ["Noor", "Ann", "Ben"]
    expect lesson_cells(sky)
      == ["Ann", "Noor", "Mar 1, 2027", "1", "Ben", "Ann", "Mar 1, 2027", "2"]

    kill()
    start([])
    expect name_of(bne.client) == "Ben" and name_of(signed_in("Bne")) == "Ben"
  })
}

test "the first admin corrects her name, and teaches under it" with test_tabs {
  play(() => {
    (Scene { vega, cy, .. }, admin) = (scene(), signed_in("admin"))
    tab = admin.open_tab("/account")
    expect tab.value("Your name") == "Admin" and tab.texts(css("header .avatar")) == ["A"]
    rename_by_form(tab, "Rosa")
    expect tab.texts(css("header .avatar")) == ["R"]
    admin.send(Server.lessons.mark_taught(vega, cy.id))
    kill()
    start([])
    expect lines(admin, vega) == ["Noor > Ann", "Rosa > Cy", "Ann > Bne"]
  })
}

test "a guide who has already taught corrects her name, and heads her line under it" {
  play(() => {
    Scene { noor, vega, .. } = scene()
    rename(noor, "Noor Haddad")
    expect lines(noor, vega) == ["Noor Haddad > Ann", "Ann > Bne"]
  })
}

test "a name has to be one that they could have joined with, and may be another's" with test_tabs {
  play(() => {
    Scene { ann, cy, .. } = scene()
    tab = cy.client.open_tab("/account")
    rename_by_form(tab, each("", "   ", "a".repeat(101)))
    expect tab.is_visible("Enter a name of up to 100 characters.") and name_of(cy.client) == "Cy"

    for name in ["a".repeat(100), "é".repeat(100), "Ann"] {
      rename_by_form(tab, name)
      expect name_of(cy.client) == name
    }

    [meeting] = cy.client.send(Server.plans.for_guest()).learning else panic("he has one wish")
    expect meeting.learner.id == cy.id and meeting.teacher?.id == ann.id
  })
}

test "a new name moves nobody in the queue" with test_tabs {
  play(() => {
    Scene { noor, vega, ann, bne, cy, .. } = scene()
    ann.change_stay(stay => { stay.lesson_limit = 2 })
    bne.change_stay(stay => { stay.will_teach = false })
    (di, ed) = (arrive("Di", 6), arrive("Ed", 6))
    for guest in [di, ed] { guest.client.send(Server.wishes.make(vega)) }
    desk = noor.open_tab("/")
    expect desk.texts(css(".queued strong")) == ["Di: Vega", "Ed: Vega"]
    rename(ed.client, "Abe")
    wait(3s)
    expect desk.texts(css(".queued strong")) == ["Di: Vega", "Abe: Vega"]
    expect desk.texts(css(".paired strong")) == ["Ann → Cy"] and cy.teacher() == "Ann"
  })
}

test "a guest who has left keeps their name if it's in a drawing, until they're checked in again"
    with test_tabs {
  play(() => {
    Scene { noor, vega, bne, cy, .. } = scene()
    move_clock(24h * 5)
    rename(cy.client, "Cyrus")

    tab = bne.client.open_tab("/account")
    rename_by_form(tab, "Ben")
    expect tab.is_visible(fixed_name)
    bne.change_stay(stay => { stay.leaves_on = march(9) })
    expect rename(bne.client, "Ben") fails e and e.message == fixed_name
    expect lines(noor, vega) == ["Noor > Ann", "Ann > Bne"]

    noor.send(Server.check_ins.check_in(bne.id))
    tab.click("Change name")
    expect lines(noor, vega) == ["Noor > Ann", "Ann > Ben"]
  })
}
