import calls { Edit }
import tasks
import test_tabs { css }
import server/scenarios { TestClient, move_clock, wait }
import ../share/sky { Details }
import ./account { signed_in }
import ./helpers { Evening, Lodge, arrive, book, march, open_lodge, usual_evening }
import ./lessons
import ./lineage
import ./lodge
import ./main { play, restart }
import ./people
import ./plans
import ./sights
import ./stays { StayDetails }
import ./wishes

with scenarios

fn expected_names(guide: TestClient) -> List<Text> {
  guide.send(Server.check_ins.expected()).map(it => it.name)
}

test "someone who has only joined isn't paired or counted, and has no part in a drawing" {
  play(() => {
    Evening { noor, vega, ann, .. } = usual_evening()
    sam = book("Sam", 2, noor)
    sam.client.send(Server.wishes.make(vega))
    expect sam.client.send(Server.plans.for_guest()).learning.is_empty()
    expect sam.client.send(Server.lineage.of(vega)).is_empty()
    expect sam.client.send(Server.lessons.confirm(vega, ann.id)) fails e
      and e.message == "Ask the guide to check you in first."
    expect noor.send(Server.lessons.mark_taught(vega, sam.id)) fails e
      and e.message == "Only a guest who has been checked in can be marked."

    expect ann.client.send(Server.plans.for_guest()).teaching.map(it => it.learner.name) == ["Cy"]
    expect sam.client.send(Server.sights.one(vega)).waiting == 1
    expect noor.send(Server.plans.for_guide()).guests_here == 3
  })
}

test "from check-in a wish is paired and counted, and the drawing is shown, even after a restart" {
  play(() => {
    Evening { noor, vega, .. } = usual_evening()
    sam = book("Sam", 2, noor)
    sam.client.send(Server.wishes.make(vega))
    noor.send(Server.check_ins.check_in(sam.id))
    if each(false, true) { restart() }

    teacher = sam.client.send(Server.plans.for_guest()).learning[0].teacher else panic("Ann can")
    expect teacher.name == "Ann" and teacher.spot == "Ann's tent"
    expect sam.client.send(Server.lineage.of(vega)).map(it => it.learner) == ["Ann", "Ben"]
    expect sam.client.send(Server.sights.one(vega)).waiting == 2
    expect noor.send(Server.plans.for_guide()).guests_here == 4 and expected_names(noor).is_empty()
  })
}

test "a guest who has left and enters a new date counts as having left until they're checked in" {
  play(() => {
    Evening { noor, noor_id, vega, ann, cy, .. } = usual_evening()
    ann.change_stay(stay => { stay.leaves_on = march(1) })
    move_clock(24h)
    ann.change_stay(stay => { stay.leaves_on = march(3) })
    expect cy.teacher() == "Ben" and expected_names(noor) == ["Ann"]
    drawing = ann.client.send(Server.lineage.of(vega))
    expect drawing.map(it => "{it.learner} {it.is_here}") == ["Ann false", "Ben true"]

    noor.send(Server.check_ins.check_in(ann.id))
    expect cy.teacher() == "Ann"
    expect noor.send(Server.lessons.undo(vega, ann.id, noor_id)) fails e
      and e.message == "A lesson from an earlier stay can't be undone."
  })
}

test "a guest who is expected again can confirm a lesson, and comes back on the night of check-in" {
  play(() => {
    Evening { noor, vega, ben, cy, .. } = usual_evening()
    for day in [1, 6] {
      cy.change_stay(stay => { stay.leaves_on = march(day) })
    }

    cy.client.send(Server.lessons.confirm(vega, ben.id))
    undoing = Server.lessons.undo(vega, cy.id, ben.id)
    expect cy.client.send(undoing) fails e and e.message.contains("who has left")

    is_next_night = each(false, true)
    if is_next_night { move_clock(24h) }
    noor.send(Server.check_ins.check_in(cy.id))
    expect cy.client.post_call(undoing).status() == if is_next_night { 403 } else { 200 }
  })
}

test "whether they joined or were invited, a guest is expected until a guide checks them in" {
  play(() => {
    (Lodge { noor, .. }, ann, (ivy, ivy_id)) =
      (open_lodge(), arrive("Ann", 3), people.invited("Ivy"))
    expect noor.send(Server.check_ins.check_in(ivy_id)) fails e and e.kind is :not_found
    ivy.send(Server.stays.begin(StayDetails { leaves_on: march(9) }))
    sam = book("Sam", 2, noor)
    expect noor.send(Server.check_ins.expected()) == [
      ExpectedGuest { id: sam.id, name: "Sam", email: "Sam@example.com", leaves_on: march(2) },
      ExpectedGuest { id: ivy_id, name: "Ivy", email: "ivy@example.com", leaves_on: march(9) },
    ]

    checking_in = Server.check_ins.check_in(sam.id)
    for guest in [sam, ann] {
      expect guest.client.send(checking_in) fails e and e.kind is :forbidden
    }

    noor.send(checking_in)
    expect expected_names(noor) == ["Ivy"]
    expect noor.send(checking_in) fails e and e.message == "They've already been checked in."
  })
}

test "someone who is disabled or made a guide isn't expected, and can't be checked in" {
  play(() => {
    admin = signed_in("admin")
    sam = book("Sam", 2, admin)
    admin.send(
      each(Server.people.set_disabled(sam.id, true), Server.people.set_role(sam.id, :guide))
    )
    expect expected_names(admin).is_empty()
    expect admin.send(Server.check_ins.check_in(sam.id)) fails e
      and e.message == "They no longer have a guest's account."
  })
}

test "nor can someone whose date has come" {
  play(() => {
    admin = signed_in("admin")
    sam = book("Sam", 2, admin)
    move_clock(20h + 50m)
    expect expected_names(admin) == ["Sam"]
    move_clock(10m)
    expect expected_names(admin).is_empty()
    expect admin.send(Server.check_ins.check_in(sam.id)) fails e
      and e.message == "Their departure date has come."
  })
}

test "a check-in lasts however the date is moved, and a new date after leaving needs another" {
  play(() => {
    Evening { noor, vega, ann, ben, cy, .. } = usual_evening()
    ann.change_stay(stay => { stay.leaves_on = march(6) })
    _ = noor.send(Server.lodge.set_departure(cy.id, Edit.of(march(6), march(2))))
    expect expected_names(noor).is_empty() and cy.teacher() == "Ben"
    cy.client.send(Server.wishes.pass_over(vega, ben.id))
    expect cy.teacher() == "Ann"

    move_clock(24h)
    _ = noor.send(Server.lodge.set_departure(cy.id, Edit.of(march(2), march(6))))
    for day in [2, 4] {
      ben.change_stay(stay => { stay.leaves_on = march(day) })
    }

    expect expected_names(noor) == ["Ben", "Cy"]
  })
}

// In Phoenix it's still the night of February 28.
test "turning the clock back doesn't put someone who has called off their stay back on the list" {
  play(() => {
    admin = signed_in("admin")
    sam = book("Sam", 5, admin)
    sam.change_stay(stay => { stay.leaves_on = march(1) })
    admin.send(Server.lodge.set_time_zone("America/Phoenix"))
    expect expected_names(admin).is_empty()
    expect admin.send(Server.check_ins.check_in(sam.id)) fails e
      and e.message == "Their departure date has come."
  })
}

test "someone who is checked in twice just as they're disabled isn't left here" {
  play(() => {
    admin = signed_in("admin")
    sam = book("Sam", 5, admin)
    replies = simulate(only: [], () => tasks.map_index(3, i => if i == 0 {
      admin.post_call(Server.people.set_disabled(sam.id, true))
    } else {
      admin.post_call(Server.check_ins.check_in(sam.id))
    }))

    statuses = replies[1..].map(it => it.status()).sorted()
    expect replies[0].status() == 200 and (statuses == [200, 400] or statuses == [400, 400])
    expect admin.send(Server.plans.for_guide()).guests_here == 0
    expect expected_names(admin).is_empty()
  })
}

// ## Through the page

test "the guide sees who is expected, and checks one of them in" with test_tabs {
  play(() => {
    Evening { noor, .. } = usual_evening()
    tab = noor.open_tab("/")
    expect tab.is_visible("Nobody is expected.")
    lists: List<Text> = ["Only you can show these", "Queued for a guest", "Guests teaching guests"]
    expect tab.texts(css("main h2")) == lists + ["Expected guests"]
    _ = (book("Flo", 20, noor), book("Sam", 2, noor))
    wait(3s)
    expect tab.texts(css(".expected tbody td")) == [
      "Sam", "Sam@example.com", "Tue, Mar 2", "Check in",
      "Flo", "Flo@example.com", "Sat, Mar 20", "Check in",
    ]

    expect tab.texts(css("main h2")) == ["Expected guests"] + lists
    tab.click("Check in Sam, Sam@example.com")
    expect tab.texts(css(".expected tbody strong")) == ["Flo"]
    expect tab.is_visible("Sam is checked in.")
      and tab.texts(css(".stats dd")) == ["4", "0", "0", "1"]
    tab.click("Check in Flo, Flo@example.com")
    expect tab.is_visible("Flo is checked in.") and tab.is_visible("Nobody is expected.")
  })
}

test "an expected guest is told to ask the guide, and is sent no name until she has checked them in"
    with test_tabs {
  play(() => {
    Evening { noor, vega, .. } = usual_evening()
    directed = Details { name: "Vega", directions: "Look straight up." }
    _ = noor.send(Server.sights.update(vega, Edit.of(Details { name: "Vega" }, directed)))
    sam = book("Sam", 2, noor)
    sight = sam.client.open_tab("/sights/{vega}")
    sight.click("I'd like to learn Vega")
    expect sight.is_visible("Look straight up.") and sight.count(css("figure, form, table")) == 0
    expect sight.is_visible("You'll see who has passed this on once the guide has checked you in.")

    tonight = sam.client.open_tab("/")
    expect tonight.is_visible("Ask the guide to check you in when you reach the lodge.")
    expect tonight.texts(css(".learning h3")) == ["Vega"]
    expect ["Noor", "Ann", "Ben"].all(name => not tonight.received_text().contains("\"{name}"))

    noor.send(Server.check_ins.check_in(sam.id))
    wait(3s)
    expect tonight.is_visible("Ask Ann") and tonight.is_visible("Ann's tent")
    expect sight.texts(css(".star .label")) == ["Noor", "Ann", "Ben"]
  })
}

test "someone who never came isn't told that they're in the drawings" with test_tabs {
  play(() => {
    tab = book("Max", 1, signed_in("admin")).client.open_tab("/")
    expect tab.is_visible("Never checked in")
    expect tab.texts(css("p.empty")) == [
      "Your departure date has come. To stay, enter a later one, and ask the guide to check you in.",
    ]
  })
}

test "the guide's list says who is expected, and she's offered only those she can mark"
    with test_tabs {
  set_time_limit(120s)  // The list of choices needs a real browser.
  play(() => {
    Lodge { noor, vega, .. } = open_lodge()
    _ = (book("Max", 1, noor), arrive("Cy", 1), book("Sam", 2, noor), arrive("Ann", 5))
    arrive("Jo", 1).change_stay(stay => { stay.leaves_on = march(3) })
    tab = noor.open_tab("/guests")
    expect tab.texts(css("tbody strong")) == ["Ann", "Sam", "Jo", "Cy", "Max"]
    expect tab.texts(css("tbody .badge"))
      == ["4 nights left", "Expected", "Expected", "Has left", "Never checked in"]

    tab.visit("/sights/{vega}")
    tab.type("Guest", "until")
    expect tab.texts(css("[role=option]"))
      == ["Ann (until Fri, Mar 5)", "Jo (until Wed, Mar 3)", "Cy (until Mon, Mar 1)"]
  })
}
