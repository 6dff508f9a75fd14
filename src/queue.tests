// Who gets the places on a busy evening, as the guests and the guide change things.
import tasks
import server/scenarios { TestClient, move_clock }
import ../share/sky { Details }
import ./account { signed_in }
import ./check_ins
import ./helpers { BusyEvening, Guest, Lodge, arrive, busy_evening, march, open_lodge, pass_along }
import ./lessons
import ./main { play, restart }
import ./people { invited }
import ./plans { Meeting }
import ./sights
import ./stays { StayDetails }
import ./wishes

with scenarios

fn sent_to(meeting: Meeting) -> Text {
  meeting.teacher?.name else if meeting.is_queued { "queue" } else { "guide" }
}

// Returns the guide's three lists, one after another: the paired, the queued and her own.
fn night(guide: TestClient) -> Text {
  plan = guide.send(Server.plans.for_guide())
  (plan.paired + plan.queued + plan.waiting)
    .map(it => "{sent_to(it)} > {it.learner.name}")
    .join(", ")
}

fn given_by(guest: Guest) -> Int { guest.client.send(Server.plans.for_guest()).lessons_given }

const at_first = "Ann > Cy, Ben > Di, Ann > Ed, queue > Flo"

test "places go to those who leave soonest, and then to the older wish, even after a restart" {
  play(() => {
    BusyEvening { noor, vega, ann, flo, .. } = busy_evening()
    if each(false, true) { restart() }

    expect night(noor) == at_first and given_by(ann) == 0
    expect flo.client.send(Server.plans.for_guest()).learning.map(sent_to) == ["queue"]
    expect flo.client.send(Server.sights.one(vega)).waiting == 4
  })
}

test "a limit covers all sights together" {
  play(() => {
    BusyEvening { noor, vega, mars, cy, di, .. } = busy_evening()
    cy.client.send(Server.wishes.make(mars))
    expect night(noor) == "Ann > Cy, Ann > Cy, Ben > Ed, queue > Di, queue > Flo"
    noor.send(Server.lessons.mark_taught(vega, di.id))
    expect night(noor) == "Ann > Cy, Ann > Cy, Ben > Ed, queue > Flo"
  })
}

test "a confirmed lesson keeps its place, and a new teacher brings four more" {
  play(() => {
    BusyEvening { noor, vega, ann, cy, .. } = busy_evening()
    cy.client.send(Server.lessons.confirm(vega, ann.id))
    expect given_by(ann) == 1 and night(noor) == "Ben > Di, Ann > Ed, queue > Flo"
    cy.change_stay(stay => { stay.will_teach = true })
    expect night(noor) == "Cy > Di, Ann > Ed, Cy > Flo"
  })
}

test "a full teacher's lesson counts, an undo keeps a wish's age, and a wish made again is new" {
  play(() => {
    BusyEvening { noor, vega, ben, di, ed, flo, .. } = busy_evening()
    flo.client.send(Server.lessons.confirm(vega, ben.id))
    expect night(noor) == "Ann > Cy, Ann > Ed, queue > Di"
    di.client.send(Server.lessons.confirm(vega, ben.id))
    expect given_by(ben) == 2
    for guest in [flo, di] {
      guest.client.send(Server.lessons.undo(vega, guest.id, ben.id))
    }

    expect given_by(ben) == 0 and night(noor) == at_first

    ed.client.send(Server.lessons.confirm(vega, ben.id))
    ed.client.send(Server.lessons.undo(vega, ed.id, ben.id))
    ed.client.send(Server.wishes.make(vega))
    expect night(noor) == at_first

    restart()
    ed.client.send(Server.wishes.drop(vega))
    ed.client.send(Server.wishes.make(vega))
    expect night(noor) == "Ann > Cy, Ann > Di, Ben > Ed, queue > Flo"
  })
}

test "a learner on their final night is served first, and goes to the guide if everyone is full" {
  play(() => {
    BusyEvening { noor, ann, cy, flo, .. } = busy_evening()
    flo.change_stay(stay => { stay.leaves_on = march(2) })
    expect night(noor) == "Ann > Flo, Ann > Cy, Ben > Ed, queue > Di"
    ann.change_stay(stay => { stay.will_teach = false })
    cy.change_stay(stay => { stay.leaves_on = march(2) })
    expect night(noor) == "Ben > Flo, queue > Ed, queue > Di, guide > Cy"
    expect cy.client.send(Server.plans.for_guest()).learning.map(sent_to) == ["guide"]
  })
}

test "a wish keeps its age when its guest asks for another teacher, or starts over" {
  play(() => {
    BusyEvening { noor, vega, ann, ben, ed, .. } = busy_evening()
    ed.client.send(Server.wishes.pass_over(vega, ann.id))
    expect night(noor) == "Ann > Cy, Ann > Di, Ben > Ed, queue > Flo"
    ed.client.send(Server.wishes.pass_over(vega, ben.id))
    expect night(noor) == "Ann > Cy, Ann > Di, Ben > Flo, guide > Ed"
    ed.client.send(Server.wishes.start_over(vega))
    expect night(noor) == at_first
  })
}

test "a lesson that a guest gave tonight as a guide counts against her limit" {
  play(() => {
    (Lodge { noor, vega, .. }, ben, cy) = (open_lodge(), arrive("Ben", 5), arrive("Cy", 5))
    mars = noor.send(Server.sights.add(Details { name: "Mars" }))
    (client, id) = invited("Lea", :guide)
    lea = Guest { client, id }
    pass_along(lea.client, vega, [ben])

    signed_in("admin").send(Server.people.set_role(lea.id, :guest))
    lea.client.send(Server.stays.begin(StayDetails { leaves_on: march(3), lesson_limit: 1 }))
    noor.send(Server.check_ins.check_in(lea.id))
    pass_along(noor, mars, [lea])
    cy.client.send(Server.wishes.make(mars))
    expect given_by(lea) == 1 and night(noor) == "queue > Cy"
    lea.change_stay(stay => { stay.lesson_limit = 2 })
    expect night(noor) == "Lea > Cy"
  })
}

test "each night starts afresh" {
  play(() => {
    BusyEvening { noor, vega, ben, di, .. } = busy_evening()
    di.client.send(Server.lessons.confirm(vega, ben.id))
    move_clock(20h)
    expect given_by(ben) == 1
    move_clock(1h)
    expect given_by(ben) == 0 and night(noor) == "Ben > Cy, queue > Ed, queue > Flo"
  })
}

test "a teacher with the highest limit is sent all four" {
  play(() => {
    BusyEvening { noor, ann, .. } = busy_evening()
    ann.change_stay(stay => { stay.lesson_limit = 20 })
    expect night(noor) == "Ann > Cy, Ann > Di, Ann > Ed, Ann > Flo"
  })
}

test "guests who confirm and wish at the same time don't overfill a teacher" {
  play(() => {
    BusyEvening { noor, vega, mars, ann, ben, cy, di, ed, flo } = busy_evening()
    (clients, calls) = (
      [cy.client, di.client, ed.client, flo.client],
      [
        Server.lessons.confirm(vega, ann.id),
        Server.lessons.confirm(vega, ben.id),
        Server.wishes.make(mars),
        Server.wishes.make(mars),
      ],
    )
    replies = simulate(only: [], () => tasks.map_index(4, i => clients[i].post_call(calls[i])))
    expect replies.all(it => it.status() == 200)
    expect night(noor) == "Ann > Ed, queue > Ed, queue > Flo, queue > Flo"
  })
}
