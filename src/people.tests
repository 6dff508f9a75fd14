import calls { Edit }
import tasks
import test_tabs
import server/scenarios { TestClient, anonymous, checkpoint, move_clock }
import ./account { mailed_code, signed_in }
import ./check_ins
import ./helpers { Guest, Lodge, arrive, march, open_lodge, pass_along }
import ./lodge
import ./main { play, restart }
import ./people
import ./plans
import ./reset
import ./roles { Role }
import ./stays { StayDetails }
import ./wishes

with scenarios

// Returns someone whom the admin has invited, and their account's id.
pub fn invited(name: Str, role: Role = :guest) -> (TestClient, Text) {
  (admin, since) = (signed_in("admin"), checkpoint())
  admin.send(Server.people.invite(name, "{name.lower_ascii()}@example.com", role))
  anonymous().send(Server.reset.set_password(mailed_code(name, since), "a-password"))
  (signed_in(name), id_of(admin, name))
}

// This goes by the address that they joined with, since a name can change or be shared.
pub fn id_of(staff: TestClient, name: Str) -> Text {
  everyone = staff.send(Server.people.list())
  everyone.first_where(it => it.email.equals_no_case_ascii("{name}@example.com"))?.id
    else panic("not listed")
}

test "an admin invites someone as a guide, demotes them, and disables them" with test_tabs {
  play(() => {
    (office, since) = (signed_in("admin").open_tab("/account"), checkpoint())
    office.click("Your menu")
    office.click("Accounts")
    office.type("Their name", "ann")
    office.type("Their email", "ann@example.com")
    office.type("Their role", "guide")
    office.click("Invite")
    anonymous().send(Server.reset.set_password(mailed_code("ann", since), "a-password"))

    ann = signed_in("ann")
    expect ann.send(Server.people.list()).size == 2
    office.click("Make ann@example.com guest")
    expect ann.send(Server.people.list()) fails e and e.kind is :forbidden
    office.click("Disable ann@example.com")
    expect ann.send(Server.people.list()) fails e and e.kind is :signed_out
  })
}

test "guides can't give a role, or change their equals or an admin" {
  play(() => {
    ((ann, _), _) = (invited("ann", :guide), invited("bo", :guide))
    inviting = Server.people.invite("cy", "cy@example.com", :guide)
    expect ann.send(inviting) fails e and e.kind is :forbidden
    for person in ann.send(Server.people.list()) {
      expect ann.send(Server.people.set_disabled(person.id, true)) fails e and e.kind is :forbidden
    }
  })
}

test "an admin can disable another, even the first, but not themselves" {
  play(() => {
    ((ann, ann_id), first) = (invited("ann", :admin), signed_in("admin"))
    ann.send(Server.people.set_disabled(id_of(ann, "admin"), true))
    expect first.send(Server.people.list()) fails e and e.kind is :signed_out
    expect ann.send(Server.people.set_disabled(ann_id, true)) fails e and e.kind is :forbidden
  })
}

// ## What a change of account does to a stay

test "a guest who is disabled or made a guide is checked out, and can't be checked back in" {
  play(() => {
    (admin, ann) = (signed_in("admin"), arrive("Ann", 6))
    admin.send(
      each(Server.people.set_disabled(ann.id, true), Server.people.set_role(ann.id, :guide))
    )
    expect admin.send(Server.lodge.guests())[0].leaves_on == march(1)
    expect admin.send(Server.lodge.set_departure(ann.id, Edit.of(march(1), march(6)))) fails e
      and e.message == "They no longer have a guest's account."
  })
}

test "enabling a guest who isn't disabled, or making a guest a guest, doesn't check them out" {
  play(() => {
    (admin, ann) = (signed_in("admin"), arrive("Ann", 6))
    admin.send(
      each(Server.people.set_disabled(ann.id, false), Server.people.set_role(ann.id, :guest))
    )
    expect ann.client.send(Server.stays.standing()) is some(:here)
  })
}

// In Phoenix it's still the night of February 28, which is before the day they were checked out on.
test "turning the clock back doesn't bring back a guest who was disabled or made a guide" {
  play(() => {
    (Lodge { noor, vega, .. }, admin) = (open_lodge(), signed_in("admin"))
    (ann, bo, cy) = (arrive("Ann", 2), arrive("Bo", 6), arrive("Cy", 6))
    pass_along(noor, vega, [ann, bo])
    cy.client.send(Server.wishes.make(vega))
    admin.send(
      each(Server.people.set_disabled(ann.id, true), Server.people.set_role(ann.id, :guide))
    )
    noor.send(Server.lodge.set_time_zone("America/Phoenix"))
    expect cy.client.send(Server.plans.for_guest()).learning[0].teacher?.name == "Bo"
    expect noor.send(Server.plans.for_guide()).guests_here == 2
  })
}

// At 7 on March 2 the old clock has sent Ann and Ben away, but in Phoenix it's only midnight.
test "a guest who was disabled or made a guide after dawn stays away when the clock goes back" {
  play(() => {
    (Lodge { noor, vega, .. }, admin) = (open_lodge(), signed_in("admin"))
    (ann, ben, cy) = (arrive("Ann", 2), arrive("Ben", 2), arrive("Cy", 5))
    pass_along(noor, vega, [ann])
    cy.client.send(Server.wishes.make(vega))
    move_clock(each(22h, 20h))
    if each("disabled", "made a guide") == "disabled" {
      for is_disabled in [true, false] {
        noor.send(Server.people.set_disabled(ann.id, is_disabled))
      }
    } else {
      for role in [Role.guide, Role.guest] { admin.send(Server.people.set_role(ann.id, role)) }
    }

    if each(false, true) { restart() }

    noor.send(Server.lodge.set_time_zone("America/Phoenix"))
    back = Guest { ..ann, client: signed_in("Ann") }
    expect back.client.send(Server.stays.standing()) is some(:left)
    expect ben.client.send(Server.stays.standing()) is some(:here)
    expect noor.send(Server.plans.for_guide()).waiting.map(it => it.learner.name) == ["Cy"]

    back.change_stay(stay => { stay.leaves_on = march(4) })
    expect cy.teacher() is none
    noor.send(Server.check_ins.check_in(ann.id))
    expect cy.teacher() == "Ann"
  })
}

test "a guest who is disabled or made a guide just as they enter their stay is checked out" {
  play(() => {
    (admin, (ann, ann_id)) = (signed_in("admin"), invited("Ann"))
    removal = each(Server.people.set_disabled(ann_id, true), Server.people.set_role(ann_id, :guide))
    (past, coming) = (StayDetails { leaves_on: march(1) }, StayDetails { leaves_on: march(6) })
    is_returning = each(false, true)
    if is_returning { ann.send(Server.stays.begin(past)) }
    simulate(only: [], () => {
      replies = tasks.map_index(2, i => if i == 0 {
        admin.post_call(removal)
      } else if is_returning {
        ann.post_call(Server.stays.update(Edit.of(past, coming)))
      } else {
        ann.post_call(Server.stays.begin(coming))
      })

      expect replies[0].status() == 200
    })

    expect admin.send(Server.plans.for_guide()).guests_here == 0
    expect admin.send(Server.lodge.guests()).all(it => it.leaves_on == march(1))
  })
}
