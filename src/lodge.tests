import tasks
import test_tabs { css }
import server/scenarios { kill, move_clock, start, wait }
import ./account { signed_in }
import ./check_ins
import ./helpers { Guest, arrive, march, open_lodge, pass_along }
import ./main { play }
import ./people
import ./plans
import ./roles { Role }
import ./stays { StayDetails }
import ./wishes

with scenarios

test "the guide sees who leaves soonest, and checks out someone who left early" with test_tabs {
  play(() => {
    _ = (arrive("Ann", 6), arrive("Bo", 2), arrive("Cy", 3))
    tab = signed_in("admin").open_tab("/guests")
    expect tab.texts(css("tbody strong")) == ["Bo", "Cy", "Ann"]
    expect tab.texts(css("tbody .badge")) == ["Final night", "2 nights left", "5 nights left"]
    expect tab.is_visible("Cy's tent")

    tab.click("Change Cy's departure")
    tab.type("Departure date", "2027-02-27")
    tab.click("Save")
    expect tab.is_visible("That date has already passed.")
    tab.type("Departure date", "2027-03-01")
    tab.click("Save")
    expect tab.texts(css("tbody strong")) == ["Bo", "Ann", "Cy"]
    expect tab.texts(css("tbody .badge")) == ["Final night", "5 nights left", "Has left"]
  })
}

test "a guest is listed for a week after they leave" {
  play(() => {
    _ = (arrive("Ann", 1), arrive("Bo", 2))
    wait(24h * 8)
    expect signed_in("admin").send(Server.lodge.guests()).map(it => it.name) == ["Bo"]
  })
}

test "the night follows the time zone that the guide sets" with test_tabs {
  play(() => {
    guide = signed_in("admin")
    tab = guide.open_tab("/guests")
    tab.type("Time zone", "The Desert")
    tab.click("Set the time zone")
    expect tab.is_visible("Enter a time zone such as America/Phoenix.")

    // It's two in the morning there.
    tab.type("Time zone", "America/Phoenix")
    tab.click("Set the time zone")
    expect "{guide.send(Server.stays.tonight())}" == "2027-02-28"
  })
}

test "a guest who is disabled or made a guide is checked out, and can't be checked back in" {
  play(() => {
    (admin, ann) = (signed_in("admin"), arrive("Ann", 6))
    admin.send(
      each(Server.people.set_disabled(ann.id, true), Server.people.set_role(ann.id, :guide))
    )
    expect admin.send(Server.lodge.guests())[0].leaves_on == march(1)
    expect admin.send(Server.lodge.set_departure(ann.id, Edit.of(march(1), march(6)))) fails e
      and e.message == "They no longer have a guest's account."
  })
}

test "enabling a guest who isn't disabled, or making a guest a guest, doesn't check them out" {
  play(() => {
    (admin, ann) = (signed_in("admin"), arrive("Ann", 6))
    admin.send(
      each(Server.people.set_disabled(ann.id, false), Server.people.set_role(ann.id, :guest))
    )
    expect ann.client.send(Server.stays.standing()) is some(:here)
  })
}

// In Phoenix it's still the night of February 28, which is before the day they were checked out on.
test "turning the clock back doesn't bring back a guest who was disabled or made a guide" {
  play(() => {
    ((guide, vega), admin) = (open_lodge(), signed_in("admin"))
    (ann, bo, cy) = (arrive("Ann", 2), arrive("Bo", 6), arrive("Cy", 6))
    pass_along(guide, vega, [ann, bo])
    cy.client.send(Server.wishes.make(vega))
    admin.send(
      each(Server.people.set_disabled(ann.id, true), Server.people.set_role(ann.id, :guide))
    )
    guide.send(Server.lodge.set_time_zone("America/Phoenix"))
    expect cy.client.send(Server.plans.for_guest()).learning[0].teacher?.name == "Bo"
    expect guide.send(Server.plans.for_guide()).guests_here == 2
  })
}

// At 7 on March 2 the old clock has sent Ann and Ben away, but in Phoenix it's only midnight.
test "a guest who was disabled or made a guide after dawn stays away when the clock goes back" {
  play(() => {
    ((noor, vega), admin) = (open_lodge(), signed_in("admin"))
    (ann, ben, cy) = (arrive("Ann", 2), arrive("Ben", 2), arrive("Cy", 5))
    pass_along(noor, vega, [ann])
    cy.client.send(Server.wishes.make(vega))
    move_clock(each(22h, 20h))
    if each("disabled", "made a guide") == "disabled" {
      for is_disabled in [true, false] {
        noor.send(Server.people.set_disabled(ann.id, is_disabled))
      }
    } else {
      for role in [Role.guide, Role.guest] { admin.send(Server.people.set_role(ann.id, role)) }
    }

    if each(false, true) {
      kill()
      start([])
    }

    noor.send(Server.lodge.set_time_zone("America/Phoenix"))
    back = Guest { ..ann, client: signed_in("Ann") }
    expect back.client.send(Server.stays.standing()) is some(:left)
    expect ben.client.send(Server.stays.standing()) is some(:here)
    expect noor.send(Server.plans.for_guide()).waiting.map(it => it.learner.name) == ["Cy"]

    back.change_stay(stay => { stay.leaves_on = march(4) })
    expect cy.teacher() is none
    noor.send(Server.check_ins.check_in(ann.id))
    expect cy.teacher() == "Ann"
  })
}

// The app takes Ann and Bo to have left, but by the lodge's real clock Bo's last night isn't over.
test "turning the clock back doesn't bring back a guest who checked out early" {
  play(() => {
    ((guide, vega), ann, bo, cy) =
      (open_lodge(), arrive("Ann", 6), arrive("Bo", 2), arrive("Cy", 6))
    pass_along(guide, vega, [ann, bo])
    cy.client.send(Server.wishes.make(vega))
    wait(24h)
    if each("by herself", "by the guide") == "by herself" {
      ann.change_stay(stay => { stay.leaves_on = march(2) })
    } else {
      _ = guide.send(Server.lodge.set_departure(ann.id, Edit.of(march(6), march(2))))
    }

    ann.change_stay(stay => { stay.spot = "Gone home" })
    guide.send(Server.lodge.set_time_zone("America/Phoenix"))
    expect cy.client.send(Server.plans.for_guest()).learning[0].teacher?.name == "Bo"
    expect guide.send(Server.plans.for_guide()).guests_here == 2
  })
}

test "a guest who is disabled or made a guide just as they enter their stay is checked out" {
  play(() => {
    (admin, (ann, ann_id)) = (signed_in("admin"), people.invited("Ann"))
    removal = each(Server.people.set_disabled(ann_id, true), Server.people.set_role(ann_id, :guide))
    (past, coming) = (StayDetails { leaves_on: march(1) }, StayDetails { leaves_on: march(6) })
    is_returning = each(false, true)
    if is_returning { ann.send(Server.stays.begin(past)) }
    simulate(only: [], () => {
      replies = tasks.map_index(2, i => if i == 0 {
        admin.post_call(removal)
      } else if is_returning {
        ann.post_call(Server.stays.update(Edit.of(past, coming)))
      } else {
        ann.post_call(Server.stays.begin(coming))
      })

      expect replies[0].status() == 200
    })

    expect admin.send(Server.plans.for_guide()).guests_here == 0
    expect admin.send(Server.lodge.guests()).all(it => it.leaves_on == march(1))
  })
}

// The scene starts at 9, so these are noon, and each side of midnight and of dawn.
test "at any hour, a guest who is checked out as a dialog advises isn't suggested" with test_tabs {
  play(() => {
    ((guide, vega), ann, cy) = (open_lodge(), arrive("Ann", 6), arrive("Cy", 6))
    pass_along(guide, vega, [ann])
    cy.client.send(Server.wishes.make(vega))
    wait(each(3h, 14h + 50m, 15h, 16h, 20h + 50m, 21h))
    (client, address, button) =
      each((guide, "/guests", "Change Ann's departure"), (ann.client, "/", "Change my stay"))
    tab = client.open_tab(address)
    tab.click(button)
    advice = tab.texts(css("dialog .muted")).join(" ")
    named = [march(1), march(2)].first_where(day => advice.ends_with("Mar {day.day}."))
    tab.type("Departure date", "{named else panic("the dialog names no date")}")
    tab.click("Save")
    expect cy.client.send(Server.plans.for_guest()).learning[0].teacher is none
  })
}
