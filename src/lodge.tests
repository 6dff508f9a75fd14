// The guide's list of guests, and the lodge's time zone.
import test_tabs { css }
import server/scenarios { wait }
import ../share/sky { Details }
import ./account { signed_in }
import ./check_ins
import ./helpers { Lodge, arrive, march, open_lodge, pass_along }
import ./main { play }
import ./people { invited }
import ./plans
import ./sights
import ./stays
import ./wishes

with scenarios

test "the guide sees who leaves soonest, and checks out someone who left early" with test_tabs {
  play(() => {
    _ = (arrive("Ann", 6), arrive("Bo", 2), arrive("Cy", 3))
    tab = signed_in("admin").open_tab("/guests")
    expect tab.texts(css("tbody strong")) == ["Bo", "Cy", "Ann"]
    expect tab.texts(css("tbody .badge")) == ["Final night", "2 nights left", "5 nights left"]
    expect tab.is_visible("Cy's tent")

    tab.click("Change Cy's departure")
    tab.type("Departure date", "2027-02-27")
    tab.click("Save")
    expect tab.is_visible("That date has already passed.")
    tab.type("Departure date", "2027-03-01")
    tab.click("Save")
    expect tab.texts(css("tbody strong")) == ["Bo", "Ann", "Cy"]
    expect tab.texts(css("tbody .badge")) == ["Final night", "5 nights left", "Has left"]
  })
}

test "a guest's row has their spot, nights, limit and sights, and says if they won't teach"
    with test_tabs {
  play(() => {
    (Lodge { noor, vega, .. }, ann) = (open_lodge(), arrive("Ann", 3))
    mars = noor.send(Server.sights.add(Details { name: "Mars" }))
    for sight_id in [mars, vega] { pass_along(noor, sight_id, [ann]) }
    ann.change_stay(stay => { stay.will_teach = false })
    tab = noor.open_tab("/guests")
    expect tab.texts(css("tbody :is(.muted, .badge, td:nth-child(3), td:nth-child(4))"))
      == ["Not teaching. Ann's tent", "2 nights left", "4", "Vega, Mars"]
  })
}

test "the guide can move a departure up to 180 days ahead, and its guest is still here"
    with test_tabs {
  play(() => {
    (Lodge { noor, .. }, ann) = (open_lodge(), arrive("Ann", 3))
    tab = noor.open_tab("/guests")
    tab.click("Change Ann's departure")
    tab.type("Departure date", "2027-08-29")
    tab.click("Save")
    expect tab.is_visible("Choose a date within 180 days.")
    expect ann.client.send(Server.stays.mine())?.leaves_on == march(3)
    tab.type("Departure date", "2027-08-28")
    tab.click("Save")
    expect tab.texts(css("tbody .badge")) == ["180 nights left"]
    expect ann.client.send(Server.stays.standing()) is some(:here)
  })
}

test "someone who has entered no stay can't be given a date, or checked in" {
  play(() => {
    (Lodge { noor, .. }, (_, ivy_id)) = (open_lodge(), invited("Ivy"))
    refusal = "That guest hasn't entered a stay."
    expect noor.send(Server.lodge.set_departure(ivy_id, Edit.of(march(3), march(5)))) fails e
      and e.message == refusal
    expect noor.send(Server.check_ins.check_in(ivy_id)) fails e and e.message == refusal
  })
}

test "a guest is listed for a week after they leave" {
  play(() => {
    _ = (arrive("Ann", 1), arrive("Bo", 2))
    wait(24h * 8)
    expect signed_in("admin").send(Server.lodge.guests()).map(it => it.name) == ["Bo"]
  })
}

test "the night follows the time zone that the guide sets" with test_tabs {
  play(() => {
    guide = signed_in("admin")
    tab = guide.open_tab("/guests")
    tab.type("Time zone", "The Desert")
    tab.click("Set the time zone")
    expect tab.is_visible("Enter a time zone such as America/Phoenix.")

    // It's two in the morning there.
    tab.type("Time zone", "America/Phoenix")
    tab.click("Set the time zone")
    expect "{guide.send(Server.stays.tonight())}" == "2027-02-28"
  })
}

// The app takes Ann and Bo to have left, but by the lodge's real clock Bo's last night isn't over.
test "turning the clock back doesn't bring back a guest who checked out early" {
  play(() => {
    (Lodge { noor, vega, .. }, ann, bo, cy) =
      (open_lodge(), arrive("Ann", 6), arrive("Bo", 2), arrive("Cy", 6))
    pass_along(noor, vega, [ann, bo])
    cy.client.send(Server.wishes.make(vega))
    wait(24h)
    if each("by herself", "by the guide") == "by herself" {
      ann.change_stay(stay => { stay.leaves_on = march(2) })
    } else {
      _ = noor.send(Server.lodge.set_departure(ann.id, Edit.of(march(6), march(2))))
    }

    ann.change_stay(stay => { stay.spot = "Gone home" })
    noor.send(Server.lodge.set_time_zone("America/Phoenix"))
    expect cy.client.send(Server.plans.for_guest()).learning[0].teacher?.name == "Bo"
    expect noor.send(Server.plans.for_guide()).guests_here == 2
  })
}

// The scene starts at 9, so these are noon, and each side of midnight and of dawn.
test "at any hour, a guest who is checked out as a dialog advises isn't suggested" with test_tabs {
  play(() => {
    (Lodge { noor, vega, .. }, ann, cy) = (open_lodge(), arrive("Ann", 6), arrive("Cy", 6))
    pass_along(noor, vega, [ann])
    cy.client.send(Server.wishes.make(vega))
    wait(each(3h, 14h + 50m, 15h, 16h, 20h + 50m, 21h))
    (client, address, button) =
      each((noor, "/guests", "Change Ann's departure"), (ann.client, "/", "Change my stay"))
    tab = client.open_tab(address)
    tab.click(button)
    advice = tab.texts(css("dialog .muted")).join(" ")
    named = [march(1), march(2)].first_where(day => advice.ends_with("Mar {day.day}."))
    tab.type("Departure date", "{named else panic("the dialog names no date")}")
    tab.click("Save")
    expect cy.client.send(Server.plans.for_guest()).learning[0].teacher is none
  })
}
