import test_tabs
import server/scenarios { wait }
import ./account { joined, signed_in }
import ./check_ins
import ./helpers { arrive, march }
import ./main { play }

with scenarios

test "a guest enters their stay, is told of a wrong date, and changes it later" with test_tabs {
  play(() => {
    ann = joined("Ann")
    tab = ann.open_tab("/")
    tab.type("Departure date", "2027-02-28")
    tab.click("Start stargazing")
    expect tab.is_visible("That date has already passed.")
    tab.type("Departure date", "2028-03-04")
    tab.click("Start stargazing")
    expect tab.is_visible("Choose a date within 180 days.")
    tab.type("Departure date", "2027-03-04")
    tab.click("Start stargazing")
    expect tab.is_visible("Expected")
    guide = signed_in("admin")
    guide.send(Server.check_ins.check_in(guide.send(Server.check_ins.expected())[0].id))
    wait(3s)
    expect tab.is_visible("3 nights left")
    expect ann.send(Server.stays.mine())?.will_teach == true

    tab.click("Change my stay")
    tab.type("Departure date", "2027-03-02")
    tab.click("Save")
    expect tab.is_visible("Final night")
  })
}

test "a guest has left at dawn on their departure date, and can come back" with test_tabs {
  play(() => {
    ann = arrive("Ann", 2)
    wait(20h + 58m)
    tab = ann.client.open_tab("/")
    expect tab.is_visible("Final night") and tab.is_visible("Monday, March 1, 2027")
    wait(3m)
    expect tab.is_visible("Has left") and tab.is_visible("Tuesday, March 2, 2027")
    expect ann.change_stay(stay => { stay.leaves_on = march(1) }) fails e
      and e.message == "That date has already passed."
    ann.change_stay(stay => { stay.leaves_on = march(9) })
    wait(3s)
    expect tab.is_visible("Expected")
    signed_in("admin").send(Server.check_ins.check_in(ann.id))
    wait(3s)
    expect tab.is_visible("7 nights left")
  })
}

test "a guide has no stay, and a second arrival form doesn't overwrite the first" {
  play(() => {
    beginning = Server.stays.begin(StayDetails { leaves_on: march(9) })
    expect signed_in("admin").send(beginning) fails e and e.message == "That's only for guests."
    expect arrive("Ann", 4).client.send(beginning) fails e
      and e.message == "You've already entered your stay."
  })
}
