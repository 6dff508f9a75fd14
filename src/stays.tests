import test_tabs { css }
import server/scenarios { wait }
import ./account { joined, signed_in }
import ./check_ins
import ./helpers { arrive, march }
import ./lodge
import ./main { play }

with scenarios

test "a guest enters their stay, is told of a wrong date, and changes it later" with test_tabs {
  play(() => {
    ann = joined("Ann")
    tab = ann.open_tab("/")
    tab.type("Departure date", "2027-02-28")
    tab.click("Start stargazing")
    expect tab.is_visible("That date has already passed.")
    tab.type("Departure date", "2028-03-04")
    tab.click("Start stargazing")
    expect tab.is_visible("Choose a date within 180 days.")
    tab.type("Departure date", "2027-03-04")
    tab.click("Start stargazing")
    expect tab.is_visible("Expected")
    guide = signed_in("admin")
    guide.send(Server.check_ins.check_in(guide.send(Server.check_ins.expected())[0].id))
    wait(3s)
    expect tab.is_visible("3 nights left")
    expect ann.send(Server.stays.mine())?.will_teach == true

    tab.click("Change my stay")
    tab.type("Departure date", "2027-03-02")
    tab.click("Save")
    expect tab.is_visible("Final night")
  })
}

test "a guest has left at dawn on their departure date, and can come back" with test_tabs {
  play(() => {
    ann = arrive("Ann", 2)
    wait(20h + 58m)
    tab = ann.client.open_tab("/")
    expect tab.is_visible("Final night") and tab.is_visible("Monday, March 1, 2027")
    wait(3m)
    expect tab.is_visible("Has left") and tab.is_visible("Tuesday, March 2, 2027")
    expect ann.change_stay(stay => { stay.leaves_on = march(1) }) fails e
      and e.message == "That date has already passed."
    ann.change_stay(stay => { stay.leaves_on = march(9) })
    wait(3s)
    expect tab.is_visible("Expected")
    signed_in("admin").send(Server.check_ins.check_in(ann.id))
    wait(3s)
    expect tab.is_visible("7 nights left")
  })
}

test "a guide has no stay, and a second arrival form doesn't overwrite the first" {
  play(() => {
    beginning = Server.stays.begin(StayDetails { leaves_on: march(9) })
    expect signed_in("admin").send(beginning) fails e and e.message == "That's only for guests."
    expect arrive("Ann", 4).client.send(beginning) fails e
      and e.message == "You've already entered your stay."
  })
}

const limit_field = css("input[inputmode=numeric]")

test "a limit starts at 4, has to be a whole number from 1 to 20, and is in the guide's list"
    with test_tabs {
  play(() => {
    (ann, _) = (joined("Ann"), arrive("Bo", 9))
    tab = ann.open_tab("/")
    expect tab.value(limit_field) == "4"
    tab.type("Departure date", "2027-03-04")
    tab.type(limit_field, "2")
    tab.click("Start stargazing")

    tab.click("Change my stay")
    for (wrong, message) in [
      ("0", "Enter a whole number from 1 to 20."),
      ("21", "Enter a whole number from 1 to 20."),
      ("2.5", "Enter a whole number."),
      ("", "This is required."),
    ] {
      tab.type(limit_field, wrong)
      tab.click("Save")
      expect tab.is_visible(message) and ann.send(Server.stays.mine())?.lesson_limit == 2
    }

    tab.type(limit_field, "20")
    tab.click("Save")
    desk = signed_in("admin").open_tab("/guests", browser: "desk")
    expect desk.texts(css("tbody strong")) == ["Bo", "Ann"]
    expect desk.texts(css("tbody td:nth-child(3)")) == ["4", "20"]
  })
}

test "the server refuses a wrong limit too, and nothing else in that change is saved" {
  play(() => {
    ann = arrive("Ann", 4)
    saved = ann.client.send(Server.stays.mine()) else panic("she has a stay")
    changed = StayDetails { ..saved, spot: "The roof", lesson_limit: 17 }
    call = Server.stays.update(Edit.of(saved, changed))
    limit = each("0", "21", "2.5", "1")
    reply = ann.client.post(call.path, call.body.replace(":17", ":{limit}"))
    expect reply.status() == if limit == "1" { 200 } else { 400 }
    expect ann.client.send(Server.stays.mine())
      == if limit == "1" { StayDetails { ..changed, lesson_limit: 1 } } else { saved }
  })
}

test "a limit is kept when the guide moves a date, and when its guest returns" {
  play(() => {
    (admin, ann) = (signed_in("admin"), arrive("Ann", 4))
    ann.change_stay(stay => { stay.lesson_limit = 7 })
    _ = admin.send(Server.lodge.set_departure(ann.id, Edit.of(march(4), march(2))))
    wait(48h)
    ann.change_stay(stay => { stay.leaves_on = march(9) })
    admin.send(Server.check_ins.check_in(ann.id))
    expect ann.client.send(Server.stays.mine())?.lesson_limit == 7
  })
}

const spot_field = css("dialog input[placeholder]")

test "a spot may have 120 characters" with test_tabs {
  play(() => {
    ann = arrive("Ann", 3).client
    tab = ann.open_tab("/")
    tab.click("Change my stay")
    tab.type(spot_field, "é".repeat(121))
    tab.click("Save")
    expect tab.is_visible("Keep this to 120 characters.")
    expect ann.send(Server.stays.mine())?.spot == "Ann's tent"
    tab.type(spot_field, "é".repeat(120))
    tab.click("Save")
    expect ann.send(Server.stays.mine())?.spot == "é".repeat(120)
  })
}
