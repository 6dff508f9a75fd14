import calls { Seen }
import test_tabs { css }
import server/scenarios
import ./account { joined }
import ./helpers { arrive, open_lodge, pass_along }
import ./lessons
import ./main { play }
import ./plans

with scenarios

test "a guest makes and drops a wish, and each card counts only those who are here" with test_tabs {
  play(() => {
    ((guide, vega), ann, bo) = (open_lodge(), arrive("Ann", 5), arrive("Bo", 5))
    pass_along(guide, vega, [arrive("Cy", 1), arrive("Di", 5)])
    bo.client.send(Server.wishes.make(vega))
    bo.change_stay(stay => { stay.leaves_on = helpers.march(1) })

    tab = ann.client.open_tab("/sights")
    expect tab.texts(css("dt")) == ["Know it here", "Waiting", "Lessons"]
    expect tab.texts(css("dd")) == ["1", "0", "2"]
    tab.click("I'd like to learn Vega")
    expect tab.texts(css("dd")) == ["1", "1", "2"]
    tab.click("Drop my wish for Vega")
    expect tab.texts(css("dd")) == ["1", "0", "2"]

    tab.click("I'd like to learn Vega")
    pass_along(guide, vega, [ann])
    tab.reload()
    expect tab.texts(css("dd")) == ["2", "0", "3"] and tab.is_visible("You can find this")
    expect ann.client.send(Server.wishes.make(vega)) fails e
      and e.message == "You've already learned this."
  })
}

test "a wish needs a guest who is here, and a sight that's listed and in season" {
  play(() => {
    ((guide, vega), ann) = (open_lodge(), arrive("Ann", 5))
    wishing = Server.wishes.make(vega)
    expect guide.send(wishing) fails e and e.kind is :forbidden
    for outsider in [joined("Bo"), arrive("Cy", 1).client] {
      expect outsider.send(wishing) fails e and e.message.contains("departure date first")
    }

    ann.client.send(wishing)
    guide.send(Server.sights.set_in_season(vega, false))
    expect ann.client.send(wishing) fails e and e.message == "Vega is out of season."
    guide.send(Server.sights.remove(Seen.of(guide.send(Server.sights.one(vega)).sight)))
    expect ann.client.send(wishing) fails e and e.message == "That sight is no longer on the list."
  })
}

test "equally good teachers take turns, even if each wish is granted before the next" {
  play(() => {
    (guide, vega) = open_lodge()
    for name in ["Ann", "Bo"] { pass_along(guide, vega, [arrive(name, 3)]) }
    var asked = List<Text>()
    for name in ["Cy", "Di", "Ed", "Flo"] {
      learner = arrive(name, 9).client
      learner.send(Server.wishes.make(vega))
      teacher = learner.send(Server.plans.for_guest()).learning[0].teacher else panic("two can")
      learner.send(Server.lessons.confirm(vega, teacher.id))
      asked.push(teacher.name)
    }

    expect asked == ["Bo", "Ann", "Bo", "Ann"]
  })
}
