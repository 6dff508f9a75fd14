import calls { Seen }
import test_tabs { css }
import server/scenarios
import ./account { joined }
import ../share/sky { Details }
import ./helpers { Evening, Lodge, arrive, march, open_lodge, pass_along, usual_evening }
import ./lessons
import ./main { play, restart }

with scenarios

test "a guest makes and drops a wish, and each card counts only those who are here" with test_tabs {
  play(() => {
    (Lodge { noor, vega, .. }, ann, bo) = (open_lodge(), arrive("Ann", 5), arrive("Bo", 5))
    pass_along(noor, vega, [arrive("Cy", 1), arrive("Di", 5)])
    bo.client.send(Server.wishes.make(vega))
    bo.change_stay(stay => { stay.leaves_on = march(1) })

    tab = ann.client.open_tab("/sights")
    expect tab.texts(css("dt")) == ["Know it here", "Waiting", "Lessons"]
    expect tab.texts(css("dd")) == ["1", "0", "2"]
    tab.click("I'd like to learn Vega")
    expect tab.texts(css("dd")) == ["1", "1", "2"]
    tab.click("Drop my wish for Vega")
    expect tab.texts(css("dd")) == ["1", "0", "2"]

    tab.click("I'd like to learn Vega")
    pass_along(noor, vega, [ann])
    tab.reload()
    expect tab.texts(css("dd")) == ["2", "0", "3"] and tab.is_visible("You can find this")
    expect ann.client.send(Server.wishes.make(vega)) fails e
      and e.message == "You've already learned this."
  })
}

test "a wish needs a guest who is here, and a sight that's listed and in season" {
  play(() => {
    (Lodge { noor, vega, .. }, ann) = (open_lodge(), arrive("Ann", 5))
    wishing = Server.wishes.make(vega)
    expect noor.send(wishing) fails e and e.kind is :forbidden
    for outsider in [joined("Bo"), arrive("Cy", 1).client] {
      expect outsider.send(wishing) fails e and e.message.contains("departure date first")
    }

    ann.client.send(wishing)
    noor.send(Server.sights.set_in_season(vega, false))
    expect ann.client.send(wishing) fails e and e.message == "Vega is out of season."
    noor.send(Server.sights.remove(Seen.of(noor.send(Server.sights.one(vega)).sight)))
    expect ann.client.send(wishing) fails e and e.message == "That sight is no longer on the list."
  })
}

test "undoing a lesson brings back the wish that it ended, with the same teachers passed over" {
  play(() => {
    Evening { noor, noor_id, vega, ann, ben, cy } = usual_evening()
    cy.client.send(Server.wishes.pass_over(vega, ann.id))
    expect cy.teacher() == "Ben"
    (client, recording, teacher_id) = each(
      (noor, Server.lessons.mark_taught(vega, cy.id), noor_id),
      (cy.client, Server.lessons.confirm(vega, ben.id), ben.id),
    )
    client.send(recording)
    expect cy.teacher() is none
    restart()

    client.send(Server.lessons.undo(vega, cy.id, teacher_id))
    expect cy.client.send(Server.sights.one(vega)).progress is :wished
    expect cy.teacher() == "Ben"
  })
}

test "undoing a lesson that ended no wish makes none" {
  play(() => {
    Evening { noor, noor_id, ben, .. } = usual_evening()
    mars = noor.send(Server.sights.add(Details { name: "Mars" }))
    if each("never wished", "dropped it") == "dropped it" {
      ben.client.send(Server.wishes.make(mars))
      ben.client.send(Server.wishes.drop(mars))
    }

    noor.send(Server.lessons.mark_taught(mars, ben.id))
    noor.send(Server.lessons.undo(mars, ben.id, noor_id))
    summary = ben.client.send(Server.sights.one(mars))
    expect summary.progress is :unlearned and summary.waiting == 0
  })
}
