import calls { Edit, Seen }
import tasks
import test_tabs { css }
import server/scenarios { wait }
import ../share/sky { Details }
import ./account { joined, signed_in }
import ./check_ins
import ./helpers { Lodge, arrive, lesson_cells, lines, march, open_lodge, pass_along }
import ./lineage
import ./lodge
import ./main { play, restart }
import ./people
import ./stays { StayDetails }

with scenarios

test "each lesson is one step further from the guide, even the fourth, and survives a restart" {
  play(() => {
    Lodge { noor, vega, .. } = open_lodge()
    pass_along(noor, vega, ["Ann", "Bo", "Cy", "Di", "Ed"].map(name => arrive(name, 5)))
    restart()
    expect lines(noor, vega)
      == ["Noor > Ann 1", "Ann > Bo 2", "Bo > Cy 3", "Cy > Di 4", "Di > Ed 5"]
  })
}

test "nobody can record a lesson that isn't theirs to record" {
  play(() => {
    (Lodge { noor, noor_id, vega }, ann, bo) = (open_lodge(), arrive("Ann", 5), arrive("Bo", 5))
    pass_along(noor, vega, [ann])
    from_ann = Server.lessons.confirm(vega, ann.id)

    expect ann.client.send(Server.lessons.mark_taught(vega, bo.id)) fails e and e.kind is :forbidden
    expect noor.send(from_ann) fails e and e.message == "That's only for guests."
    expect joined("Cy").send(from_ann) fails e and e.message.contains("departure date first")
    expect ann.client.send(from_ann) fails e and e.message == "You've already learned this."
    for teacher_id in [noor_id, bo.id] {
      expect bo.client.send(Server.lessons.confirm(vega, teacher_id)) fails e
        and e.message.contains("own lesson has to be recorded")
    }

    expect noor.send(Server.lessons.mark_taught(vega, ann.id)) fails e
      and e.message == "Ann has already learned this."
    expect noor.send(Server.lessons.mark_taught(vega, noor_id)) fails e
      and e.message.contains("Only a guest")
    expect lines(noor, vega) == ["Noor > Ann 1"]
  })
}

test "a lesson is undone only by whoever may record it, and not once it's passed on" {
  play(() => {
    (Lodge { noor, noor_id, vega }, ann, bo) = (open_lodge(), arrive("Ann", 5), arrive("Bo", 5))
    pass_along(noor, vega, [ann, bo])
    undo_anns = Server.lessons.undo(vega, ann.id, noor_id)
    undo_bos = Server.lessons.undo(vega, bo.id, ann.id)

    expect noor.send(undo_anns) fails e and e.message.contains("has been passed on")
    expect noor.send(undo_bos) fails e and e.message.contains("Only the learner")
    expect ann.client.send(undo_bos) fails e and e.message.contains("Only the learner")
    expect bo.client.send(Server.lessons.undo(vega, bo.id, noor_id)) fails e
      and e.message.contains("has changed")
    bo.client.send(undo_bos)
    expect ann.client.send(undo_anns) fails e and e.message.contains("Only a guide")
    noor.send(undo_anns)
    expect lines(noor, vega).is_empty()
  })
}

test "a guide can't remove a guest's lesson, even once she has disabled them" {
  play(() => {
    (Lodge { noor, vega, .. }, ann, bo) = (open_lodge(), arrive("Ann", 5), arrive("Bo", 5))
    pass_along(noor, vega, [ann, bo])
    noor.send(Server.people.set_disabled(bo.id, true))
    expect noor.send(Server.lessons.undo(vega, bo.id, ann.id)) fails e
      and e.message.contains("Only the learner")
    expect lines(noor, vega) == ["Noor > Ann 1", "Ann > Bo 2"]
  })
}

test "a guest who has left can't be taken out of the drawing" {
  play(() => {
    (Lodge { noor, vega, .. }, ann, bo) = (open_lodge(), arrive("Ann", 2), arrive("Bo", 2))
    wait(24h)
    pass_along(noor, vega, [ann, bo])
    expect bo.client.send(Server.lessons.undo(vega, bo.id, ann.id)) fails e
      and e.message == "A guest who has left stays in the drawing."
    expect noor.send(
      Server.sights.remove(Seen.of(noor.send(Server.sights.one(vega)).sight))
    ) fails e and e.message.contains("so it stays")
    expect noor.send(Server.people.withdraw(bo.id)) fails e
      and e.message.contains("can't be withdrawn")
    expect noor.send(Server.people.invite("Nobody", "Bo@example.com", :guest)) fails e
      and e.message.contains("already has an account")
    noor.send(Server.people.set_disabled(ann.id, true))
    expect lines(noor, vega) == ["Noor > Ann 1", "Ann > Bo 2"]
  })
}

test "a new departure date doesn't let a lesson from an earlier stay be undone" {
  play(() => {
    (Lodge { noor, noor_id, vega }, ann, bo, cy) =
      (open_lodge(), arrive("Ann", 9), arrive("Bo", 2), arrive("Cy", 2))
    pass_along(noor, vega, [ann, bo])
    pass_along(noor, vega, [cy])
    wait(48h)
    bo.change_stay(stay => { stay.leaves_on = march(4) })
    _ = noor.send(Server.lodge.set_departure(cy.id, Edit.of(march(2), march(4))))
    expect bo.client.send(Server.lessons.undo(vega, bo.id, ann.id)) fails e
      and e.message == "A guest who has left stays in the drawing."

    for guest in [bo, cy] { noor.send(Server.check_ins.check_in(guest.id)) }
    expect bo.client.send(Server.lessons.undo(vega, bo.id, ann.id)) fails e
      and e.message == "A lesson from an earlier stay can't be undone."
    expect noor.send(Server.lessons.undo(vega, cy.id, noor_id)) fails e
      and e.message == "A lesson from an earlier stay can't be undone."
    expect bo.client.send(Server.lineage.of(vega)).all(link => not link.may_undo)

    // A mistake in the new stay can still be undone.
    mars = noor.send(Server.sights.add(Details { name: "Mars" }))
    noor.send(Server.lessons.mark_taught(mars, cy.id))
    noor.send(Server.lessons.undo(mars, cy.id, noor_id))
  })
}

// In Phoenix it's still the night of the lesson.
test "coming back again once the clock is turned back doesn't free an earlier lesson" {
  play(() => {
    (Lodge { noor, vega, .. }, ann, bo) = (open_lodge(), arrive("Ann", 9), arrive("Bo", 2))
    pass_along(noor, vega, [ann, bo])
    wait(24h)
    bo.change_stay(stay => { stay.leaves_on = march(4) })
    noor.send(Server.check_ins.check_in(bo.id))
    noor.send(Server.lodge.set_time_zone("America/Phoenix"))
    for day in [march(1), march(4)] {
      bo.change_stay(stay => { stay.leaves_on = day })
    }

    noor.send(Server.check_ins.check_in(bo.id))
    expect bo.client.send(Server.lessons.undo(vega, bo.id, ann.id)) fails e
      and e.message == "A lesson from an earlier stay can't be undone."
  })
}

test "if a lesson is undone just as it's passed on, only one of the two happens" {
  play(() => {
    // Each order repeats the set-up, so this has fewer sign-ins than the helpers would make.
    (guide, ann, bo) = (signed_in("admin"), joined("Ann"), joined("Bo"))
    vega = guide.send(Server.sights.add(Details { name: "Vega" }))
    for guest in [ann, bo] {
      guest.send(Server.stays.begin(StayDetails { leaves_on: march(5) }))
    }

    ids = guide.send(Server.check_ins.expected()).map(it => it.id)
    for id in ids { guide.send(Server.check_ins.check_in(id)) }
    ann_id = ids[0]
    guide.send(Server.lessons.mark_taught(vega, ann_id))
    guide_id = people.id_of(guide, "admin")
    (late, delay) = (each(0, 1), each(0ms, 1ms, 2ms))
    replies = simulate(only: [], () => tasks.map_index(2, i => {
      if i == late { _ = tasks.sleep(delay) }
      if i == 0 {
        guide.post_call(Server.lessons.undo(vega, ann_id, guide_id))
      } else {
        bo.post_call(Server.lessons.confirm(vega, ann_id))
      }
    }))

    if replies[0].status() == 200 {
      expect replies[1].status() == 400 and lines(guide, vega).is_empty()
    } else {
      expect replies[0].status() == 403 and replies[1].status() == 200
      expect lines(guide, vega) == ["Admin > Ann 1", "Ann > Bo 2"]
    }
  })
}

test "a confirmation is saved once, even if the server crashes or its disk fails" {
  play(() => {
    (Lodge { noor, vega, .. }, ann, bo) = (open_lodge(), arrive("Ann", 5), arrive("Bo", 5))
    pass_along(noor, vega, [ann])
    same_call = bo.client.with_header("idempotency-key", "first-try")
    _ = simulate(() => same_call.post_call(Server.lessons.confirm(vega, ann.id)))
    same_call.send(Server.lessons.confirm(vega, ann.id))
    expect lines(noor, vega) == ["Noor > Ann 1", "Ann > Bo 2"]
  })
}

// ## Through the page

test "the guide marks a guest, who teaches another, who confirms it and undoes it" with test_tabs {
  set_time_limit(120s)  // Picking from the list needs a real browser.
  play(() => {
    (Lodge { noor, vega, .. }, _, bo) = (open_lodge(), arrive("Ann", 5), arrive("Bo", 5))
    desk = noor.open_tab("/sights/{vega}")
    desk.type("Guest", "an")
    desk.click("Ann (until Fri, Mar 5)")
    desk.click("Mark as taught by me")
    expect desk.is_visible("Undo Ann's lesson")

    phone = bo.client.open_tab("/sights/{vega}")
    phone.type("Who showed you", "Ann (from Noor)")
    phone.set_network(each(:ok, :lost_reply(1)))
    phone.click("Confirm my lesson")
    wait(45s)
    expect lesson_cells(phone)
      == ["Ann", "Noor", "Mar 1, 2027", "1", "Bo", "Ann", "Mar 1, 2027", "2"]
    expect not phone.is_visible("Confirm my lesson") and desk.count(css("tbody button")) == 0

    phone.click("Undo Bo's lesson")
    phone.click("Undo it")
    expect lines(noor, vega) == ["Noor > Ann 1"]
  })
}
