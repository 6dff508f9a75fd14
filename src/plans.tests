// What the guests and the guide see on Tonight.
import test_tabs { css }
import server/scenarios { wait }
import ../share/sky { Details }
import ./helpers { BusyEvening, Lodge, arrive, busy_evening, march, open_lodge, pass_along }
import ./lessons
import ./lineage
import ./main { play }
import ./wishes

with scenarios

test "a pair see each other, and once the learner confirms they can teach in turn" with test_tabs {
  play(() => {
    (Lodge { noor, vega, .. }, ann, bo, cy) =
      (open_lodge(), arrive("Ann", 4), arrive("Bo", 2), arrive("Cy", 6))
    pass_along(noor, vega, [ann])
    for guest in [cy, bo] { guest.client.send(Server.wishes.make(vega)) }
    (anns, bos) = (ann.client.open_tab("/"), bo.client.open_tab("/"))
    expect anns.texts(css(".teaching strong")) == ["Show Bo", "Show Cy"]
    expect anns.texts(css(".teaching .badge")) == ["Final night", "5 nights left"]
    expect bos.texts(css(".partner strong")) == ["Ask Ann"] and bos.is_visible("Ann's tent")

    bos.click("Confirm lesson: Vega")
    bos.click("Yes, I can find it")
    wait(3s)
    expect bos.texts(css(".partner strong")) == ["Show Cy"]
      and bos.texts(css(".learned a")) == ["Vega"]
    expect anns.is_visible("Nobody is looking for you just now.")
  })
}

test "a learner is offered each teacher in turn, but not one who's gone or too far out"
    with test_tabs {
  play(() => {
    (Lodge { noor, vega, .. }, ed) = (open_lodge(), arrive("Ed", 9))
    pass_along(noor, vega, [arrive("Ann", 5), arrive("Bo", 1), arrive("Cy", 3), arrive("Di", 2)])
    ed.client.send(Server.wishes.make(vega))
    tab = ed.client.open_tab("/")
    for name in ["Cy", "Ann"] {
      expect tab.is_visible("Ask {name}")
      tab.click("Suggest another for Vega")
      wait(1s)
    }

    expect tab.is_visible("Ask the guide")
    tab.click("Start over")
    expect tab.is_visible("Ask Cy")
  })
}

test "a lesson goes to the teacher who was named, even if they leave meanwhile" with test_tabs {
  play(() => {
    (Lodge { noor, vega, .. }, ann, cy) = (open_lodge(), arrive("Ann", 2), arrive("Cy", 9))
    pass_along(noor, vega, [ann, arrive("Bo", 5)])
    cy.client.send(Server.wishes.make(vega))
    tab = cy.client.open_tab("/")
    tab.click("Confirm lesson: Vega")
    ann.change_stay(stay => { stay.leaves_on = march(1) })
    wait(3s)
    tab.click("Yes, I can find it")
    expect cy.client.send(Server.lineage.of(vega)).first_where(it => it.is_mine)?.teacher == "Ann"
  })
}

test "the guide sees who needs her, and her one lesson gives the rest a teacher" with test_tabs {
  play(() => {
    (Lodge { noor, vega, .. }, bo, cy) = (open_lodge(), arrive("Bo", 6), arrive("Cy", 3))
    mars = noor.send(Server.sights.add(Details { name: "Mars" }))
    pass_along(noor, vega, [arrive("Di", 1), arrive("Ann", 2)])
    bo.client.send(Server.wishes.make(vega))
    for guest in [bo, cy] { guest.client.send(Server.wishes.make(mars)) }

    tab = noor.open_tab("/")
    expect tab.texts(css(".stats dd")) == ["3", "2", "0", "1"]
    expect tab.texts(css(".waiting strong")) == ["Cy: Mars", "Bo: Mars"]
    tab.click("Mark taught: Cy, Mars")
    expect tab.texts(css(".stats dd")) == ["3", "0", "0", "2"]
    expect tab.texts(css(".paired strong")) == ["Ann → Bo", "Cy → Bo"]
    expect tab.texts(css(".paired .badge")) == ["Final night", "2 nights left"]
    expect tab.texts(css(".fading")) == ["After tonight, no guest here can teach Vega."]
  })
}

// ## When teachers are full

test "a teacher has one card for each sight, and sees how many lessons they've given"
    with test_tabs {
  play(() => {
    BusyEvening { vega, mars, ann, cy, .. } = busy_evening()
    tab = ann.client.open_tab("/")
    expect tab.texts(css(".teaching h3")) == ["Vega"]
    expect tab.texts(css(".teaching strong")) == ["Show Cy", "Show Ed"]
    expect tab.is_visible("0 of 2 lessons given tonight")
    expect tab.is_visible("Afterward, each of them confirms the lesson.")

    cy.client.send(Server.wishes.make(mars))
    ann.change_stay(stay => { stay.lesson_limit = 3 })
    wait(3s)
    expect tab.texts(css(".teaching :is(h3, strong)"))
      == ["Vega", "Show Cy", "Show Ed", "Mars", "Show Cy"]
    expect tab.is_visible("Afterward, Cy confirms the lesson.")

    for sight_id in [vega, mars] { cy.client.send(Server.lessons.confirm(sight_id, ann.id)) }
    ann.change_stay(stay => { stay.lesson_limit = 1 })
    wait(3s)
    expect tab.is_visible("2 of 1 lessons given tonight")
    expect tab.is_visible("Nobody is looking for you just now.")
  })
}

test "a queued learner is sent nobody's name, and can start over or name a teacher" with test_tabs {
  play(() => {
    BusyEvening { vega, ben, flo, .. } = busy_evening()
    tab = flo.client.open_tab("/")
    expect tab.texts(css(".partner :is(strong, small)")) == [
      "You're in the queue",
      "Everyone who could show you is busy. You'll be paired when someone is free.",
    ]
    expect ["Ann", "Ben", "Cy", "Di", "Ed"].all(
      name => not tab.received_text().contains("\"{name}\"")
    )
    expect tab.attribute("Another guest showed me", "href") == "/sights/{vega}"
    expect tab.count(css(".given")) == 0

    flo.client.send(Server.wishes.pass_over(vega, ben.id))
    ben.change_stay(stay => { stay.lesson_limit = 2 })
    wait(3s)
    expect tab.is_visible("You're in the queue")
    tab.click("Start over")
    expect tab.is_visible("Ask Ben")
  })
}

test "the guide sees the queue in serving order, and can mark a wish in it" with test_tabs {
  play(() => {
    BusyEvening { noor, mars, ben, cy, .. } = busy_evening()
    tab = noor.open_tab("/")
    expect tab.texts(css(".stats dt"))
      == ["Guests here", "Waiting for you", "Queued", "Paired with a guest"]
    expect tab.texts(css(".stats dd")) == ["6", "0", "1", "3"]

    cy.client.send(Server.wishes.make(mars))
    wait(3s)
    expect tab.texts(css(".paired strong")) == ["Ann → Cy", "Ann → Cy", "Ben → Ed"]
    expect tab.texts(css(".queued strong")) == ["Di: Vega", "Flo: Vega"]
    tab.click("Mark taught: Di, Vega")
    expect tab.texts(css(".queued strong")) == ["Flo: Vega"]

    // Ann and Ben are both full.
    expect tab.count(css(".fading")) == 0
    ben.change_stay(stay => { stay.leaves_on = march(2) })
    wait(3s)
    expect tab.texts(css(".fading")) == ["After tonight, no guest here can teach Vega or Mars."]
  })
}
