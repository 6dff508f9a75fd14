import test_tabs { css }
import server/scenarios { wait }
import ../share/sky { Details }
import ./helpers { arrive, march, open_lodge, pass_along }
import ./lineage
import ./main { play }
import ./wishes

with scenarios

test "a pair see each other, and once the learner confirms they can teach in turn" with test_tabs {
  play(() => {
    ((guide, vega), ann, bo, cy) =
      (open_lodge(), arrive("Ann", 4), arrive("Bo", 2), arrive("Cy", 6))
    pass_along(guide, vega, [ann])
    for guest in [cy, bo] { guest.client.send(Server.wishes.make(vega)) }
    (anns, bos) = (ann.client.open_tab("/"), bo.client.open_tab("/"))
    expect anns.texts(css(".teaching strong")) == ["Show Bo", "Show Cy"]
    expect anns.texts(css(".teaching .badge")) == ["Final night", "5 nights left"]
    expect bos.texts(css(".partner strong")) == ["Ask Ann"] and bos.is_visible("Ann's tent")

    bos.click("Confirm lesson: Vega")
    bos.click("Yes, I can find it")
    wait(3s)
    expect bos.texts(css(".partner strong")) == ["Show Cy"]
      and bos.texts(css(".learned a")) == ["Vega"]
    expect anns.is_visible("Nobody is looking for you just now.")
  })
}

test "a learner is offered each teacher in turn, but not one who's gone or too far out"
    with test_tabs {
  play(() => {
    ((guide, vega), ed) = (open_lodge(), arrive("Ed", 9))
    pass_along(guide, vega, [arrive("Ann", 5), arrive("Bo", 1), arrive("Cy", 3), arrive("Di", 2)])
    ed.client.send(Server.wishes.make(vega))
    tab = ed.client.open_tab("/")
    for name in ["Cy", "Ann"] {
      expect tab.is_visible("Ask {name}")
      tab.click("Suggest another for Vega")
      wait(1s)
    }

    expect tab.is_visible("Ask the guide")
    tab.click("Start over")
    expect tab.is_visible("Ask Cy")
  })
}

test "a lesson goes to the teacher who was named, even if they leave meanwhile" with test_tabs {
  play(() => {
    ((guide, vega), ann, cy) = (open_lodge(), arrive("Ann", 2), arrive("Cy", 9))
    pass_along(guide, vega, [ann, arrive("Bo", 5)])
    cy.client.send(Server.wishes.make(vega))
    tab = cy.client.open_tab("/")
    tab.click("Confirm lesson: Vega")
    ann.change_stay(stay => { stay.leaves_on = march(1) })
    wait(3s)
    tab.click("Yes, I can find it")
    expect cy.client.send(Server.lineage.of(vega)).first_where(it => it.is_mine)?.teacher == "Ann"
  })
}

test "the guide sees who needs her, and her one lesson gives the rest a teacher" with test_tabs {
  play(() => {
    ((guide, vega), bo, cy) = (open_lodge(), arrive("Bo", 6), arrive("Cy", 3))
    mars = guide.send(Server.sights.add(Details { name: "Mars" }))
    pass_along(guide, vega, [arrive("Di", 1), arrive("Ann", 2)])
    bo.client.send(Server.wishes.make(vega))
    for guest in [bo, cy] { guest.client.send(Server.wishes.make(mars)) }

    tab = guide.open_tab("/")
    expect tab.texts(css(".stats dd")) == ["3", "2", "1"]
    expect tab.texts(css(".waiting strong")) == ["Cy: Mars", "Bo: Mars"]
    tab.click("Mark taught: Cy, Mars")
    expect tab.texts(css(".stats dd")) == ["3", "0", "2"]
    expect tab.texts(css(".paired strong")) == ["Ann → Bo", "Cy → Bo"]
    expect tab.texts(css(".paired .badge")) == ["Final night", "2 nights left"]
    expect tab.texts(css(".fading")) == ["After tonight, no guest here can teach Vega."]
  })
}
