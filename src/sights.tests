import test_tabs { BrowserTab, css }
import server/scenarios { anonymous, wait }
import ./account { joined, signed_in }
import ./helpers { Lodge, arrive, lines, open_lodge, pass_along }
import ./main { play }
import ./wishes

with scenarios

test "guests see the sights that a guide lists, and can't add their own" with test_tabs {
  play(() => {
    (guide, ann) = (signed_in("admin"), joined("Ann"))
    for name in ["Vega", "Orion"] { _ = guide.send(Server.sights.add(Details { name })) }
    expect ann.send(Server.sights.add(Details { name: "Mars" })) fails e and e.kind is :forbidden
    expect anonymous().send(Server.sights.list()) fails e and e.kind is :signed_out
    expect ann.open_tab("/sights").texts(css("main h2")) == ["Vega", "Orion"]
  })
}

test "a sight can't be listed twice, however it's capitalized" {
  play(() => {
    guide = signed_in("admin")
    _ = guide.send(Server.sights.add(Details { name: "Vega" }))
    expect guide.send(Server.sights.add(Details { name: " VEGA" })) fails e
      and e.message == "Vega is already on the list."
  })
}

test "a guide adds a classic and one of her own, which she edits, rests and removes"
    with test_tabs {
  play(() => {
    tab = signed_in("admin").open_tab("/sights")
    expect tab.is_visible("Nothing has been listed yet.")
    tab.click("Add a sight")
    tab.click("Add Polaris")
    expect not tab.is_visible("Add Polaris")
    tab.type("Name", "polaris")
    tab.click("Add to the list")
    expect tab.is_visible("Polaris is already on the list.")
    tab.type("Name", "Mars")
    tab.type("Kind", "Planet")
    tab.click("Add to the list")
    expect tab.texts(css("main h2")) == ["Polaris", "Mars"]

    tab.click("Mars")
    tab.click("Change")
    tab.click("Edit")
    tab.type("How to find it", "It's the red one.")
    tab.click("Save")
    expect tab.is_visible("It's the red one.")
    tab.click("Change")
    tab.click("Mark as out of season")
    expect tab.is_visible("Planet · out of season")

    tab.click("Change")
    tab.click("Remove")
    tab.click("Remove it")
    expect tab.address() == "/sights" and tab.texts(css("main h2")) == ["Polaris"]
  })
}

test "a screen that's behind can't overwrite or remove an edited sight" {
  play(() => {
    (guide, vega) = (signed_in("admin"), Details { name: "Vega" })
    id = guide.send(Server.sights.add(vega))
    seen = Seen.of(guide.send(Server.sights.one(id)).sight)
    _ = guide.send(Server.sights.update(id, Edit.of(vega, Details { name: "Deneb" })))
    late_edit = Server.sights.update(id, Edit.of(vega, Details { name: "Altair" }))
    expect guide.send(late_edit) fails e and e.code == "changed_elsewhere"
    expect guide.send(Server.sights.remove(seen)) fails e and e.code == "changed_elsewhere"
  })
}

test "a sight that has been taught can be renamed, and keeps its lessons" {
  play(() => {
    Lodge { noor, vega, .. } = open_lodge()
    pass_along(noor, vega, [arrive("Ann", 5)])
    renaming = Edit.of(Details { name: "Vega" }, Details { name: "Deneb" })
    expect noor.send(Server.sights.update(vega, renaming)).name == "Deneb"
    expect lines(noor, vega) == ["Noor > Ann 1"]
  })
}

test "a name may have 60 characters, and directions 600" with test_tabs {
  play(() => {
    Lodge { noor, .. } = open_lodge()
    tab = noor.open_tab("/sights")
    tab.click("Add a sight")
    for (name_size, directions_size, refusal) in [
      (61, 600, "Enter a name of up to 60 characters."),
      (60, 601, "Keep the directions to 600 characters."),
    ] {
      tab.type("Name", "é".repeat(name_size))
      tab.type("How to find it", "é".repeat(directions_size))
      tab.click("Add to the list")
      expect tab.is_visible(refusal) and noor.send(Server.sights.list()).size == 1
    }

    tab.type("How to find it", "é".repeat(600))
    tab.click("Add to the list")
    expect noor.send(Server.sights.list())[1].sight.details
      == Details { name: "é".repeat(60), directions: "é".repeat(600) }
  })
}

// ## What becomes of a sight's wishes

// Returns the rows of the guide's Tonight: her own list, the queued and the paired.
fn three_lists(tab: BrowserTab) -> List<List<Text>> {
  wait(3s)
  ["waiting", "queued", "paired"].map(list => tab.texts(css(".{list} li strong")))
}

test "a sight that's out of season frees its teacher and is listed last, until it's back"
    with test_tabs {
  play(() => {
    (Lodge { noor, vega, .. }, ann, ben, cy) =
      (open_lodge(), arrive("Ann", 3), arrive("Ben", 5), arrive("Cy", 5))
    mars = noor.send(Server.sights.add(Details { name: "Mars" }))
    ann.change_stay(stay => { stay.lesson_limit = 1 })
    for sight_id in [vega, mars] { pass_along(noor, sight_id, [ann]) }
    ben.client.send(Server.wishes.make(vega))
    cy.client.send(Server.wishes.make(mars))
    (tonight, listed) = (noor.open_tab("/"), noor.open_tab("/sights"))
    expect three_lists(tonight) == [[], ["Cy: Mars"], ["Ann → Ben"]]

    noor.send(Server.sights.set_in_season(vega, false))
    expect three_lists(tonight) == [[], [], ["Ann → Cy"]]
    expect listed.texts(css("main h2")) == ["Mars", "Vega"]

    noor.send(Server.sights.set_in_season(vega, true))
    expect three_lists(tonight) == [[], ["Cy: Mars"], ["Ann → Ben"]]
    expect listed.texts(css("main h2")) == ["Vega", "Mars"]
  })
}

test "removing a sight ends its wishes, and adding it again doesn't bring them back"
    with test_tabs {
  play(() => {
    (Lodge { noor, vega, .. }, ben) = (open_lodge(), arrive("Ben", 5))
    _ = noor.send(Server.sights.add(Details { name: "Mars" }))
    ben.client.send(Server.wishes.make(vega))
    (hers, his) = (noor.open_tab("/", browser: "desk"), ben.client.open_tab("/", browser: "phone"))
    expect three_lists(hers) == [["Ben: Vega"], [], []]
    expect his.texts(css(".learning h3")) == ["Vega"]

    noor.send(Server.sights.remove(Seen.of(noor.send(Server.sights.one(vega)).sight)))
    expect three_lists(hers) == [[], [], []] and his.count(css(".learning li")) == 0

    again = noor.send(Server.sights.add(Details { name: "Vega" }))
    expect three_lists(hers) == [[], [], []] and his.count(css(".learning li")) == 0
    summary = ben.client.send(Server.sights.one(again))
    expect summary.waiting == 0 and summary.progress is :unlearned
  })
}
