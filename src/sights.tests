import test_tabs { css }
import server/scenarios { anonymous }
import ./account { joined, signed_in }
import ./main { play }

with scenarios

test "guests see the sights that a guide lists, and can't add their own" with test_tabs {
  play(() => {
    (guide, ann) = (signed_in("admin"), joined("Ann"))
    for name in ["Vega", "Orion"] { _ = guide.send(Server.sights.add(Details { name })) }
    expect ann.send(Server.sights.add(Details { name: "Mars" })) fails e and e.kind is :forbidden
    expect anonymous().send(Server.sights.list()) fails e and e.kind is :signed_out
    expect ann.open_tab("/sights").texts(css("main h2")) == ["Vega", "Orion"]
  })
}

test "a sight can't be listed twice, however it's capitalized" {
  play(() => {
    guide = signed_in("admin")
    _ = guide.send(Server.sights.add(Details { name: "Vega" }))
    expect guide.send(Server.sights.add(Details { name: " VEGA" })) fails e
      and e.message == "Vega is already on the list."
  })
}

test "a guide adds a classic and one of her own, which she edits, rests and removes"
    with test_tabs {
  play(() => {
    tab = signed_in("admin").open_tab("/sights")
    expect tab.is_visible("Nothing has been listed yet.")
    tab.click("Add a sight")
    tab.click("Add Polaris")
    expect not tab.is_visible("Add Polaris")
    tab.type("Name", "polaris")
    tab.click("Add to the list")
    expect tab.is_visible("Polaris is already on the list.")
    tab.type("Name", "Mars")
    tab.type("Kind", "Planet")
    tab.click("Add to the list")
    expect tab.texts(css("main h2")) == ["Polaris", "Mars"]

    tab.click("Mars")
    tab.click("Change")
    tab.click("Edit")
    tab.type("How to find it", "It's the red one.")
    tab.click("Save")
    expect tab.is_visible("It's the red one.")
    tab.click("Change")
    tab.click("Mark as out of season")
    expect tab.is_visible("Planet · out of season")

    tab.click("Change")
    tab.click("Remove")
    tab.click("Remove it")
    expect tab.address() == "/sights" and tab.texts(css("main h2")) == ["Polaris"]
  })
}

test "a screen that's behind can't overwrite or remove an edited sight" {
  play(() => {
    (guide, vega) = (signed_in("admin"), Details { name: "Vega" })
    id = guide.send(Server.sights.add(vega))
    seen = Seen.of(guide.send(Server.sights.one(id)).sight)
    _ = guide.send(Server.sights.update(id, Edit.of(vega, Details { name: "Deneb" })))
    late_edit = Server.sights.update(id, Edit.of(vega, Details { name: "Altair" }))
    expect guide.send(late_edit) fails e and e.code == "changed_elsewhere"
    expect guide.send(Server.sights.remove(seen)) fails e and e.code == "changed_elsewhere"
  })
}
