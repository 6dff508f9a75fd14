import test_tabs { css }
import server/scenarios { anonymous }
import ./account { joined, signed_in }
import ./main { play }

with scenarios

test "guests see the sights that a guide lists, and can't add their own" with test_tabs {
  play(() => {
    (guide, ann) = (signed_in("admin"), joined("Ann"))
    for name in ["Vega", "Orion"] { _ = guide.send(Server.sights.add(Details { name })) }
    expect ann.send(Server.sights.add(Details { name: "Mars" })) fails e and e.kind is :forbidden
    expect anonymous().send(Server.sights.list()) fails e and e.kind is :signed_out
    expect ann.open_tab("/").texts(css("main h2")) == ["Vega", "Orion"]
  })
}

test "a sight can't be listed twice, however it's capitalized" {
  play(() => {
    guide = signed_in("admin")
    _ = guide.send(Server.sights.add(Details { name: "Vega" }))
    expect guide.send(Server.sights.add(Details { name: " VEGA" })) fails e
      and e.message == "Vega is already on the list."
  })
}
