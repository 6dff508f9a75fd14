import test_tabs { BrowserTab, css }
import server/scenarios { wait }
import ./account { signed_in }
import ./helpers { Evening, Lodge, arrive, open_lodge, pass_along, usual_evening }
import ./lessons
import ./main { play }
import ./people

with scenarios

// Reads the drawing as a person would, by finding the star at each end of each line.
fn drawn_lines(tab: BrowserTab) -> List<Text> {
  var names = Map<(Text?, Text?), Text>()
  for i, name in tab.texts(css(".star .label")) {
    core = css("g.star:nth-of-type({i + 1}) .core")
    names[(tab.attribute(core, "cx"), tab.attribute(core, "cy"))] = name
  }

  // The first <line> is the dotted one.
  List.filled_by(tab.count(css("line.lesson")), i => {
    line = css("line.lesson:nth-of-type({i + 2})")
    from = names.get((tab.attribute(line, "x1"), tab.attribute(line, "y1"))) else "nobody"
    to = names.get((tab.attribute(line, "x2"), tab.attribute(line, "y2"))) else "nobody"
    "{from} > {to}"
  })
}

test "the drawing joins each learner to their teacher, and keeps those who leave" with test_tabs {
  play(() => {
    (Lodge { noor, vega, .. }, ann, cy) = (open_lodge(), arrive("Ann", 2), arrive("Cy", 5))
    tab = cy.client.open_tab("/sights/{vega}")
    expect tab.is_visible("Nobody has learned this yet. The first line starts with the guide.")

    pass_along(noor, vega, [ann, arrive("Bo", 3), cy])
    arrive("Di", 5).client.send(Server.lessons.confirm(vega, ann.id))
    wait(3s)
    expected: List<Text> = ["Noor > Ann", "Ann > Bo", "Ann > Di", "Bo > Cy"]
    expect drawn_lines(tab) == expected and tab.count(css(".star.left")) == 0
    expect tab.is_visible("Your line: Noor → Ann → Bo → Cy") and tab.count(css("line.own")) == 3

    // Cy is three lessons out, so the dotted line is half a column past them.
    expect tab.attribute(css(".star.own .core"), "cx") == "630"
    expect tab.attribute(css(".horizon"), "x1") == "720"

    tab.close()
    wait(24h)
    later = cy.client.open_tab("/sights/{vega}")
    expect drawn_lines(later) == expected and later.texts(css(".star.left .label")) == ["Ann"]
  })
}

test "a guide who has been disabled is still named in the drawing" with test_tabs {
  play(() => {
    (Evening { noor_id, vega, cy, .. }, admin) = (usual_evening(), signed_in("admin"))
    admin.send(Server.people.set_disabled(noor_id, true))
    expect drawn_lines(cy.client.open_tab("/sights/{vega}")) == ["Noor > Ann", "Ann > Ben"]
  })
}

// The rule on names only covers a guide once she has taught, and one who moves on may come back.
test "whatever is done to a guide's account, before or after her lesson, it bears her name" {
  play(() => {
    (Lodge { noor_id, vega, .. }, ann, admin) = (open_lodge(), arrive("Ann", 5), signed_in("admin"))
    (change, status) = each(
      (Server.people.set_disabled(noor_id, true), 200),
      (Server.people.set_role(noor_id, :guest), 200),
      (Server.people.set_role(noor_id, :admin), 200),
      (Server.people.withdraw(noor_id), 409),
      (Server.people.invite("Nobody", "noor@example.com", :guide), 409),
    )

    expect admin.post_call(change).status() == status
    admin.send(Server.people.set_disabled(noor_id, false))
    admin.send(Server.people.set_role(noor_id, :guide))
    pass_along(signed_in("Noor"), vega, [ann])
    expect ann.client.send(Server.lineage.of(vega))[0].teacher == "Noor"

    expect admin.post_call(change).status() == status
    expect ann.client.send(Server.lineage.of(vega))[0].teacher == "Noor"
  })
}

test "a guest who becomes a guide is two stars, each with her own line" with test_tabs {
  play(() => {
    (Lodge { noor, vega, .. }, ann, ben, cy) =
      (open_lodge(), arrive("Ann", 3), arrive("Ben", 5), arrive("Cy", 5))
    pass_along(noor, vega, [ann, ben])
    signed_in("admin").send(Server.people.set_role(ann.id, :guide))
    pass_along(ann.client, vega, [cy])
    expect cy.client.open_tab("/sights/{vega}").is_visible("Your line: Ann → Cy")

    tab = ben.client.open_tab("/sights/{vega}")
    expect tab.is_visible("Your line: Noor → Ann → Ben")
    expect tab.texts(css(".star .label")) == ["Noor", "Ann", "Ann", "Cy", "Ben"]
    expect tab.texts(css(".star:has(.core[cx='90']) .label")) == ["Noor", "Ann"]  // The guides.
    expect tab.texts(css(".star.left .label")) == ["Ann"]
    expect drawn_lines(tab) == ["Noor > Ann", "Ann > Cy", "Ann > Ben"]
    expect tab.texts(css("tbody td:first-child")) == ["Ann (has left)", "Cy", "Ben"]
  })
}
