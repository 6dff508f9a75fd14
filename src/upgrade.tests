// Data that an earlier release saved, and that this one wouldn't.
import calls { Edit }
import test_tabs { css }
import server/scenarios { TestClient, anonymous, as_user, start, write_file }
import ../share/sky { Details }
import ./account
import ./helpers { left_to_right, own_name }
import ./lineage
import ./lodge
import ./main { play }
import ./people { id_of }
import ./plans
import ./sights
import ./stays

with scenarios

// A scene at commit ebc4e04 saved this on March 1, by these steps:
// - Noor listed "Vega", "Vega\u{200b}" and "Orion\nNebula". She showed Ben the first and Cy the
//   second, and Ann wished for the first.
// - Ann took the name "A\nnn", and Ben "\u{2069}\u{202e}Ben".
// - Once the clock had sent Di and Ed away, Di was disabled and Ed was made a guide.
const saved_files = embed "golden/ebc4e04/"

fn play_on_old_data(scene: fn()) {
  play(() => {
    for (name, bytes) in saved_files { write_file("old/{name}", bytes) }
    start(["DATA=old"])
    scene()
  })
}

// A client with the same name as before would repeat the idempotency keys that are in that data.
fn returning(name: Str) -> TestClient {
  signing_in = Server.account.sign_in("{name}@example.com", "a-password")
  as_user("{name}-again").with_login(anonymous().post_call(signing_in))
}

test "someone whom an earlier release disabled or made a guide stays away as a guest again" {
  play_on_old_data(() => {
    admin = returning("admin")
    admin.send(Server.people.set_disabled(id_of(admin, "Di"), false))
    admin.send(Server.people.set_role(id_of(admin, "Ed"), :guest))
    admin.send(Server.lodge.set_time_zone("America/Phoenix"))
    expect returning(each("Di", "Ed")).send(Server.stays.standing()) is some(:left)
  })
}

test "sights with names that are now refused keep their drawings, and can be edited"
    with test_tabs {
  set_time_limit(120s)
  play_on_old_data(() => {
    noor = returning("Noor")
    listed = noor.send(Server.sights.list()).map(it => it.sight)
    names: List<Text> = ["Vega", "Vega\u{200b}", "Orion\nNebula"]
    expect listed.map(sight => noor.send(Server.lineage.of(sight.id)).map(it => it.learner))
      == [["\u{2069}\u{202e}Ben"], ["Cy"], []]

    for sight in listed {
      tab = noor.open_tab("/sights/{sight.id}")
      tab.click("Change")
      tab.click("Edit")
      tab.type("How to find it", "Look up.")
      tab.click("Save")
      expect tab.texts(css("p.directions")) == ["Look up."]
    }

    expect noor.send(Server.sights.list()).map(it => it.sight.details)
      == names.map(name => Details { name, directions: "Look up." })

    // A third can't join those two, but either can take a name of its own.
    twin = Details { name: "Vega\u{200b}", directions: "Look up." }
    expect noor.send(Server.sights.add(Details { name: "Ve\u{200b}ga" })) fails e
      and e.message == "Vega is already on the list."
    _ = noor.send(Server.sights.update(listed[1].id, Edit.of(twin, Details { name: "Vega B" })))
  })
}

test "a guest whose name is now refused is paired as before, and can change it" with test_tabs {
  set_time_limit(120s)
  play_on_old_data(() => {
    ann = returning("Ann")
    expect own_name(ann) == "A\nnn"
    expect ann.send(Server.plans.for_guest()).learning[0].teacher?.name == "\u{2069}\u{202e}Ben"

    // His name tries to end its isolation, and then to reverse what follows.
    expect left_to_right(returning("Noor").open_tab("/"), ".paired strong > *")
      == ["\u{202e}Ben", "A nn"]

    tab = ann.open_tab("/account")
    tab.type("Your name", "A\u{202e}nn")
    tab.click("Change name")
    expect tab.has_text(css("main"), "A name can't have a line break")
    tab.type("Your name", "Ann")
    tab.click("Change name")
    expect own_name(ann) == "Ann"
  })
}
