// Names with characters that can't be seen.
import calls { Edit }
import server/scenarios { anonymous }
import ../share/sky { Details }
import ./account
import ./helpers { arrive, name_of, open_lodge, rename }
import ./lodge
import ./main { play }
import ./people
import ./sights

with scenarios

test "a sight can't be listed again with an invisible character or other spaces" {
  play(() => {
    (noor, _) = open_lodge()
    mars = noor.send(Server.sights.add(Details { name: "Mars" }))
    _ = noor.send(Server.sights.add(Details { name: "Orion Nebula" }))
    (name, listed) = each(
      ("Vega\u{200b}", "Vega"),
      ("Orion  Nebula", "Orion Nebula"),
      ("Orion\u{a0}Nebula", "Orion Nebula"),
    )
    refusal = "{listed} is already on the list."
    expect noor.send(Server.sights.add(Details { name })) fails e and e.message == refusal
    renaming = Server.sights.update(mars, Edit.of(Details { name: "Mars" }, Details { name }))
    expect noor.send(renaming) fails e and e.message == refusal
    _ = noor.send(Server.sights.add(Details { name: "Vega B" }))
  })
}

const has_control = "A name can't have a line break, a control character or a direction override."
const is_unseen = "Enter a name that can be seen."

test "a name with a control character or nothing visible is refused, however it's given" {
  play(() => {
    ((noor, vega), ann) = (open_lodge(), arrive("Ann", 5))
    (name, reason) = each(
      ("A\nB", has_control),
      ("A\u{0}B", has_control),
      ("\u{202e}Ann", has_control),
      ("\u{200e}", is_unseen),
      ("\u{3164}", is_unseen),
    )
    expect rename(ann.client, name) fails e and e.message == reason
    expect noor.send(Server.lodge.set_name(ann.id, Edit.of("Ann", name))) fails e
      and e.message == reason
    expect anonymous().send(Server.account.join(name, "bo@example.com", "a-password", none)) fails e
      and e.message == reason
    expect noor.send(Server.people.invite(name, "cy@example.com", :guest)) fails e
      and e.message == reason
    expect noor.send(Server.people.list()).map(it => it.name) == ["Admin", "Noor", "Ann"]

    expect noor.send(Server.sights.add(Details { name })) fails e and e.message == reason
    renaming = Server.sights.update(vega, Edit.of(Details { name: "Vega" }, Details { name }))
    expect noor.send(renaming) fails e and e.message == reason
  })
}

test "the joiners in a Persian name and in an emoji are allowed" {
  play(() => {
    ((noor, _), ann) = (open_lodge(), arrive("Ann", 5))
    name = each("علی\u{200c}رضا", "👩\u{200d}🚀", "❤\u{fe0f}\u{200d}🔥")
    rename(ann.client, name)
    expect name_of(ann.client) == name
    _ = noor.send(Server.sights.add(Details { name }))
  })
}
