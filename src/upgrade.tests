// Data that an earlier release saved, and that this one wouldn't.
import server/scenarios { TestClient, anonymous, as_user, start, write_file }
import ./account
import ./lodge
import ./main { play }
import ./people
import ./stays

with scenarios

// A scene at commit ebc4e04 saved this on March 1, by these steps:
// - Noor listed "Vega", "Vega\u{200b}" and "Orion\nNebula". She showed Ben the first and Cy the
//   second, and Ann wished for the first.
// - Ann took the name "A\nnn", and Ben "\u{2069}\u{202e}Ben".
// - Once the clock had sent Di and Ed away, Di was disabled and Ed was made a guide.
const saved_files = embed "golden/ebc4e04/"

fn play_on_old_data(scene: fn()) {
  play(() => {
    for (name, bytes) in saved_files { write_file("old/{name}", bytes) }
    start(["DATA=old"])
    scene()
  })
}

// A client with the same name as before would repeat the idempotency keys that are in that data.
fn returning(name: Str) -> TestClient {
  signing_in = Server.account.sign_in("{name}@example.com", "a-password")
  as_user("{name}-again").with_login(anonymous().post_call(signing_in))
}

test "someone whom an earlier release disabled or made a guide stays away as a guest again" {
  play_on_old_data(() => {
    admin = returning("admin")
    for person in admin.send(Server.people.list()) {
      if person.name == "Di" { admin.send(Server.people.set_disabled(person.id, false)) }
      if person.name == "Ed" { admin.send(Server.people.set_role(person.id, :guest)) }
    }

    admin.send(Server.lodge.set_time_zone("America/Phoenix"))
    expect returning(each("Di", "Ed")).send(Server.stays.standing()) is some(:left)
  })
}
