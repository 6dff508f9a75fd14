import calls { Edit }
import server/access_test { Customer }
import server/scenarios { TestClient, anonymous }
import server/two_worlds
import ../share/sky { Details }
import ./account { joined, signed_in }
import ./helpers { arrive }
import ./lessons
import ./main { play }
import ./people { invited }
import ./sights
import ./stays { StayDetails }
import ./wishes

// This fails if a guest can see or change what's another's, or use what's only for guides. It finds
// each export by itself. Whatever the app is meant to share is listed here.
test "each route keeps users apart" with scenarios {
  set_time_limit(5m)
  access_test.run(play, set_up_users, [
    :shared("/_calls/account/join"),
    :shared("/_calls/reset/*"),
    :shared("/_calls/lineage/of"),
    :shared("/_calls/sights/list"),
    :shared("/_calls/sights/one"),
    // The sights are everyone's, and a learner may name any guest as their teacher.
    :shared_input("/_calls/wishes/*", "sight_id"),
    :shared_input("/_calls/wishes/pass_over", "teacher_id"),
    :shared_input("/_calls/lessons/confirm", "sight_id"),
    :shared_input("/_calls/lessons/confirm", "teacher_id"),
  ])
}

// The test above lets a `:shared` route send anything. This one plays a scene twice, changing only
// a secret, and fails if any route then sends an outsider something different.
test "only staff can tell what a member's email address is" with scenarios {
  set_time_limit(5m)
  two_worlds.run(play, worlds => {
    (admin, (bo, _)) = (signed_in("admin"), invited("bo"))
    _ = worlds.secretly_either(
      owner: admin,
      outsiders: [bo, anonymous()],
      () => admin.post_call(Server.people.invite("Ann", "ann@example.com", :guest)),
      () => admin.post_call(Server.people.invite("Ann", "amy@example.com", :guest)),
    )
  })
}

test "a guest's date and spot are hidden from guests who aren't paired with them" with scenarios {
  set_time_limit(5m)
  two_worlds.run(play, worlds => {
    ((guide, vega), ann, bo, cy) =
      (helpers.open_lodge(), arrive("Ann", 5), arrive("Bo", 5), arrive("Cy", 5))
    helpers.pass_along(guide, vega, [ann])
    for guest in [bo, cy] { guest.client.send(Server.wishes.make(vega)) }
    saved = bo.client.send(Server.stays.mine()) else panic("Bo has a stay")
    one = StayDetails { leaves_on: helpers.march(3), spot: "Casita 7" }
    other = StayDetails { leaves_on: helpers.march(8), spot: "The roof" }
    _ = worlds.secretly_either(
      owner: bo.client,
      outsiders: [cy.client, anonymous()],
      () => bo.client.post_call(Server.stays.update(Edit.of(saved, one))),
      () => bo.client.post_call(Server.stays.update(Edit.of(saved, other))),
    )
  })
}

// List what a lower role may use after `except`, so that a route that's added later is refused too.
const only_for_admins = """
  /_calls/people/* except /_calls/people/list /_calls/people/invite /_calls/people/withdraw
  /_calls/people/set_disabled
  """

// This is called for each of two users, on one server. If the test can't make an export work, it
// prints a line to add here, and a release waits for that.
fn set_up_users(name: Str) -> Customer {
  (user, signed_out, admin) = (busy_guest(name), joined("old-{name}"), signed_in("admin"))
  expect signed_out.post("/_calls/sign_out", "").status() == 204
  ((clerk, _), (leaver, leaver_id)) =
    (invited("clerk-{name}", :guide), invited("left-{name}", :guide))
  admin.send(Server.people.invite("Late", "late-{name}@example.com", :guest))
  admin.send(Server.people.withdraw(people.id_of(admin, "late-{name}")))
  Customer {
    people: [user],
    staff: [copy admin, copy clerk],  // They may see every user's data.
    staff_only: [
      "/_calls/lessons/mark_taught",
      "/_calls/lodge/*",
      "/_calls/people/*",
      "/_calls/plans/for_guide",
      "/_calls/sights/* except /_calls/sights/list /_calls/sights/one",
    ],
    refused: [(signed_out, "/_calls/account/my_name"), (clerk, only_for_admins)],
    leavers: [(leaver, admin.new_call(Server.people.set_disabled(leaver_id, true)))],
  }
}

// Returns a guest who has made each of the calls that only work with the right ids.
fn busy_guest(name: Str) -> TestClient {
  (admin, guest, teacher) = (signed_in("admin"), arrive(name, 5), arrive("teacher-{name}", 6))
  [learned, undone] = ["Star", "Moon"].map(it => admin.send(Server.sights.add(Details {
    name: "{it} {name.size}",
  }))) else panic("there are two")

  for sight_id in [learned, undone] {
    helpers.pass_along(admin, sight_id, [teacher, guest])
    guest.client.send(Server.lessons.undo(sight_id, guest.id, teacher.id))
  }

  guest.client.send(Server.lessons.confirm(learned, teacher.id))
  guest.client.send(Server.wishes.make(undone))
  guest.client.send(Server.wishes.pass_over(undone, teacher.id))
  guest.client
}
