import calls { Edit }
import test_tabs
import server/access_test { Customer }
import server/scenarios { TestClient, anonymous, checkpoint, wait }
import server/two_worlds
import ../share/sky { Details }
import ./account { joined, signed_in }
import ./check_ins
import ./helpers {
  BusyEvening, Evening, Lodge, arrive, book, busy_evening, march, open_lodge, pass_along,
  usual_evening,
}
import ./lessons
import ./main { play }
import ./people { invited }
import ./plans
import ./reset
import ./sights
import ./stays { StayDetails }
import ./wishes

// This fails if a guest can see or change what's another's, or use what's only for guides. It finds
// each export by itself. Whatever the app is meant to share is listed here.
test "each route keeps users apart" with scenarios {
  set_time_limit(5m)
  access_test.run(play, set_up_users, [
    :shared("/_calls/account/join"),
    :shared("/_calls/reset/*"),
    :shared_reply("/_calls/lineage/of"),
    :shared_reply("/_calls/sights/list"),
    :shared_reply("/_calls/sights/one"),
    // The sights are everyone's, and a learner may name any guest as their teacher.
    :shared_input("/_calls/lineage/of", "sight_id"),
    :shared_input("/_calls/sights/one", "id"),
    :shared_input("/_calls/wishes/*", "sight_id"),
    :shared_input("/_calls/wishes/pass_over", "teacher_id"),
    :shared_input("/_calls/lessons/confirm", "sight_id"),
    :shared_input("/_calls/lessons/confirm", "teacher_id"),
  ])
}

// The test above lets a `:shared` route send anything. This one plays a scene twice, changing only
// a secret, and fails if any route then sends an outsider something different.
test "only staff can tell what a member's email address is" with scenarios {
  set_time_limit(5m)
  two_worlds.run(play, worlds => {
    (admin, (bo, bo_id), cy) = (signed_in("admin"), invited("bo"), arrive("Cy", 5))
    bo.send(Server.stays.begin(StayDetails { leaves_on: march(5) }))
    admin.send(Server.check_ins.check_in(bo_id))
    vega = admin.send(Server.sights.add(Details { name: "Vega" }))
    pass_along(admin, vega, [cy])
    _ = worlds.secretly_either(
      owner: admin,
      outsiders: [bo, anonymous()],
      () => admin.post_call(Server.people.invite("Ann", "ann@example.com", :guest)),
      () => admin.post_call(Server.people.invite("Ann", "amy@example.com", :guest)),
    )

    // These name a person, so a refusal could give their address.
    ann_id = admin.send(Server.people.list()).first_where(it => it.name == "Ann")?.id
      else panic("she was invited")
    for outsider in [bo, anonymous()] {
      for id in [ann_id, cy.id] {
        _ = outsider.post_call(Server.check_ins.check_in(id))
        _ = outsider.post_call(Server.lessons.mark_taught(vega, id))
        _ = outsider.post_call(Server.lessons.confirm(vega, id))
      }
    }
  })
}

test "a guest's date and spot are hidden from guests who aren't paired with them" with scenarios {
  set_time_limit(5m)
  two_worlds.run(play, worlds => {
    (Lodge { noor, vega, .. }, ann, bo, cy) =
      (open_lodge(), arrive("Ann", 5), arrive("Bo", 5), arrive("Cy", 5))
    pass_along(noor, vega, [ann])
    for guest in [bo, cy] { guest.client.send(Server.wishes.make(vega)) }
    saved = bo.client.send(Server.stays.mine()) else panic("Bo has a stay")
    one = StayDetails { leaves_on: march(3), spot: "Casita 7" }
    other = StayDetails { leaves_on: march(8), spot: "The roof" }
    _ = worlds.secretly_either(
      owner: bo.client,
      outsiders: [cy.client, anonymous()],
      () => bo.client.post_call(Server.stays.update(Edit.of(saved, one))),
      () => bo.client.post_call(Server.stays.update(Edit.of(saved, other))),
    )
  })
}

// Everyone may know how many are waiting, so in the other world the wish is Ed's.
test "only a guest's suggested teacher can tell that a wish is theirs" with scenarios {
  set_time_limit(5m)
  two_worlds.run(play, worlds => {
    (Evening { vega, ben, cy, .. }, di, ed) = (usual_evening(), arrive("Di", 6), arrive("Ed", 6))
    _ = worlds.secretly_either(
      owner: di.client,
      outsiders: [cy.client, ben.client, anonymous()],
      () => di.client.post_call(Server.wishes.make(vega)),
      () => ed.client.post_call(Server.wishes.make(vega)),
    )
  })
}

test "no guest can tell whether another's lesson ended a wish" with scenarios {
  set_time_limit(5m)
  two_worlds.run(play, worlds => {
    (Evening { vega, ann, ben, cy, .. }, di) = (usual_evening(), arrive("Di", 6))
    confirming = Server.lessons.confirm(vega, ben.id)
    _ = worlds.secretly_either(
      owner: di.client,
      outsiders: [ann.client, ben.client, cy.client, anonymous()],
      () => {
        di.client.send(Server.wishes.make(vega))
        di.client.post_call(confirming)
      },
      () => di.client.post_call(confirming),
    )

    // Di can only tell by undoing it.
    di.client.send(Server.lessons.undo(vega, di.id, ben.id))
    _ = di.client.send(Server.plans.for_guest())
    di.client.send(confirming)
  })
}

// A guide sees every suggestion, so she could work it out.
test "no guest is told whom a learner has passed over, even their teacher" with scenarios {
  set_time_limit(5m)
  two_worlds.run(play, worlds => {
    (Evening { vega, ann, ben, cy, .. }, di) = (usual_evening(), arrive("Di", 6))
    _ = worlds.secretly(
      owner: cy.client,
      outsiders: [ann.client, ben.client, di.client, anonymous()],
      () => cy.client.post_call(Server.wishes.pass_over(vega, ben.id)),
    )
  })
}

test "a teacher's date and spot are hidden from learners who are sent to another" with scenarios {
  set_time_limit(5m)
  two_worlds.run(play, worlds => {
    (Evening { ann, ben, cy, .. }, di) = (usual_evening(), arrive("Di", 6))
    saved = ben.client.send(Server.stays.mine()) else panic("Ben has a stay")
    one = StayDetails { leaves_on: march(4), spot: "Casita 7" }
    other = StayDetails { leaves_on: march(12), spot: "The roof" }
    _ = worlds.secretly_either(
      owner: ben.client,
      outsiders: [cy.client, ann.client, di.client, anonymous()],
      () => ben.client.post_call(Server.stays.update(Edit.of(saved, one))),
      () => ben.client.post_call(Server.stays.update(Edit.of(saved, other))),
    )
  })
}

// Either way Ben is full, since he has given two lessons.
test "no guest can tell another's limit, even one who is queued for them" with scenarios {
  set_time_limit(5m)
  two_worlds.run(play, worlds => {
    BusyEvening { mars, ann, ben, cy, di, ed, .. } = busy_evening()
    for guest in [cy, ed] { guest.client.send(Server.lessons.confirm(mars, ben.id)) }
    saved = ben.client.send(Server.stays.mine()) else panic("Ben has a stay")
    _ = worlds.secretly(
      owner: ben.client,
      outsiders: [di.client, cy.client, ann.client, anonymous()],
      () => ben.client.post_call(Server.stays.update(Edit.of(saved, StayDetails {
        ..saved,
        lesson_limit: 2,
      }))),
    )
  })
}

// Gus leaves before Flo and Hal after her, so in just one world there's a wish ahead of hers. A
// teacher who raises their limit is sent that wish, but then it's no longer queued.
test "no guest can tell whose wish is queued, or whether it's ahead of theirs" with scenarios {
  set_time_limit(5m)
  are_teachers = each(false, true)
  except: List<Str> = if are_teachers { ["POST /_calls/stays/update"] } else { [] }
  two_worlds.run(play, except: except, worlds => {
    BusyEvening { vega, ann, ben, flo, .. } = busy_evening()
    (gus, hal) = (arrive("Gus", 5), arrive("Hal", 9))
    _ = worlds.secretly_either(
      owner: gus.client,
      outsiders: if are_teachers { [ann.client, ben.client] } else { [flo.client, anonymous()] },
      () => gus.client.post_call(Server.wishes.make(vega)),
      () => hal.client.post_call(Server.wishes.make(vega)),
    )
  })
}

// Sam has only joined, and Max's date has come and gone. Each has a wish that Ann could grant.
fn strangers(vega: Text) -> List<TestClient> {
  admin = signed_in("admin")
  (sam, max) = (book("Sam", 2, admin), book("Max", 9, admin))
  for stranger in [sam, max] { stranger.client.send(Server.wishes.make(vega)) }
  for day in [1, 9] {
    max.change_stay(stay => { stay.leaves_on = march(day) })
  }

  [sam.client, max.client, joined("Flo")]
}

test "someone who has never been checked in can't tell a guest's date or spot" with scenarios {
  set_time_limit(5m)
  two_worlds.run(play, worlds => {
    Evening { vega, ann, .. } = usual_evening()
    outsiders = strangers(vega)
    saved = ann.client.send(Server.stays.mine()) else panic("Ann has a stay")
    one = StayDetails { leaves_on: march(2), spot: "Casita 7" }
    other = StayDetails { leaves_on: march(12), spot: "The roof" }
    _ = worlds.secretly_either(
      owner: ann.client,
      outsiders: outsiders,
      () => ann.client.post_call(Server.stays.update(Edit.of(saved, one))),
      () => ann.client.post_call(Server.stays.update(Edit.of(saved, other))),
    )

    for outsider in outsiders { _ = outsider.post_call(Server.lessons.confirm(vega, ann.id)) }
  })
}

test "someone who has never been checked in can't tell a guest's name" with scenarios {
  set_time_limit(5m)
  two_worlds.run(play, worlds => {
    (Lodge { noor, vega, .. }, since) = (open_lodge(), checkpoint())
    outsiders = strangers(vega)
    _ = worlds.secretly_either(
      owner: noor,
      outsiders: outsiders,
      () => noor.post_call(Server.people.invite("Ann", "guest@example.com", :guest)),
      () => noor.post_call(Server.people.invite("Amy", "guest@example.com", :guest)),
    )

    anonymous().send(Server.reset.set_password(account.mailed_code("guest", since), "a-password"))
    signed_in("guest").send(Server.stays.begin(StayDetails { leaves_on: march(3) }))
    id = people.id_of(noor, "guest")
    noor.send(Server.check_ins.check_in(id))
    noor.send(Server.lessons.mark_taught(vega, id))
    for outsider in outsiders {
      _ = outsider.post_call(Server.lessons.confirm(vega, id))
      _ = outsider.post_call(Server.lessons.undo(vega, id, id))
    }
  })
}

test "someone who is disabled hears no more, by an open page or a link that they were mailed"
    with scenarios, test_tabs {
  play(() => {
    (Evening { noor_id, ann, cy, .. }, admin) = (usual_evening(), signed_in("admin"))
    phone = ann.client.open_tab("/", browser: "phone")
    desk = signed_in("Noor").open_tab("/guests", browser: "desk")
    expect phone.is_visible("Cy's tent") and desk.is_visible("Cy's tent")
    since = checkpoint()
    anonymous().send(Server.reset.send_link("noor@example.com"))
    code = account.mailed_code("Noor", since)

    for id in [ann.id, noor_id] { admin.send(Server.people.set_disabled(id, true)) }

    cy.change_stay(stay => { stay.spot = "The roof" })
    wait(90s)
    expect not phone.screen().contains("The roof") and not desk.screen().contains("The roof")
    expect since.places_reached("The roof").is_empty()
    expect ann.client.send(Server.stays.begin(StayDetails { leaves_on: march(9) })) fails e
      and e.kind is :signed_out
    expect anonymous().send(Server.reset.set_password(code, "another-password")) fails e
      and e.kind is :invalid
    expect anonymous().send(Server.account.sign_in("noor@example.com", "a-password")) fails e
      and e.message == "That account has been disabled."
  })
}

// List what a lower role may use after `except`, so that a route that's added later is refused too.
const only_for_admins = """
  /_calls/people/* except /_calls/people/list /_calls/people/invite /_calls/people/withdraw
  /_calls/people/set_disabled
  """

// Entering a stay only works once, so a scene above tries that.
const needs_an_account = """
  /_calls/* except /_calls/account/join /_calls/account/sign_in /_calls/reset/* /_calls/sign_out
  /_calls/stays/begin
  """

// This is called for each of two users, on one server. If the test can't make an export work, it
// prints a line to add here, and a release waits for that.
fn set_up_users(name: Str) -> Customer {
  (disabled_guide, disabled_guest) = disabled_people(name)
  (user, signed_out, admin) = (busy_guest(name), joined("old-{name}"), signed_in("admin"))
  expect signed_out.post("/_calls/sign_out", "").status() == 204
  (clerk, _) = invited("clerk-{name}", :guide)
  admin.send(Server.people.invite("Late", "late-{name}@example.com", :guest))
  (last, _) = (book("last-{name}", 5, admin), book("due-{name}", 5, admin))

  // These only work once, so they come after everyone who has to try them.
  admin.send(Server.people.withdraw(people.id_of(admin, "late-{name}")))
  admin.send(Server.check_ins.check_in(last.id))
  Customer {
    people: [user],
    staff: [copy admin, copy clerk],  // They may see every user's data.
    staff_only: [
      "/_calls/check_ins/*",
      "/_calls/lessons/mark_taught",
      "/_calls/lodge/*",
      "/_calls/people/*",
      "/_calls/plans/for_guide",
      "/_calls/sights/* except /_calls/sights/list /_calls/sights/one",
    ],
    refused: [
      (signed_out, "/_calls/account/my_name"),
      (clerk, only_for_admins),
      // These two aren't `leavers`, who may go on using what's shared, as every id here is.
      (disabled_guide, needs_an_account),
      (disabled_guest, needs_an_account),
    ],
  }
}

// Returns a guest who has made each of the calls that only work with the right ids.
fn busy_guest(name: Str) -> TestClient {
  (admin, guest, teacher) = (signed_in("admin"), arrive(name, 5), arrive("teacher-{name}", 6))
  [learned, undone] = ["Star", "Moon"].map(it => admin.send(Server.sights.add(Details {
    name: "{it} {name.size}",
  }))) else panic("there are two")

  for sight_id in [learned, undone] {
    pass_along(admin, sight_id, [teacher, guest])
    guest.client.send(Server.lessons.undo(sight_id, guest.id, teacher.id))
  }

  guest.client.send(Server.lessons.confirm(learned, teacher.id))
  guest.client.send(Server.wishes.make(undone))
  guest.client.send(Server.wishes.pass_over(undone, teacher.id))
  guest.client
}

// Returns a guide and a guest who were disabled once they had a sight, a lesson and a wish.
fn disabled_people(name: Str) -> (TestClient, TestClient) {
  (guest, (guide, guide_id)) = (arrive("gone-{name}", 5), invited("left-{name}", :guide))
  comet = guide.send(Server.sights.add(Details { name: "Comet {name.size}" }))
  cloud = guide.send(Server.sights.add(Details { name: "Cloud {name.size}" }))
  pass_along(guide, comet, [guest])
  guest.client.send(Server.wishes.make(cloud))
  for id in [guide_id, guest.id] {
    signed_in("admin").send(Server.people.set_disabled(id, true))
  }

  (guide, guest.client)
}
