import calls { Seen }
import test_tabs { css }
import server/saved_state
import server/scenarios { kill, start }
import ./account { joined }
import ../share/sky { Details }
import ./helpers { Evening, arrive, march, open_lodge, pass_along, usual_evening }
import ./lessons
import ./lineage
import ./main { play }
import ./matching { Pair }
import ./plans
import ./rows { Lesson, Sight, Stay }

with scenarios

test "a guest makes and drops a wish, and each card counts only those who are here" with test_tabs {
  play(() => {
    ((guide, vega), ann, bo) = (open_lodge(), arrive("Ann", 5), arrive("Bo", 5))
    pass_along(guide, vega, [arrive("Cy", 1), arrive("Di", 5)])
    bo.client.send(Server.wishes.make(vega))
    bo.change_stay(stay => { stay.leaves_on = march(1) })

    tab = ann.client.open_tab("/sights")
    expect tab.texts(css("dt")) == ["Know it here", "Waiting", "Lessons"]
    expect tab.texts(css("dd")) == ["1", "0", "2"]
    tab.click("I'd like to learn Vega")
    expect tab.texts(css("dd")) == ["1", "1", "2"]
    tab.click("Drop my wish for Vega")
    expect tab.texts(css("dd")) == ["1", "0", "2"]

    tab.click("I'd like to learn Vega")
    pass_along(guide, vega, [ann])
    tab.reload()
    expect tab.texts(css("dd")) == ["2", "0", "3"] and tab.is_visible("You can find this")
    expect ann.client.send(Server.wishes.make(vega)) fails e
      and e.message == "You've already learned this."
  })
}

test "a wish needs a guest who is here, and a sight that's listed and in season" {
  play(() => {
    ((guide, vega), ann) = (open_lodge(), arrive("Ann", 5))
    wishing = Server.wishes.make(vega)
    expect guide.send(wishing) fails e and e.kind is :forbidden
    for outsider in [joined("Bo"), arrive("Cy", 1).client] {
      expect outsider.send(wishing) fails e and e.message.contains("departure date first")
    }

    ann.client.send(wishing)
    guide.send(Server.sights.set_in_season(vega, false))
    expect ann.client.send(wishing) fails e and e.message == "Vega is out of season."
    guide.send(Server.sights.remove(Seen.of(guide.send(Server.sights.one(vega)).sight)))
    expect ann.client.send(wishing) fails e and e.message == "That sight is no longer on the list."
  })
}

test "undoing a lesson brings back the wish that it ended, with the same teachers passed over" {
  play(() => {
    Evening { noor, vega, ann, ben, di } = usual_evening()
    noor_id = noor.send(Server.lineage.of(vega))[0].teacher_id
    di.client.send(Server.wishes.pass_over(vega, ann.id))
    expect di.teacher() == "Ben"
    (client, recording, teacher_id) = each(
      (noor, Server.lessons.mark_taught(vega, di.id), noor_id),
      (di.client, Server.lessons.confirm(vega, ben.id), ben.id),
    )
    client.send(recording)
    expect di.teacher() is none
    kill()
    start([])

    client.send(Server.lessons.undo(vega, di.id, teacher_id))
    expect di.client.send(Server.sights.one(vega)).progress is :wished
    expect di.teacher() == "Ben"
  })
}

test "undoing a lesson that ended no wish makes none" {
  play(() => {
    Evening { noor, ben, .. } = usual_evening()
    mars = noor.send(Server.sights.add(Details { name: "Mars" }))
    if each("never wished", "dropped it") == "dropped it" {
      ben.client.send(Server.wishes.make(mars))
      ben.client.send(Server.wishes.drop(mars))
    }

    noor.send(Server.lessons.mark_taught(mars, ben.id))
    noor.send(Server.lessons.undo(mars, ben.id, noor.send(Server.lineage.of(mars))[0].teacher_id))
    summary = ben.client.send(Server.sights.one(mars))
    expect summary.progress is :unlearned and summary.waiting == 0
  })
}

test "equally good teachers take turns, even if each wish is granted before the next" {
  play(() => {
    (guide, vega) = open_lodge()
    for name in ["Ann", "Bo"] { pass_along(guide, vega, [arrive(name, 3)]) }
    var asked = List<Text>()
    for name in ["Cy", "Di", "Ed", "Flo"] {
      learner = arrive(name, 9).client
      learner.send(Server.wishes.make(vega))
      teacher = learner.send(Server.plans.for_guest()).learning[0].teacher else panic("two can")
      learner.send(Server.lessons.confirm(vega, teacher.id))
      asked.push(teacher.name)
    }

    expect asked == ["Bo", "Ann", "Bo", "Ann"]
  })
}

// Each event is about one of the wishes that are open, or makes a wish for either of two sights.
type Event = wish(is_for_vega: Bool) | grant(u8) | give_up(u8)
type TeacherCount = Int where 2 <= it <= 4

test "no equally good teacher is sent two more learners than another, until one is full" (
  teacher_count: TeacherCount,
  events: List<Event>,
) {
  var db = State {}, sent = Map<(Text, Text), Int>()
  (tonight, sight_ids) = (march(1), ["mars", "vega"])
  now = tonight.start_of_day() + 12h
  teacher_ids = List.filled_by(teacher_count, i => "teacher {i}")
  for id in sight_ids {
    db.sights.put(id, Sight { details: Details { name: id } })
    for teacher_id in teacher_ids {
      db.stays.put(teacher_id, Stay { leaves_on: march(3), lesson_limit: 20 })
      db.lessons.put((id, teacher_id), Lesson { teacher_id: "noor", steps: 1, night: tonight })
    }
  }

  for i, event in events {
    open = matching.pairs(db, tonight)
    loads =
      teacher_ids.map(id => db.lessons_given(id, tonight) + open.count(it => it.teacher_id == id))
    if loads.has(20) { return }
    match event {
      :wish(is_for_vega) => {
        (sight_id, learner_id) = (if is_for_vega { "vega" } else { "mars" }, "learner {i}")
        db.stays.put(learner_id, Stay { leaves_on: march(9) })
        var tx = saved_state.fake_tx(learner_id, now)
        make(edit db, edit tx, sight_id)
        pair = matching.pairs(db, tonight).first_where(it => it.learner_id == learner_id)
        sent.get_or_insert((sight_id, pair?.teacher_id else panic("there are teachers")), 0) += 1
        counts = teacher_ids.map(id => sent.get((sight_id, id)) else 0)
        expect counts.all(a => counts.all(b => a - b <= 1))
      }
      :grant(at) | :give_up(at) => {
        if open.is_empty() { continue }
        Pair { sight_id, learner_id, teacher_id, is_queued: _ } = open[at % open.size]
        var tx = saved_state.fake_tx(learner_id, now)
        if event is :grant(_) {
          lessons.confirm(edit db, edit tx, sight_id, teacher_id else panic("there are teachers"))
        } else {
          drop(edit db, edit tx, sight_id)
        }
      }
    }
  }
}
