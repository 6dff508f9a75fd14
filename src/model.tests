// A plain model of the whole app, which the server has to agree with on generated nights. It shares
// no code with the server.
import calls { Edit }
import server/scenarios { TestClient, move_clock }
import ./account { signed_in }
import ./check_ins
import ./helpers { Guest, Lodge, arrive, book, march, open_lodge }
import ./lessons
import ./lineage
import ./lodge
import ./main { play, restart }
import ./naming { UserName }
import ./people
import ./plans { GuestPlan, GuidePlan }
import ./roles { Role }
import ./sights
import ./stays
import ./wishes

with scenarios

type Who = Int where 0 <= it < 6
type Day = Int where 1 <= it <= 5
type Limit = Int where 1 <= it <= 3

// One sorts before all the others and one after, and Ann is taken.
table NewName | text: Str {
  first       | "Abe"
  taken       | "Ann"
  last        | "Zed"
}

type Action =
  | mark(Who)
  | confirm(Who, teacher: Who)
  | undo(Who)
  | wish(Who)
  | drop(Who)
  | pass_over(Who, teacher: Who)
  | start_over(Who)
  | set_teaching(Who, Bool)
  | set_limit(Who, Limit)
  | move_own_date(Who, Day)
  | guide_moves_date(Who, Day)
  | check_in(Who)
  | guide_for_a_moment(Who)
  | rename(Who, NewName, is_by_guide: Bool)
  | next_night
  | set_zone(is_behind: Bool)
  | crash

type Actions = List<Action> where it.size <= 16

// `steps` is 0 until they've learned the sight.
data Modeled {
  name: Text,
  leaves: Int,
  needs_check_in: Bool = false,
  is_stranger: Bool = false,
  has_checked_out: Bool = false,
  steps: Int = 0,
  teacher: Int? = none,
  learned_on: Int = 0,
  returns: List<Int> = [],
  will_teach: Bool = true,
  limit: Int = 4,
  has_wish: Bool = false,
  passed_over: List<Int> = [],
  had_wish: Bool = false,  // These two are as they were just before the lesson.
  had_passed_over: List<Int> = [],
}

// A scene's clock says 9 in the morning in UTC, when Phoenix is still a night behind.
data Model {
  guests: List<Modeled>,
  night: Int = 1,
  is_behind: Bool = false,
  wishers: List<Int> = [],  // Whoever made a new wish most recently is last.
}

fn Model.is_here(self, guest: Modeled) -> Bool {
  guest.leaves > @night and not guest.needs_check_in
}

fn Model.is_expected(self, guest: Modeled) -> Bool {
  guest.leaves > @night and guest.needs_check_in
}

// Returns whether the server should accept the action.
fn Model.apply(edit self, action: Action) -> Bool {
  match action {
    :mark(who) => return @learn(who, 1, none)
    :confirm(who, teacher) => {
      steps = @guests[teacher].steps
      return steps > 0 and @learn(who, steps + 1, teacher)
    }
    :undo(who) => {
      Modeled { steps, learned_on, returns, had_wish, had_passed_over, .. } = @guests[who]
      if steps == 0 or not @is_here(@guests[who]) { return false }
      if @guests.any(it => it.teacher == who) { return false }
      if returns.any(night => learned_on < night) { return false }
      @guests[who] = Modeled {
        ..@guests[who],
        steps: 0,
        teacher: none,
        has_wish: had_wish,
        passed_over: had_passed_over,
      }
    }
    :wish(who) => {
      if @guests[who].steps > 0 or @guests[who].leaves <= @night { return false }
      if not @guests[who].has_wish { @wishers = @wishers.filter(it => it != who) + [who] }
      @guests[who].has_wish = true
    }
    :drop(who) => @guests[who] = Modeled { ..@guests[who], has_wish: false, passed_over: [] }
    :pass_over(who, teacher) => {
      if not @guests[who].has_wish { return false }
      if @guests[teacher].steps > 0 { @guests[who].passed_over.push(teacher) }
    }
    :start_over(who) => {
      @guests[who].passed_over.clear()
      return @guests[who].has_wish
    }
    :set_teaching(who, will_teach) => @guests[who].will_teach = will_teach
    :set_limit(who, limit) => @guests[who].limit = limit
    :move_own_date(who, day) if day == @guests[who].leaves => {}
    :move_own_date(who, day) | :guide_moves_date(who, day) => {
      if day < @night { return false }
      edit guest = @guests[who]
      if guest.leaves <= @night and day != guest.leaves { guest.needs_check_in = true }
      if day != guest.leaves { guest.has_checked_out = day == @night }
      guest.leaves = day
    }
    :check_in(who) => {
      if not @is_expected(@guests[who]) { return false }
      edit guest = @guests[who]
      if not guest.is_stranger { guest.returns.push(@night) }
      guest = Modeled { ..guest, needs_check_in: false, is_stranger: false }
    }
    :guide_for_a_moment(who) => {
      edit guest = @guests[who]
      guest = Modeled { ..guest, leaves: min(guest.leaves, @night), has_checked_out: true }
    }
    :rename(who, name, _) => {
      if @guests[who].steps > 0 and not @is_here(@guests[who]) { return false }
      @guests[who].name = name.text
    }
    :next_night => @night += 1
    :set_zone(is_behind) => {
      if is_behind != @is_behind {
        @night += if is_behind { -1 } else { 1 }
      }

      @is_behind = is_behind
      for edit guest in @guests {
        if guest.has_checked_out { guest.leaves = min(guest.leaves, @night) }
      }
    }
    :crash => {}
  }

  true
}

fn Model.learn(edit self, who: Int, steps: Int, teacher: Int?) -> Bool {
  if @guests[who].steps > 0 or @guests[who].is_stranger { return false }
  @guests[who] = Modeled {
    ..@guests[who],
    steps,
    teacher,
    learned_on: @night,
    has_wish: false,
    passed_over: [],
    had_wish: @guests[who].has_wish,
    had_passed_over: @guests[who].passed_over,
  }

  true
}

fn Model.lessons_given(self, who: Int) -> Int {
  @guests.count(it => it.teacher == who and it.learned_on == @night)
}

// Returns those who are equally good teachers for this guest, of the ones who aren't `full`.
fn Model.best_teachers(self, learner: Modeled, full: [Int]) -> List<Int> {
  var able = List<(Int, (Int, Int))>()
  for who, guest in @guests {
    if 1 <= guest.steps <= 3
        and @is_here(guest)
        and guest.will_teach
        and not full.has(who)
        and not learner.passed_over.has(who) {
      able.push((who, (guest.leaves, guest.steps)))
    }
  }

  able.filter(it => able.all(other => it.1 <= other.1)).map(it => it.0)
}

// Any of the equally good teachers will do, so each wish takes a place from the one that it got.
fn Model.check_teachers(self, ids: [Text], plans: [GuestPlan], guides: GuidePlan) {
  var rooms = List.filled_by(ids.size, who => @guests[who].limit - @lessons_given(who))
  var queue = List<Text>()
  for who in @wishers.sorted_by(it => @guests[it].leaves) {
    meeting = plans[who].learning.first() else continue
    learner = @guests[who]
    full = List.filled_by(ids.size, it => it).filter(it => rooms[it] <= 0)
    best = @best_teachers(learner, full)
    if meeting.teacher is some(teacher) {
      chosen = ids.find(teacher.id) else panic("only guests are suggested")
      expect best.has(chosen)
      rooms[chosen] -= 1
    } else {
      expect best.is_empty()
    }

    could_be_taught = not @best_teachers(learner, []).is_empty()
    expect meeting.is_queued
      == (best.is_empty() and could_be_taught and learner.leaves > @night + 1)
    if meeting.is_queued { queue.push(ids[who]) }
  }

  expect guides.queued.map(it => it.learner.id) == queue
  expect (guides.waiting + guides.queued + guides.paired).map(it => it.learner.id).sorted()
    == plans.flat_map(it => it.learning).map(it => it.learner.id).sorted()
}

fn perform(action: Action, guide: TestClient, vega: Text, guests: [Guest]) {
  match action {
    :mark(who) => guide.send(Server.lessons.mark_taught(vega, guests[who].id))
    :confirm(who, teacher) =>
      guests[who].client.send(Server.lessons.confirm(vega, guests[teacher].id))
    :undo(who) => {
      link = guide.send(Server.lineage.of(vega)).first_where(it => it.learner_id == guests[who].id)
      client = if link?.steps == 1 { guide } else { guests[who].client }
      client.send(Server.lessons.undo(vega, guests[who].id, link?.teacher_id else ""))
    }
    :wish(who) => guests[who].client.send(Server.wishes.make(vega))
    :drop(who) => guests[who].client.send(Server.wishes.drop(vega))
    :pass_over(who, teacher) =>
      guests[who].client.send(Server.wishes.pass_over(vega, guests[teacher].id))
    :start_over(who) => guests[who].client.send(Server.wishes.start_over(vega))
    :set_teaching(who, will_teach) =>
      guests[who].change_stay(stay => { stay.will_teach = will_teach })
    :set_limit(who, limit) => guests[who].change_stay(stay => { stay.lesson_limit = limit })
    :move_own_date(who, day) => guests[who].change_stay(stay => { stay.leaves_on = march(day) })
    :guide_moves_date(who, day) => {
      saved = guests[who].client.send(Server.stays.mine()) else panic("they have a stay")
      _ = guide.send(
        Server.lodge.set_departure(guests[who].id, Edit.of(saved.leaves_on, march(day)))
      )
    }
    :check_in(who) => guide.send(Server.check_ins.check_in(guests[who].id))
    :guide_for_a_moment(who) => {
      admin = signed_in("admin")
      for role in [Role.guide, Role.guest] {
        admin.send(Server.people.set_role(guests[who].id, role))
      }
    }
    :rename(who, name, is_by_guide) => {
      change = Edit<UserName>.of(guests[who].client.send(Server.account.my_name()), name.text)
      _ = if is_by_guide {
        guide.send(Server.lodge.set_name(guests[who].id, change))
      } else {
        guests[who].client.send(Server.account.set_name(change))
      }
    }
    :next_night => move_clock(24h)
    :set_zone(is_behind) =>
      guide.send(Server.lodge.set_time_zone(if is_behind { "America/Phoenix" } else { "UTC" }))
    :crash => restart()
  }
}

// Three guests begin in a line, and the rest with a wish, so that most actions change a pair. The
// last of them hasn't been checked in. In a busy lodge, the teachers have one place between them.
test "each guest's plan and the drawing agree with a plain model" (
  actions: Actions,
  is_busy: Bool,
) {
  set_time_limit(120s)
  play(() => {
    Lodge { noor, vega, .. } = open_lodge()
    arrivals = [("Ann", 4), ("Bo", 3), ("Cy", 3), ("Di", 5), ("Ed", 5)]
    var guests = arrivals.map(it => arrive(it.0, it.1))
    var model = Model { guests: arrivals.map(it => Modeled { name: it.0, leaves: it.1 }) }
    guests.push(book("Sam", 3, noor))
    model.guests.push(Modeled { name: "Sam", leaves: 3, needs_check_in: true, is_stranger: true })
    opening: List<Action> = [
      :mark(0), :confirm(1, 0), :wish(2), :pass_over(2, 0), :confirm(2, 1), :wish(3), :wish(4),
      :wish(5),
    ]
    limits: List<Action> = if is_busy {
      [:set_limit(0, 1), :set_limit(1, 1), :set_limit(2, 1)]
    } else {
      []
    }

    for action in opening + limits + actions {
      if model.apply(action) {
        perform(action, noor, vega, guests)
      } else if action is :undo(who) {
        expect perform(action, noor, vega, guests) fails e
          and e.kind == if model.guests[who].steps == 0 { :not_found } else { :forbidden }
      } else {
        expect perform(action, noor, vega, guests) fails e and e.kind is :invalid | :not_found
      }

      plans = guests.map(it => it.client.send(Server.plans.for_guest()))
      drawing = noor.send(Server.lineage.of(vega))
      expected = noor.send(Server.check_ins.expected()).map(it => it.id)
      counts = noor.send(Server.sights.one(vega))
      here = model.guests.filter(it => model.is_here(it))
      guides = noor.send(Server.plans.for_guide())
      model.check_teachers(guests.map(it => it.id), plans, guides)
      expect guides.guests_here == here.size
      expect counts.knowing == here.count(it => it.steps > 0)
      expect counts.waiting == here.count(it => it.has_wish)
      for who, guest in model.guests {
        expect expected.has(guests[who].id) == model.is_expected(guest)
        expect guests[who].client.send(Server.lineage.of(vega)).size
          == if guest.is_stranger { 0 } else { drawing.size }
        link = drawing.first_where(it => it.learner_id == guests[who].id)
        expect (link?.steps else 0) == guest.steps
        if link is some(drawn) {
          expect drawn.is_here == model.is_here(guest) and drawn.learner == guest.name
          expect drawn.teacher == (guest.teacher.map(it => model.guests[it].name) else "Noor")
        }

        GuestPlan { learning, teaching, lessons_given } = plans[who]
        expect lessons_given == model.lessons_given(who)
        expect learning.size == if guest.has_wish and model.is_here(guest) { 1 } else { 0 }
        for meeting in learning {
          expect meeting.has_passed_over != guest.passed_over.is_empty()
          expect meeting.learner.name == guest.name
        }

        sent_here = plans.flat_map(it => it.learning).filter(it => it.teacher?.id == guests[who].id)
        expect teaching.map(it => it.learner.id).sorted()
          == sent_here.map(it => it.learner.id).sorted()
      }
    }
  })
}
