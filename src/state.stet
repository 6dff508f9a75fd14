// What the server saves, and the rules that it follows. Rows are held in memory, and each change is
// synced to a log on disk before the reply is sent.
import time { Date }
import server/members
import server/private_rows { Private }
import server/saved_state
import server/store
import ./calendar
import ./naming { UserName }
import ./roles { Role }
import ./rows { Lesson, LessonIndexes, Sight, SightAndGuest, SightIndexes, Spot, Wish }
import ./rules
import ./stay_life { Stay, StayIndexes }

pub type State {
  // An IANA name, such as Africa/Windhoek. It's none until a guide has chosen one.
  pub time_zone: Text? = none,

  // These three are by user id.
  pub names: store.Table<Text, UserName> = store.Table(),
  pub stays: store.Table<Text, Stay, store.InMemory, StayIndexes> = store.Table(),
  pub spots: store.Table<Text, Private<Spot>> = store.Table(),

  pub sights: store.Table<Text, Sight, store.InMemory, SightIndexes> = store.Table(),

  // The guest in the key is the learner, so each guest learns a sight once.
  pub lessons: store.Table<SightAndGuest, Lesson, store.InMemory, LessonIndexes> = store.Table(),
  pub wishes: store.Table<SightAndGuest, Wish> = store.Table(),

  // The turn of each sight's latest wish, which has to outlast that wish.
  pub last_turns: store.Table<Text, Size> = store.Table(),
  pub last_wish_number: Size = 0,
}

pub State is store.Tables

pub fn State.tonight(self, now: Moment) -> Date { calendar.tonight(now, @time_zone else "UTC") }

// Whether they're either here or expected. A guest's last night is the one before their departure
// date.
pub fn State.is_booked(self, guest_id: Str, tonight: Date) -> Bool {
  claim result == (@stays.row(guest_id) is some(saved) and saved.leaves_on > tonight)

  @stays.get(guest_id) is some(stay) and tonight < stay.leaves_on
}

pub fn State.is_here(self, guest_id: Str, tonight: Date) -> Bool {
  // The rules and the mutations both call this, so only this claim would notice a mistake in it.
  claim result
    == (@stays.row(guest_id) is some(saved)
      and saved.leaves_on > tonight
      and saved.arrival is :checked_in)

  @stays.get(guest_id) is some(stay) and stay.arrival is :checked_in and tonight < stay.leaves_on
}

// That may have been for an earlier stay.
pub fn State.has_been_checked_in(self, guest_id: Str) -> Bool {
  claim result
    == (@stays.row(guest_id) is some(saved) and saved.arrival is :checked_in | :expected_again)

  @stays.get(guest_id) is some(stay) and stay.arrival is not :first_expected
}

pub fn State.is_checked_out(self, guest_id: Str) -> Bool {
  claim result == (@stays.row(guest_id) is some(saved) and saved.is_checked_out)

  @stays.get(guest_id)?.is_checked_out == true
}

pub fn State.has_returned_since(self, guest_id: Str, night: Date) -> Bool {
  claim result
    == (@stays.row(guest_id) is some(saved) and saved.returned_on is some(day) and day > night)

  @stays.get(guest_id) is some(stay) and stay.returned_on is some(day) and night < day
}

// This and the next return ids, beginning with whoever leaves soonest.
pub fn State.guests_booked(self, tonight: Date) -> List<Text> {
  claim every id: Text { result.has(id) == @is_booked(id, tonight) }

  @stays.all_by(it => it.departure).from(tonight.day_number() + 1).keys()
}

pub fn State.guests_here(self, tonight: Date) -> List<Text> {
  claim every id: Text { result.has(id) == @is_here(id, tonight) }

  @stays.all_by(it => it.checked_in_departure).from(tonight.day_number() + 1).keys()
}

pub fn State.lessons_given(self, teacher_id: Str, night: Date) -> Int {
  // The matcher and its claims both call this, so only these claims would notice a mistake in it.
  spec given = @lessons.rows_with(it => it.teacher_and_night, (teacher_id, night.day_number()))
  claim result == min(given.size(), 1 << 50)  // The store counts no higher.
  claim every key: SightAndGuest {
    given.has(key)
      == (@lessons.row(key) is some(lesson)
        and lesson.teacher_id == teacher_id
        and lesson.night == night)
  }

  @lessons.count_by(it => it.teacher_and_night, (teacher_id, night.day_number()))
}

// A guest is in the drawing of each sight that they've learned.
pub fn State.is_drawn(self, guest_id: Str) -> Bool {
  claim result == any sight_id: Text {
    @sights.row(sight_id) is not none and @lessons.row((sight_id, guest_id)) is not none
  }

  @sights.all().keys().any(sight_id => @lessons.has((sight_id, guest_id)))
}

// A guide is in the drawing of each sight that she has taught, whatever her role is now.
pub fn State.is_drawn_as_guide(self, user_id: Str) -> Bool {
  claim result == any sight_id: Text, guest_id: Text {
    @lessons.row((sight_id, guest_id)) is some(lesson)
      and lesson.steps == 1
      and lesson.teacher_id == user_id
  }

  @lessons.count_by(it => it.guide, user_id) > 0
}

pub const database = saved_state.Database<State>.new()

// Users sign in with an email address that they've shown is theirs. Their session is in a cookie.
pub const store_options: saved_state.Options = saved_state.Options {
  members: members.Options {
    token_transport: :cookie,
    names: :confirmed_emails,
    // Any admin can demote or disable the rest, so that one who leaves can be removed.
    top_role: Role.admin.rank(),
  },
}

pub State is saved_state.Stored {
  keeps_members = true
  keeps_jobs = true
  staff_role = Role.guide.rank()  // The lowest rank for an export that takes `Staff`.

  // These run after every change, and nothing is saved if one is broken. Each `proved require` also
  // shows that no mutation can break its rule.
  fn rules(before: State, after: State, edit tx: saved_state.Tx) {
    // A new table won't compile until it's listed here, as a reminder to give it a rule.
    State {
      time_zone: _,
      names: _,
      stays: _,
      spots: _,
      sights: _,
      lessons: _,
      wishes: _,
      last_turns: _,
      last_wish_number: _,
    } = after

    kept_lodge = tx.keeps_rule(
      "only a guide changes the sights or the time zone",
      rules.guides_run_the_lodge(before, after, tx),
    )
    proved require kept_lodge

    kept_details = tx.keeps_rule(
      "a guest can't change another's name, stay or spot",
      rules.details_are_ones_own(before, after, tx),
    )
    proved require kept_details

    kept_limits = tx.keeps_rule(
      "only a guest changes their own limit",
      rules.limits_are_ones_own(before, after, tx),
    )
    proved require kept_limits

    kept_fit = tx.keeps_rule(
      "a new name can be seen, and has no control character",
      rules.new_names_are_fit(before, after),
    )
    proved require kept_fit

    kept_sight_names = tx.keeps_rule(
      "a sight's new name is fit, and isn't another's",
      rules.new_sight_names_are_fit_and_free(before, after),
    )
    proved require kept_sight_names

    kept_check_ins = tx.keeps_rule(
      "only a guide checks a guest in, and that lasts for just one stay",
      rules.guides_check_guests_in(before, after, tx),
    )
    proved require kept_check_ins

    kept_strangers = tx.keeps_rule(
      "nobody is drawn who has never been checked in",
      rules.learners_were_checked_in(before, after),
    )
    proved require kept_strangers

    kept_check_outs = tx.keeps_rule(
      "a guest is checked out when they're given a date that has come, and until a later one",
      rules.check_outs_are_recorded(before, after, tx),
    )
    proved require kept_check_outs

    kept_away = tx.keeps_rule(
      "a new time zone doesn't bring back a guest who has checked out",
      rules.check_outs_outlast_the_clock(before, after, tx),
    )
    proved require kept_away

    kept_returns = tx.keeps_rule(
      "a guest's return is recorded, and isn't forgotten",
      rules.returns_are_recorded(before, after, tx),
    )
    proved require kept_returns

    kept_confirming = tx.keeps_rule(
      "only the learner confirms or undoes a lesson from a guest",
      rules.learners_confirm(before, after, tx),
    )
    proved require kept_confirming

    kept_marking = tx.keeps_rule(
      "only a guide marks or undoes a guide's lesson",
      rules.guides_mark_their_own(before, after, tx),
    )
    proved require kept_marking

    kept_history =
      tx.keeps_rule("a lesson is never rewritten", rules.lessons_are_never_rewritten(before, after))
    proved require kept_history

    kept_leavers = tx.keeps_rule(
      "a guest who has left stays in the drawing",
      rules.leavers_stay_drawn(before, after, tx),
    )
    proved require kept_leavers

    kept_names = tx.keeps_rule(
      "a guest who has left keeps their name in the drawing",
      rules.leavers_keep_their_names(before, after, tx),
    )
    proved require kept_names

    kept_guides = tx.keeps_rule(
      "a guide keeps her name in the drawing",
      rules.guides_keep_their_names(before, after, tx),
    )
    proved require kept_guides

    kept_wishes = tx.keeps_rule(
      "nobody makes a wish for someone else",
      rules.wishes_are_ones_own(before, after, tx),
    )
    proved require kept_wishes

    kept_ages = tx.keeps_rule(
      "a wish keeps its age, and a new one is the newest",
      rules.wishes_keep_their_ages(before, after),
    )
    proved require kept_ages

    kept_undone = tx.keeps_rule(
      "undoing a lesson brings back just the wish that it ended",
      rules.undoing_gives_back_wishes(before, after),
    )
    proved require kept_undone
  }

  // A new release also tests these on the rows that it starts with.
  fn invariants(before: State, after: State, edit checks: saved_state.Checks) {
    kept_steps = checks.keeps_rule(
      "a lesson from a guest is one step on from their own",
      rules.teachers_learned_first(before, after),
    )
    proved require kept_steps

    kept_lines = checks.keeps_rule(
      "a lesson that has been passed on isn't undone",
      rules.passed_on_lessons_stay(before, after),
    )
    proved require kept_lines

    kept_sights = checks.keeps_rule(
      "a sight that has been taught stays on the list",
      rules.taught_sights_stay(before, after),
    )
    proved require kept_sights

    kept_granted = checks.keeps_rule(
      "nobody waits for a sight that they've learned",
      rules.lessons_end_wishes(before, after),
    )
    proved require kept_granted

    // Those four only look at the rows that changed. These show that they leave no gap.
    proved require if checks.have_passed() and rules.lines_lead_to_a_guide(before) {
      rules.lines_lead_to_a_guide(after)
    }

    proved require if checks.have_passed() and rules.taught_sights_are_listed(before) {
      rules.taught_sights_are_listed(after)
    }

    proved require if checks.have_passed() and rules.learners_have_no_wish(before) {
      rules.learners_have_no_wish(after)
    }
  }
}
