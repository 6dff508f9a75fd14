// The guide's night: who is expected, who needs her, who is queued, and who is teaching whom.
import locale
import time { Date }
import widgets/toasts
import ../../share/isolation { isolated }
import ../../src/check_ins
import ../../src/lessons
import ../../src/plans { GuidePlan, Meeting, Partner }
import ./expected_table { ExpectedGuests }
import ./isolated_text { Isolated }
import ./nights { NightsLeft, nights_left }

pub view GuideNight(tonight: Date) {
  live loaded = Server.plans.for_guide()
  live loaded_expected = Server.check_ins.expected()

  // Waiting for both keeps the lists from moving under her finger.
  plan = @loaded else return
  expected = @loaded_expected else return

  if not plan.has_time_zone { <TimeZoneWarning/> }
  <Totals plan={plan}/>
  if not plan.fading.is_empty() { <FadingWarning sight_names={plan.fading}/> }

  // Nobody is paired until she checks them in, so that comes first. With nobody to check in, the
  // empty table goes last, where it doesn't push her lists down.
  if not expected.is_empty() { <ExpectedGuests guests={expected}/> }
  <ThreeLists plan={plan} tonight={tonight}/>
  if expected.is_empty() { <ExpectedGuests guests={expected}/> }
}

view TimeZoneWarning() {
  <p class="alert warning">
    <span>
      <a href="/guests">"Set the lodge's time zone"</a>
      ", so that guests are checked out at the right hour."
    </span>
  </p>
}

view Totals(plan: GuidePlan) {
  <dl class="stats">
    <div><dt>"Guests here"</dt><dd>{plan.guests_here}</dd></div>
    <div><dt>"Waiting for you"</dt><dd>{plan.waiting.size}</dd></div>
    <div><dt>"Queued"</dt><dd>{plan.queued.size}</dd></div>
    <div><dt>"Paired with a guest"</dt><dd>{plan.paired.size}</dd></div>
  </dl>
}

view FadingWarning(sight_names: List<Text>) {
  live names = locale.list(sight_names.map(it => isolated(it)), :disjunction)

  <p class="alert fading">"After tonight, no guest here can teach {@names}."</p>
}

view ThreeLists(plan: GuidePlan, tonight: Date) {
  <div class="columns">
    <MeetingList
      class="waiting"
      heading="Only you can show these"
      meetings={plan.waiting}
      tonight={tonight}
    >
      <span>
        "Nobody is waiting for you. Start a new line from "
        <a href="/sights">"the list of sights"</a>"."
      </span>
    </MeetingList>
    <MeetingList
      class="queued"
      heading="Queued for a guest"
      meetings={plan.queued}
      tonight={tonight}
    >
      "Nobody is queued."
    </MeetingList>
    <MeetingList
      class="paired"
      heading="Guests teaching guests"
      meetings={plan.paired}
      tonight={tonight}
    >
      "No guests are paired just now."
    </MeetingList>
  </div>
}

// Its children are what it says when it's empty.
view MeetingList(
  heading: Str,
  meetings: List<Meeting>,
  tonight: Date,
  children: view(),
  ...section,
) {
  <section ...>
    <h2>{heading}</h2>
    if meetings.is_empty() { <p class="empty">children()</p> }
    <ul class="list">
      for meeting in meetings key key_of(meeting) {
        if meeting.teacher is some(teacher) {
          <PairedRow meeting={meeting} teacher={teacher} tonight={tonight}/>
        } else {
          <WaitingRow meeting={meeting} tonight={tonight}/>
        }
      }
    </ul>
  </section>
}

fn key_of(meeting: Meeting) -> Text { "{meeting.sight.id} {meeting.learner.id}" }

view WaitingRow(meeting: Meeting, tonight: Date) {
  live learner = meeting.learner
  live sight_name = meeting.sight.details.name

  <li>
    <div>
      <strong><Isolated text={@learner.name}/>": "<Isolated text={@sight_name}/></strong>
      <small>"{nights_left(@learner.leaves_on, tonight)}. "<Isolated text={@learner.spot}/></small>
    </div>
    <button
      aria-label="Mark taught: {@learner.name}, {@sight_name}"
      on.click={
        news = "{isolated(@learner.name)} can now find {isolated(@sight_name)}."
        await Server.lessons.mark_taught(meeting.sight.id, @learner.id)
        toasts.show(news, kind: :success)
      }
    >
      "Mark taught"
    </button>
  </li>
}

// The badge shows how long the two have left together.
view PairedRow(meeting: Meeting, teacher: Partner, tonight: Date) {
  <li>
    <div>
      <strong><Isolated text={teacher.name}/>" → "<Isolated text={meeting.learner.name}/></strong>
      <small>{meeting.sight.details.name}</small>
    </div>
    <NightsLeft leaves_on={min(teacher.leaves_on, meeting.learner.leaves_on)} tonight={tonight}/>
  </li>
}
