// The guide's night: who is expected, who needs her, who is queued, and who is teaching whom.
import locale
import time { Date }
import widgets/toasts
import ../../share/isolation { isolated }
import ../../src/check_ins
import ../../src/lessons
import ../../src/plans { Meeting }
import ./expected_table { ExpectedGuests }
import ./isolated_text { Isolated }
import ./nights { NightsLeft, nights_left }

pub view GuideNight(tonight: Date) {
  live loaded = Server.plans.for_guide()
  live loaded_expected = Server.check_ins.expected()

  // Waiting for both keeps the lists from moving under her finger.
  plan = @loaded else return
  expected = @loaded_expected else return

  if not plan.has_time_zone {
    <p class="alert warning">
      <span>
        <a href="/guests">"Set the lodge's time zone"</a>
        ", so that guests are checked out at the right hour."
      </span>
    </p>
  }
  <dl class="stats">
    <div><dt>"Guests here"</dt><dd>{plan.guests_here}</dd></div>
    <div><dt>"Waiting for you"</dt><dd>{plan.waiting.size}</dd></div>
    <div><dt>"Queued"</dt><dd>{plan.queued.size}</dd></div>
    <div><dt>"Paired with a guest"</dt><dd>{plan.paired.size}</dd></div>
  </dl>
  if not plan.fading.is_empty() {
    fading = plan.fading.map(it => isolated(it))
    <p class="alert fading">
      "After tonight, no guest here can teach {locale.list(fading, :disjunction)}."
    </p>
  }
  if not expected.is_empty() { <ExpectedGuests guests={expected}/> }
  <div class="columns">
    <section class="waiting">
      <h2>"Only you can show these"</h2>
      if plan.waiting.is_empty() {
        <p class="empty">
          <span>
            "Nobody is waiting for you. Start a new line from "
            <a href="/sights">"the list of sights"</a>"."
          </span>
        </p>
      }
      <ul class="list">
        for meeting in plan.waiting key key_of(meeting) {
          <WaitingRow meeting={meeting} tonight={tonight}/>
        }
      </ul>
    </section>
    <section class="queued">
      <h2>"Queued for a guest"</h2>
      if plan.queued.is_empty() { <p class="empty">"Nobody is queued."</p> }
      <ul class="list">
        for meeting in plan.queued key key_of(meeting) {
          <WaitingRow meeting={meeting} tonight={tonight}/>
        }
      </ul>
    </section>
    <section class="paired">
      <h2>"Guests teaching guests"</h2>
      if plan.paired.is_empty() { <p class="empty">"No guests are paired just now."</p> }
      <ul class="list">
        for meeting in plan.paired key key_of(meeting) {
          <PairedRow meeting={meeting} tonight={tonight}/>
        }
      </ul>
    </section>
  </div>
  if expected.is_empty() { <ExpectedGuests guests={expected}/> }
}

fn key_of(meeting: Meeting) -> Text { "{meeting.sight.id} {meeting.learner.id}" }

view WaitingRow(meeting: Meeting, tonight: Date) {
  live learner = meeting.learner
  live sight_name = meeting.sight.details.name

  <li>
    <div>
      <strong><Isolated text={@learner.name}/>": "<Isolated text={@sight_name}/></strong>
      <small>"{nights_left(@learner.leaves_on, tonight)}. "<Isolated text={@learner.spot}/></small>
    </div>
    <button
      aria-label="Mark taught: {@learner.name}, {@sight_name}"
      on.click={
        news = "{isolated(@learner.name)} can now find {isolated(@sight_name)}."
        await Server.lessons.mark_taught(meeting.sight.id, @learner.id)
        toasts.show(news, kind: :success)
      }
    >
      "Mark taught"
    </button>
  </li>
}

// The badge shows how long the two have left together.
view PairedRow(meeting: Meeting, tonight: Date) {
  teacher = meeting.teacher else return

  <li>
    <div>
      <strong><Isolated text={teacher.name}/>" → "<Isolated text={meeting.learner.name}/></strong>
      <small>{meeting.sight.details.name}</small>
    </div>
    <NightsLeft leaves_on={min(teacher.leaves_on, meeting.learner.leaves_on)} tonight={tonight}/>
  </li>
}
