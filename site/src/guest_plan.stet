// A guest's night: whom to learn from, and whom to teach.
import avatar { Avatar }
import time { Date }
import widgets/dialog
import widgets/toasts
import ../../share/isolation { isolated }
import ../../src/lessons
import ../../src/plans { GuestPlan, Meeting, Partner }
import ../../src/sights { ListedSight, Summary }
import ../../src/stays { StayDetails }
import ../../src/wishes
import ./isolated_text { Isolated }
import ./nights { NightsLeft }
import ./sight_parts { KindLine }

pub view GuestNight(plan: GuestPlan, stay: StayDetails, tonight: Date) {
  <section class="learning">
    <header><h2>"Yours to learn"</h2><a class="button" href="/sights">"Choose sights"</a></header>
    if plan.learning.is_empty() {
      <p class="empty">
        "Choose something that you'd like to find, and we'll suggest whom to ask."
      </p>
    }
    <ul class="cards">
      for meeting in plan.learning key meeting.sight.id {
        <WishCard meeting={meeting} tonight={tonight}/>
      }
    </ul>
  </section>
  <section class="teaching">
    <h2>"Yours to pass on"</h2>
    if stay.will_teach or plan.lessons_given > 0 {
      <p class="muted given">"{plan.lessons_given} of {stay.lesson_limit} lessons given tonight"</p>
    }
    if plan.teaching.is_empty() { <p class="empty">"Nobody is looking for you just now."</p> }
    <ul class="cards">
      for audience in by_sight(plan.teaching) key audience.sight.id {
        <TeachingCard sight={audience.sight} learners={audience.learners} tonight={tonight}/>
      }
    </ul>
  </section>
}

data Audience { sight: ListedSight, learners: List<Partner> }

fn by_sight(meetings: [Meeting]) -> List<Audience> {
  var audiences = Map<Text, Audience>()
  for meeting in meetings {
    edit audience =
      audiences.get_or_insert(meeting.sight.id, Audience { sight: meeting.sight, learners: [] })
    audience.learners.push(meeting.learner)
  }

  audiences.values()
}

view TeachingCard(sight: ListedSight, learners: List<Partner>, tonight: Date) {
  live confirmer = if learners is [only] { only.name } else { "each of them" }

  <li class="card stack">
    <Heading sight={sight}/>
    for learner in learners {
      <Person verb="Show" partner={learner} tonight={tonight}/>
    }
    <p class="directions">{sight.details.directions}</p>
    <small class="muted">"Afterward, "<Isolated text={@confirmer}/>" confirms the lesson."</small>
  </li>
}

pub view NotCheckedIn(summaries: List<Summary>) {
  live wished = summaries.filter(it => it.progress is :wished).map(it => it.sight)

  <p class="alert">"Ask the guide to check you in when you reach the lodge."</p>
  <section class="learning">
    <header><h2>"Yours to learn"</h2><a class="button" href="/sights">"Choose sights"</a></header>
    <p class="muted">
      "Your wishes are kept, and we'll suggest whom to ask once you're checked in."
    </p>
    <ul class="cards">
      for sight in @wished { <li class="card"><Heading sight={sight}/></li> }
    </ul>
  </section>
}

// The suggestion may change while the question is open, so this keeps the teacher that it names.
action confirm_lesson(sight: ListedSight, teacher: Partner) {
  skip if running

  sight_name = isolated(sight.details.name)
  question = "Did {isolated(teacher.name)} show you how to find {sight_name}?"
  if await dialog.confirm(question, accept: "Yes, I can find it", decline: "Not yet") {
    await Server.lessons.confirm(sight.id, teacher.id)
    toasts.show("You're now part of the line for {sight_name}.", kind: :success)
  }
}

view WishCard(meeting: Meeting, tonight: Date) {
  live sight = meeting.sight

  <li class="card stack">
    <Heading sight={@sight}/>
    if meeting.teacher is some(teacher) {
      <Person verb="Ask" partner={teacher} tonight={tonight}/>
      <div class="row">
        <button
          class="primary"
          aria-label="Confirm lesson: {@sight.details.name}"
          on.click={confirm_lesson(@sight, teacher)}
        >
          "Confirm lesson"
        </button>
        <button
          class="ghost"
          aria-label="Suggest another for {@sight.details.name}"
          on.click={await Server.wishes.pass_over(@sight.id, teacher.id)}
        >
          "Suggest another"
        </button>
      </div>
    } else if meeting.is_queued {
      <div class="partner">
        <div>
          <strong>"You're in the queue"</strong>
          <small>
            "Everyone who could show you is busy. You'll be paired when someone is free."
          </small>
        </div>
      </div>
    } else {
      <div class="partner">
        <div>
          <strong>"Ask the guide"</strong>
          <small>"No guest is free to show you, so you're on her list."</small>
        </div>
      </div>
    }
    <div class="row">
      <a href="/sights/{@sight.id}">"Another guest showed me"</a>
      if meeting.has_passed_over {
        <button class="link end" on.click={await Server.wishes.start_over(@sight.id)}>
          "Start over"
        </button>
      }
    </div>
  </li>
}

view Heading(sight: ListedSight) {
  <div><KindLine sight={sight}/><h3><a href="/sights/{sight.id}">{sight.details.name}</a></h3></div>
}

view Person(verb: Str, partner: Partner, tonight: Date) {
  <div class="partner">
    <Avatar name={partner.name}/>
    <div>
      <strong>"{verb} "<Isolated text={partner.name}/></strong><small>{partner.spot}</small>
    </div>
    <NightsLeft leaves_on={partner.leaves_on} tonight={tonight}/>
  </div>
}

pub view Keepsakes(summaries: List<Summary>) {
  live learned = summaries.filter(it => it.progress is :learned).map(it => it.sight)

  if not @learned.is_empty() {
    <section class="learned">
      <h2>"You can find"</h2>
      <div class="row">
        for sight in @learned {
          <a class="button" href="/sights/{sight.id}">{sight.details.name}</a>
        }
      </div>
    </section>
  }
}
