// How a guest enters their stay, and changes it.
import editing { Draft }
import time { Date }
import ../../src/stays { StayDetails }
import ./editor_dialog { EditorDialog }
import ./layout { Field }
import ./nights { CheckOutHint }

pub view ArrivalForm() {
  var draft = Draft<StayDetails>.blank()

  <form
    class="card short-form"
    edits={edit @draft}
    key={1}
    on.submit={await Server.stays.begin(form)}
  >
    <h2>"Welcome to the lodge"</h2>
    <p class="muted">
      "Here guests show each other the sky. Tell us when you leave, so that we can pair you up in time."
    </p>
    <StayFields draft={edit @draft}/>
    <button class="primary">"Start stargazing"</button>
  </form>
}

pub view StayEditor(stay: StayDetails, tonight: Date, on.close) {
  var draft = Draft.of(stay)

  <EditorDialog
    label="Your stay"
    edits={edit @draft}
    key={1}
    on.submit={
      await Server.stays.update(form)
      await on.close()
    }
    on.close={on.close()}
  >
    <h2>"Your stay"</h2>
    if tonight < stay.leaves_on {
      <CheckOutHint condition="If you're leaving now" tonight={tonight}/>
    }
    <StayFields draft={edit @draft}/>
  </EditorDialog>
}

view StayFields(edit draft: Draft<StayDetails>) {
  <Field label="Departure date" type="date" value={edit @draft.leaves_on} required/>
  <div>
    <label>
      "Where to find you after dark"
      <input value={edit @draft.spot} placeholder="By the fire pit, in a green scarf"/>
      <small>
        "Optional. Only guides and the guests you're paired with see this, or your date."
      </small>
    </label>
  </div>
  <label>
    <input type="checkbox" role="switch" checked={edit @draft.will_teach}/>
    "I'm happy to show others what I learn"
  </label>
  <div>
    <label>
      "Most lessons you'll give in a night"
      <input inputmode="numeric" value={edit @draft.lesson_limit}/>
      <small>"From 1 to 20. A lesson is one sight for one guest. Only guides see this."</small>
    </label>
  </div>
}
