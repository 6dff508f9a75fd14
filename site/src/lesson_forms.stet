// Recording a lesson that the app didn't suggest.
import text_search
import widgets/combobox { Option, SearchableSelect }
import ../../share/isolation { isolated }
import ../../src/lessons
import ../../src/lineage { Link }
import ../../src/lodge
import ./nights { short_date }

pub view MarkForm(sight_id: Text, links: List<Link>) {
  live guests = Server.lodge.guests()
  live options = (@guests else [])
    .filter(guest => guest.may_be_marked and not links.any(link => link.learner_id == guest.id))
    .map(guest => Option {
      value: guest.id,
      label: "{isolated(guest.name)} (until {short_date(guest.leaves_on)})",
    })

  // allow(unchecked-edit): it adds a lesson, and replaces nothing.
  <form
    class="card short-form"
    on.submit={
      await Server.lessons.mark_taught(sight_id, form)
      form.reset()
    }
  >
    <h2>"Have you shown someone?"</h2>
    <GuestPicker label="Guest" name="guest_id" options={@options}/>
    <button class="primary">"Mark as taught by me"</button>
  </form>
}

pub view ConfirmForm(sight_id: Text, links: List<Link>) {
  live options = links
    .sorted_by(link => (not link.is_here, -link.night.day_number()))
    .map(link => Option {
      value: link.learner_id,
      label: "{isolated(link.learner)} (from {isolated(link.teacher)})",
    })

  // allow(unchecked-edit): it adds a lesson, and replaces nothing.
  <form class="card short-form" on.submit={await Server.lessons.confirm(sight_id, form)}>
    <h2>"Has another guest shown you?"</h2>
    <p class="muted">"Only you can confirm that. If it was the guide, she marks it herself."</p>
    <GuestPicker label="Who showed you" name="teacher_id" options={@options}/>
    <button class="primary">"Confirm my lesson"</button>
  </form>
}

const most_options = 100

view GuestPicker(label: Str, name: HtmlName, options: List<Option>) {
  var search = ""
  live matches = options.filter(option => text_search.contains(option.label, @search))

  <div>
    <label>
      {label}
      <SearchableSelect
        name={name}
        options={@matches[..min(@matches.size, most_options)]}
        on.search={@search = value}
        placeholder="Type a name"
        required
      />
    </label>
  </div>
}
