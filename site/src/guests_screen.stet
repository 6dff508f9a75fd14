// The guide's table of guests. For anyone else the query is refused, and they get the error page.
import editing { Draft }
import fields
import icons { Icon }
import time { Date }
import extra/data_table { DataTable }
import ../../share/isolation { isolated }
import ../../src/lodge { ListedGuest }
import ../../src/naming { UserName }
import ../../src/stay_life { Standing }
import ../../src/stays
import ./editor_dialog { EditorDialog }
import ./isolated_text { Isolated }
import ./layout { Field, Shell }
import ./nights { CheckOutHint, StayBadge, short_date }
import ./time_zone_form { TimeZoneForm }

data GuestRow {
  id: Text,
  name: Text,
  leaves_on: Date,
  standing: Standing,
  note: Text,
  lesson_limit: Int,
  knows: Text,
}

GuestRow is fields.Fields

fn GuestRow.new(guest: ListedGuest) -> GuestRow {
  GuestRow {
    id: guest.id,
    name: guest.name,
    leaves_on: guest.leaves_on,
    standing: guest.standing,
    note: if guest.will_teach { guest.spot } else { "Not teaching. {isolated(guest.spot)}" },
    lesson_limit: guest.lesson_limit,
    knows: guest.knows.map(it => isolated(it)).join(", "),
  }
}

view GuestsScreen() at "/guests" in Shell {
  live guests = await Server.lodge.guests()
  live tonight = await Server.stays.tonight()
  live time_zone = await Server.lodge.time_zone()
  live columns = [
    data_table.column("name", "Guest", cell_class: "wrap", also_shows: ["note"]),
    data_table.column("leaves_on", "Departure"),
    data_table.column("lesson_limit", "Nightly limit"),
    data_table.column("knows", "Can find", sortable: false, cell_class: "wrap"),
    data_table.actions_column("Change", width: 96),
  ]
  live table = data_table.table(@guests.map(it => GuestRow(it)), row => row.id, @columns)
  var edited_id: Text? = none
  var renamed_id: Text? = none

  <title>"Guests"</title>
  <header>
    <hgroup>
      <h1>"Guests"</h1><p>"Everyone who is here or expected, or left in the past week."</p>
    </hgroup>
    <a class="button" href="/people"><Icon name={icons.user_plus}/>"Invite someone"</a>
  </header>
  <DataTable table={@table} label="Guests" empty="No guest has entered a stay yet.">
    view cell(row, field) {
      match field {
        "name" => <div><strong>{row.name}</strong><p class="muted">{row.note}</p></div>
        "leaves_on" => {
          <div class="row">
            <span>{short_date(row.leaves_on)}</span>
            <StayBadge standing={row.standing} leaves_on={row.leaves_on} tonight={@tonight}/>
          </div>
        }
        "actions" => {
          <div class="row guest-actions">
            <button
              class="ghost icon"
              aria-label="Change {row.name}'s name"
              on.click={@renamed_id = row.id}
            >
              <Icon name={icons.pencil}/>
            </button>
            <button
              class="ghost icon"
              aria-label="Change {row.name}'s departure"
              on.click={@edited_id = row.id}
            >
              <Icon name={icons.calendar}/>
            </button>
          </div>
        }
        else => "{@table.cell_text(row, field)}"
      }
    }
  </DataTable>
  <TimeZoneForm saved={@time_zone}/>
  if @guests.first_where(it => it.id == @edited_id) is some(guest) {
    <DepartureEditor guest={guest} tonight={@tonight} on.close={@edited_id = none}/>
  }
  if @guests.first_where(it => it.id == @renamed_id) is some(guest) {
    <NameEditor id={guest.id} name={guest.name} on.close={@renamed_id = none}/>
  }
}

view NameEditor(id: Text, name: UserName, on.close) {
  var draft = Draft.of(name)

  <EditorDialog
    label="Change a name"
    edits={edit @draft}
    key={id}
    on.submit={
      await Server.lodge.set_name(id, form)
      await on.close()
    }
    on.close={on.close()}
  >
    <h2>"Change "<Isolated text={name}/>"'s name"</h2>
    <Field label="Name" value={edit @draft} autocomplete="off"/>
  </EditorDialog>
}

view DepartureEditor(guest: ListedGuest, tonight: Date, on.close) {
  var draft = Draft.of(guest.leaves_on)

  <EditorDialog
    label="Change a departure"
    edits={edit @draft}
    key={guest.id}
    on.submit={
      await Server.lodge.set_departure(guest.id, form)
      await on.close()
    }
    on.close={on.close()}
  >
    <h2>"When does "<Isolated text={guest.name}/>" leave?"</h2>
    <Field label="Departure date" type="date" value={edit @draft} required/>
    <CheckOutHint condition="If they've already gone" tonight={tonight}/>
  </EditorDialog>
}
