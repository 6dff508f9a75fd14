// The guests who are expected, for the guide to check in.
import fields
import time { Date }
import extra/data_table { DataTable }
import widgets/toasts
import ../../share/isolation { isolated }
import ../../src/check_ins { ExpectedGuest }
import ./nights { short_date }

data ExpectedRow { id: Text, name: Text, email: Text, leaves_on: Date }

ExpectedRow is fields.Fields

fn ExpectedRow.new(guest: ExpectedGuest) -> ExpectedRow {
  ExpectedRow { id: guest.id, name: guest.name, email: guest.email, leaves_on: guest.leaves_on }
}

pub view ExpectedGuests(guests: List<ExpectedGuest>) {
  <section class="expected"><h2>"Expected guests"</h2><ExpectedTable guests={guests}/></section>
}

view ExpectedTable(guests: List<ExpectedGuest>) {
  live columns = [
    data_table.column("name", "Guest", cell_class: "wrap"),
    data_table.column("email", "Email", cell_class: "wrap"),
    data_table.column("leaves_on", "Departure"),
    data_table.actions_column("Check in", width: 104),
  ]
  live rows = guests.map(it => ExpectedRow(it))
  live table = data_table.table(@rows, row => row.id, @columns)

  <DataTable table={@table} label="Expected guests" empty="Nobody is expected.">
    view cell(row, field) {
      match field {
        "name" => <strong>{row.name}</strong>
        "leaves_on" => "{short_date(row.leaves_on)}"
        "actions" => <CheckInButton guest={row}/>
        else => "{@table.cell_text(row, field)}"
      }
    }
  </DataTable>
}

view CheckInButton(guest: ExpectedRow) {
  <button
    aria-label="Check in {guest.name}, {guest.email}"
    on.click={
      news = "{isolated(guest.name)} is checked in."
      await Server.check_ins.check_in(guest.id)
      toasts.show(news, kind: :success)
    }
  >
    "Check in"
  </button>
}
