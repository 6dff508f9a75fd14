// How a guide tells the app where the lodge is.
import locale
import widgets/toasts
import ../../src/lodge
import ./layout { Field }

pub view TimeZoneForm(saved: Text?) {
  // allow(unchecked-edit): the one field is all that's saved, and the saved zone is shown above it.
  <form
    class="card short-form"
    on.submit={
      await Server.lodge.set_time_zone(form)
      toasts.show("The time zone is saved.", kind: :success)
    }
  >
    <h2>"The lodge's clock"</h2>
    <p class="muted">
      "A guest counts as gone from 6 in the morning on their departure date, {saved else "UTC"} time."
    </p>
    <Field label="Time zone" name="name" value={saved else locale.zone_name() else "UTC"} required/>
    <button>"Set the time zone"</button>
  </form>
}
