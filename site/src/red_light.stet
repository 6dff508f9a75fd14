// Eyes take half an hour to get used to the dark, and a white screen undoes that. Red doesn't.
import icons { Icon }

// This is none until the device has been asked. Until then style.css goes by the attribute that
// `stored_attributes` puts on <html>, so that a reload doesn't flash white.
pub var light: Text? = none

task recall { @light = Storage.get(:device, "light") else "white" }

pub view RedLightButton() {
  live is_red = @light == "red"

  <button
    class="ghost icon"
    aria-label="Red light"
    data-tip="Red light keeps your night vision"
    aria-pressed={@is_red}
    on.click={
      chosen = if @is_red { "white" } else { "red" }
      @light = chosen
      _ = Storage.set(:device, "light", chosen)
    }
  >
    <Icon name={icons.flashlight}/>
  </button>
}
