// The first screen, which says what there is to do tonight.
import icons { Icon }
import locale
import ../../src/account
import ../../src/stays
import ./layout { Shell }
import ./nights { NightsLeft }
import ./stay_forms { ArrivalForm, StayEditor }

view TonightScreen() at "/" in Shell {
  live is_guide = await Server.account.is_guide()
  live tonight = await Server.stays.tonight()
  live stay = await Server.stays.mine()
  var is_editing = false

  <title>"Tonight"</title>
  <header>
    <hgroup><h1>"Tonight"</h1><p>{locale.date(@tonight, :full)}</p></hgroup>
    if not @is_guide and @stay is some(stay) {
      <div class="row">
        <NightsLeft leaves_on={stay.leaves_on} tonight={@tonight}/>
        <button class="ghost" on.click={@is_editing = true}>
          <Icon name={icons.calendar}/>"Change my stay"
        </button>
      </div>
    }
  </header>
  if @is_editing and @stay is some(stay) {
    <StayEditor stay={stay} on.close={@is_editing = false}/>
  }

  if not @is_guide and @stay is none { <ArrivalForm/> }
}
