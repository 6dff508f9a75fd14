// The first screen, which says what there is to do tonight.
import icons { Icon }
import locale
import ../../src/account
import ../../src/plans
import ../../src/sights
import ../../src/stays
import ./guest_plan { GuestNight, Keepsakes, NotCheckedIn }
import ./guide_plan { GuideNight }
import ./layout { Shell }
import ./nights { StayBadge }
import ./stay_forms { ArrivalForm, StayEditor }

view TonightScreen() at "/" in Shell {
  live is_guide = await Server.account.is_guide()
  live tonight = await Server.stays.tonight()
  live stay = await Server.stays.mine()
  live standing = await Server.stays.standing()
  live plan = await Server.plans.for_guest()
  live summaries = await Server.sights.list()
  var is_editing = false

  <title>"Tonight"</title>
  <header>
    <hgroup><h1>"Tonight"</h1><p>{locale.date(@tonight, :full)}</p></hgroup>
    if not @is_guide and @stay is some(stay) and @standing is some(standing) {
      <div class="row">
        <StayBadge standing={standing} leaves_on={stay.leaves_on} tonight={@tonight}/>
        <button class="ghost" on.click={@is_editing = true}>
          <Icon name={icons.calendar}/>"Change my stay"
        </button>
      </div>
    }
  </header>
  if @is_editing and @stay is some(stay) {
    <StayEditor stay={stay} tonight={@tonight} on.close={@is_editing = false}/>
  }

  if @is_guide {
    <GuideNight tonight={@tonight}/>
  } else if @stay is some(stay) and @standing is some(standing) {
    match standing {
      :here => <GuestNight plan={@plan} stay={stay} tonight={@tonight}/>
      :expected => <NotCheckedIn summaries={@summaries}/>
      :left => {
        <p class="empty">
          "Your stay is over, but your name stays in the drawings. You can still confirm a lesson, under Sights. Clear skies!"
        </p>
      }
      :never_came => {
        <p class="empty">
          "Your departure date has come. To stay, enter a later one, and ask the guide to check you in."
        </p>
      }
    }
    <Keepsakes summaries={@summaries}/>
  } else {
    <ArrivalForm/>
  }
}
