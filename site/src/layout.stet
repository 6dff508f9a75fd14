// What the screens share.
import avatar { Avatar }
import icons { Icon }
import router
import widgets/dialog
import widgets/menus
import widgets/toasts
import widgets/tooltips
import ../../src/account
import ./red_light { RedLightButton }
import ./sign_in { SignInAgain }

// Goes around every screen.
pub view Layout(children: view()) {
  <title>"Pass the Sky Along"</title>
  if Server.session_ended { <SignInAgain/> }

  // An invisible screen keeps its typing and its scroll position.
  <div class.signed-out={Server.session_ended} data-light={red_light.light}>children()</div>
  <dialog.ConfirmDialog/>
  <toasts.ToastList/>
  <tooltips.Tooltips/>

  // The last title wins, and the screen's may be private.
  if Server.session_ended { <title>"Sign in again"</title> }
}

// Goes around the screens that need no account.
pub view Doorway(children: view()) in Layout {
  <main class="flow narrow">children()</main>
}

// Goes around the screens that need an account.
pub view Shell(children: view()) in Layout {
  live name = await Server.account.my_name()
  live is_guide = await Server.account.is_guide()

  task live { await Server.follow_changes() }

  <div class="shell">
    <header>
      <a class="brand" href="/"><Icon name={icons.sparkles}/>"Pass the Sky Along"</a>
      <nav>
        <a href="/" aria-current={if is_at("") { "page" }}>
          <Icon name={icons.moon_star}/>"Tonight"
        </a>
        <a href="/sights" aria-current={if is_at("sights") { "page" }}>
          <Icon name={icons.telescope}/>"Sights"
        </a>
        if @is_guide {
          <a href="/guests" aria-current={if is_at("guests") { "page" }}>
            <Icon name={icons.users}/>"Guests"
          </a>
        }
      </nav>
      <div class="row">
        <RedLightButton/>
        <menus.Menu aria-label="Your menu" class="ghost icon">
          view label() { <Avatar name={@name}/> }
          <menus.MenuLink href="/account">"Your account"</menus.MenuLink>
          if @is_guide { <menus.MenuLink href="/people">"Accounts"</menus.MenuLink> }
          <menus.MenuItem on.click={Server.sign_out("/")}>"Sign out"</menus.MenuItem>
        </menus.Menu>
      </div>
    </header>
    <main class="flow">children()</main>
  </div>
}

fn is_at(section: Str) -> Bool { (router.segments().first() else "") == section }

// An input and its label. If what's typed is refused, Stet puts the reason after the label, inside
// the div.
pub view Field(label: Str, ...input) {<div><label>{label} <input .../></label></div>}
