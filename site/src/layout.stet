// What goes around the screens.
import avatar { Avatar }
import drafts
import icons { Icon }
import router
import widgets/dialog
import widgets/toasts
import ../../src/account
import ./sign_in { SignInAgain }

// Goes around every screen, including the sign-in form.
pub view Layout(children: view()) {
  <title>"Who This Is For"</title>
  if Server.session_ended { <SignInAgain/> }

  // An invisible screen keeps its typing and its scroll position.
  <div class.signed-out={Server.session_ended}>children()</div>
  <dialog.ConfirmDialog/>
  <toasts.ToastList/>

  // The last title wins, and the screen's may be private.
  if Server.session_ended { <title>"Sign in again"</title> }
}

// Goes around the screens that need no account.
pub view Porch(children: view()) in Layout {
  <main class="flow narrow porch"><Brand/> children()</main>
}

// Goes around the screens that need an account.
pub view Shell(children: view()) in Layout {
  live me = await Server.account.me()

  task live { await Server.follow_changes() }

  <div class="shell" class.many-links={@me.is_therapist}>
    <header>
      <Brand/>
      <nav aria-label="Main">
        if @me.is_therapist {
          <NavLink section="today"><Icon name={icons.sun}/>"Today"</NavLink>
          <NavLink section="pieces"><Icon name={icons.frame}/>"Pieces"</NavLink>
          <NavLink section="times"><Icon name={icons.calendar_clock}/>"Times"</NavLink>
          <NavLink section="people"><Icon name={icons.users}/>"People"</NavLink>
        }
        if @me.is_maker {
          <NavLink section="my-pieces"><Icon name={icons.palette}/>"My pieces"</NavLink>
        }
        <NavLink section="for-you"><Icon name={icons.gift}/>"For you"</NavLink>
      </nav>
      <div class="row">
        <a href="/account" class="account-link" aria-label="Your account">
          <Avatar name={@me.name}/>
        </a>
        <SignOutButton/>
      </div>
    </header>
    <main class="flow">children() <div class="screen-only"><drafts.UnsavedDrafts/></div></main>
  </div>
}

// Signing out erases the drafts on this device, as app.stet asks, so it checks first.
view SignOutButton() {
  action sign_out() {
    skip if running

    is_sure = drafts.all.is_empty()
      or await dialog.confirm(
        "Sign out without saving?",
        detail: "You've written something for a piece that you haven't saved. Signing out erases it.",
        accept: "Erase and sign out",
        decline: "Go back",
        is_destructive: true,
      )
    if is_sure { Server.sign_out("/") }
  }

  <button class="ghost" on.click={sign_out()}>"Sign out"</button>
}

pub view Brand() {
  <a class="brand" href="/"><Icon name={icons.hand_heart}/>"Who This Is For"</a>
}

view NavLink(section: Str, children: view()) {
  <a href="/{section}" aria-current={if router.segments().first() == section { "page" }}>
    children()
  </a>
}

pub view BackLink(href: Href, children: view()) {
  <a class="back" href={href}><Icon name={icons.arrow_left}/>children()</a>
}

// An input and its label. If what's typed is refused, Stet puts the reason after the label, inside
// the div.
pub view Field(label: Str, ...input) {<div><label>{label} <input .../></label></div>}
