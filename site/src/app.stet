// The page. Each screen is a view with an address, in one of the files that's imported here.
import calls { CallError }
import router
import site
import ../../src/account
import ./layout { Brand, Layout, Shell }
import ./account_screen
import ./maker/my_pieces_screen
import ./maker/sheet_screen
import ./maker/wishes_screen
import ./recipient/offer_screen
import ./recipient/offers_screen
import ./reset_screens
import ./therapist/lookup_screen
import ./therapist/new_piece_screen
import ./therapist/people_screen
import ./therapist/piece_screen
import ./therapist/pieces_screen
import ./therapist/times_screen
import ./therapist/today_screen
import ./welcome { Welcome }

// Makers may share the art room's tablet, so a sign-out leaves no unsent message on it.
const config = site.Config { erase_unsent_at_sign_out: true }

// Sends each person on to the screen that they're most likely to want.
view Home() at "/" in Shell {
  live me = await Server.account.me()

  task go_on {
    router.replace(
      if @me.is_therapist { "/today" } else if @me.is_maker { "/my-pieces" } else { "/for-you" }
    )
  }
}

// This takes a screen's place if there's no such address, or if a query that the screen awaits is
// refused.
view ErrorPage(error: CallError) at else in Layout {
  // If a session has just ended, the layout is already offering a sign-in.
  if error.kind is :signed_out and not Server.session_ended {
    <Welcome/>
  } else {
    <main class="flow narrow porch">
      <Brand/>
      <h1>{error.message}</h1>
      <p><a href="/" class="button">"Back to the start"</a></p>
    </main>
  }
}
