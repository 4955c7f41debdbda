// The page. Each screen is a view with an address. To add one, write it in a file of its own and
// import that file here.
must only panic explicitly

import calls { CallError }
import site
import ./layout { Shell }
import ./account_screen
import ./anthology_screen
import ./board_screen
import ./home_screen
import ./join_screen
import ./people_screen
import ./players_screen
import ./practice_screen
import ./reset_screens
import ./round_screen
import ./sounds_screen
import ./standings_screen
import ./unsent { UnsentInMissingRound }
import ./welcome { Welcome }

// Stet looks for this here. unsent.stet says what becomes of unsent typing, and why.
const config = site.Config { erase_unsent_at_sign_out: true }

// This takes a screen's place if there's no such address, or if a query that the screen awaits is
// refused.
view ErrorPage(error: CallError) at else in Shell {
  // If a session has just ended, the layout is already offering a sign-in.
  if error.kind is :signed_out and not Server.session_ended {
    <Welcome/>
  } else {
    <div class="empty">
      <h1>{error.message}</h1>
      <a class="button" href="/">"Go to your classes"</a>
    </div>
    if error.kind is :not_found { <UnsentInMissingRound/> }
  }
}
