// The page. Each screen is a view with an address, in one of the files that's imported here.
import calls { CallError }
import site
import ./layout { Layout }
import ./account_screen
import ./draft_screen
import ./harvest_screen
import ./harvests_screen
import ./people_screen
import ./record_screen
import ./reset_screens
import ./season_screen
import ./village_screen
import ./villages_screen
import ./waiting_screen
import ./welcome { Welcome }

const config = site.Config {}

// This takes a screen's place if there's no such address, or if a query that the screen awaits is
// refused.
view ErrorPage(error: CallError) at else in Layout {
  // If a session has just ended, the layout is already offering a sign-in.
  if error.kind is :signed_out and not Server.session_ended {
    <Welcome/>
  } else {
    <div class="stack refusal">
      <h1>{error.message}</h1>
      <div class="row">
        if error.kind is :not_found {
          <a class="button primary" href="/harvests">"Go to the harvests"</a>
        } else {
          <button class="primary" on.click={Nav.reload()}>"Try again"</button>
        }
        <a class="button" href="/account">"Your account"</a>
      </div>
    </div>
  }
}
