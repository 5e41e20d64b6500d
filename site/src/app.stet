// The page. Each screen is a view with an address, in one of the files that are imported here.
import calls { CallError }
import site
import ./layout { Doorway, Layout }
import ./account_screen
import ./activity_screen
import ./closings_screen
import ./investor_screen
import ./investors_screen
import ./overview_screen
import ./people_screen
import ./reset_screens
import ./review_screen
import ./sign_in { SignInForm }
import ./what_if_screen

// Terms are confidential, so what was typed and not sent doesn't outlast a sign-out.
const config = site.Config { erase_unsent_at_sign_out: true }

// This takes a screen's place if there's no such address, or if a query that the screen awaits is
// refused.
view ErrorPage(error: CallError) at else in Layout {
  // If a session has just ended, the layout is already offering a sign-in.
  if error.kind is :signed_out and not Server.session_ended {
    <Doorway><SignInForm/></Doorway>
  } else {
    <div class="card stack refusal">
      <h1>{error.message}</h1>
      <div class="row">
        // This loads the page afresh, in case they've been given a role meanwhile.
        <a href="/" class="button primary" rel="external">"Go to the overview"</a>
        <button class="ghost" on.click={Server.sign_out("/")}>"Sign out"</button>
      </div>
    </div>
  }
}
