// The page. Each screen is a view with an address, in one of the files that's imported here.
import calls { CallError }
import site
import ./layout { Doorway, Layout }
import ./account_screen
import ./activity_screen
import ./find_screen
import ./finds_screen
import ./people_screen
import ./plan_screen
import ./requests_screen
import ./reset_screens
import ./settings_screen
import ./sign_in { SignInForm }
import ./zone_screen
import ./zones_screen

const config = site.Config {}

// This takes a screen's place if there's no such address, or if a query that the screen awaits is
// refused.
view ErrorPage(error: CallError) at else in Layout {
  // If a session has just ended, the layout is already offering a sign-in.
  if error.kind is :signed_out and not Server.session_ended {
    <Doorway><SignInForm/></Doorway>
  } else {
    <div class="card stack refusal">
      <h2>{error.message}</h2>
      <div class="row">
        <a class="button primary" href="/">"Go to the plan"</a>
        if error.kind is :forbidden {
          <button on.click={Server.sign_out("/")}>"Sign out"</button>
        }
      </div>
    </div>
  }
}
