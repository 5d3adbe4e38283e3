// The page. Each screen is a view with an address. Their files are imported here.
import calls { CallError }
import site
import ./layout { Doorstep, Layout }
import ./account_screen
import ./gaps_screen
import ./jobs_screen
import ./people_screen
import ./readings_screen
import ./reset_screens
import ./sign_in { SignInForm }
import ./station_form
import ./station_screen
import ./stations_screen
import ./to_check_screen
import ./visit_log_screen
import ./visit_screen

const config = site.Config {}

// This takes a screen's place if there's no such address, or if a query that the screen awaits is
// refused.
view ErrorPage(error: CallError) at else in Layout {
  // If a session has just ended, the layout is already offering a sign-in.
  if error.kind is :signed_out and not Server.session_ended {
    <Doorstep><SignInForm/></Doorstep>
  } else {
    <div class="empty">
      <h1>{error.message}</h1>
      <a href="/">"Go to the jobs"</a>
    </div>
  }
}
