// Per Diem's page. Each screen is a view with an address, and is only served if it's imported here.
import calls { CallError }
import site
import ./account_screen
import ./allowance_screen
import ./approvals_screen
import ./chain_screen
import ./layout { Branded, Layout }
import ./people_screen
import ./repayments_screen
import ./report_screen
import ./reports_screen
import ./reset_screens
import ./sign_in { SignInForm }

// The page uses Stet's default settings.
const config = site.Config {}

// This takes a screen's place if there's no such address, or if a query that the screen awaits is
// refused.
view ErrorPage(error: CallError) at else in Layout {
  <Branded>
    // If a session has just ended, the layout is already offering a sign-in.
    if error.kind is :signed_out and not Server.session_ended {
      <SignInForm/>
    } else {
      <h1>{error.message}</h1>
      <a href="/">"Go to your reports"</a>
    }
  </Branded>
}
