// The page. Each screen is a view with an address. To add one, write it in a file of its own and
// import that file here.
import calls { CallError }
import site
import ./layout { Plain }
import ./account_screen
import ./closed_days_screen
import ./destination_screen
import ./destinations_screen
import ./edition_screen
import ./history_screen
import ./leg_screen
import ./people_screen
import ./poster_screen
import ./publish_screen
import ./reset_screens
import ./sign_in { SignInForm }
import ./transport_screen

// The page has Stet's default settings.
const config = site.Config {}

// This takes a screen's place if there's no such address, or if a query that the screen awaits is
// refused.
view ErrorPage(error: CallError) at else in Plain {
  // If a session has just ended, the layout is already offering a sign-in.
  if error.kind is :signed_out and not Server.session_ended {
    <SignInForm/>
    <p class="sign-in muted">
      "Accounts are for post office staff. Anyone can " <a href="/">"read the poster"</a> "."
    </p>
  } else {
    <h1>{error.message}</h1>
    <a href="/">"Go to the poster"</a>
  }
}
