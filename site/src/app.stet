// The page. Each screen is a view with an address. To add one, write it in a file of its own and
// import that file here.
import calls { CallError }
import router
import site
import ./layout { Layout }
import ./porch { Porch }
import ./account_screen
import ./board_screens
import ./lift_screen
import ./load_screen
import ./my_work_screen
import ./people_screen
import ./plan_screen
import ./replay_screen
import ./reset_screens
import ./sign_in { SignInForm }
import ./timber_screen
import ./timbers_screen

// The page's settings, which an ordinary app leaves as they are.
const config = site.Config {}

// This takes a screen's place if there's no such address, or if a query that the screen awaits is
// refused.
view ErrorPage(error: CallError) at else in Layout {
  <Porch>
    // If a session has just ended, the layout is already offering a sign-in.
    if error.kind is :signed_out and not Server.session_ended {
      <SignInForm/>
    } else {
      <h1>{error.message}</h1>
      if not router.segments().is_empty() { <a href="/">"Go to the board"</a> }
    }
  </Porch>
}
