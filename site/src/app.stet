// The page. Each screen is a view with an address. To add one, write it in a file of its own and
// import that file here.
import calls { CallError }
import site
import ./account_screen
import ./families_screen
import ./family_screen
import ./home_screen
import ./layout { Layout, Porch }
import ./people_screen
import ./plan_screen
import ./queue_screen
import ./record_screen
import ./register_screen
import ./reset_screens
import ./session_screen
import ./sessions_screen
import ./sign_in { SignInForm }
import ./visit_screen

// The page's settings, which are all the defaults.
const config = site.Config {}

// This takes a screen's place if there's no such address, or if a query that the screen awaits is
// refused.
view ErrorPage(error: CallError) at else in Layout {
  <Porch>
    // If a session has just ended, the layout is already offering a sign-in.
    if error.kind is :signed_out and not Server.session_ended {
      <p class="muted">
        "When the prison cancels a visit, your family is owed another. See what you're owed, and say when you can come."
      </p>
      <SignInForm/>
      <p class="muted">"No account yet? Ask the prison's family liaison to invite you."</p>
    } else {
      <h1>{error.message}</h1>
      <p><a href="/">"Go to the first page"</a></p>
    }
  </Porch>
}
