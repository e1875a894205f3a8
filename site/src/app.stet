// The page. Each screen is a view with an address. To add one, write it in a file of its own and
// import that file here.
import calls { CallError }
import site
import ./layout { Doorway, Layout }
import ./account_screen
import ./book_screen
import ./case_screen
import ./disagreements_screen
import ./guide_editor
import ./guide_screen
import ./people_screen
import ./reset_screens
import ./review_screen
import ./ruling_screen
import ./sign_in { SignInForm }

// A half-written ruling may name a member, so it doesn't stay on the device after a sign-out.
const config = site.Config { erase_unsent_at_sign_out: true }

// This takes a screen's place if there's no such address, or if a query that the screen awaits is
// refused.
view ErrorPage(error: CallError) at else in Layout {
  <Doorway>
    // If a session has just ended, the layout is already offering a sign-in.
    if error.kind is :signed_out and not Server.session_ended {
      <SignInForm/>
    } else {
      <div class="card stack">
        <h1>{error.message}</h1>
        <a href="/">"Go to the first page"</a>
      </div>
    }
  </Doorway>
}
