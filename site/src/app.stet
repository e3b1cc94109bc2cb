// The page. Each screen is a view with an address, in one of the files that's imported here.
import calls { CallError }
import site
import widgets/dialog
import ../../src/changes
import ../../src/results
import ./layout { Layout, Masthead }
import ./account_screen
import ./board_screens
import ./history_screen
import ./parts_screen
import ./people_screen
import ./reset_screens
import ./sign_in { SignInForm }

// A retraction can't be undone, so no screen makes one without asking.
claim before Server.results.retract(_, _) { dialog.confirm returned true }
claim before Server.changes.retract(_, _) { dialog.confirm returned true }

const config = site.Config {}

// This takes a screen's place if there's no such address, or if a query that the screen awaits is
// refused.
view ErrorPage(error: CallError) at else in Layout {
  // If a session has just ended, the layout is already offering a sign-in.
  if error.kind is :signed_out and not Server.session_ended {
    <main class="flow doorway"><Masthead/><SignInForm/></main>
  } else {
    <div class="empty">
      <h1>{error.message}</h1>
      <a href="/">"Go to the board"</a>
    </div>
  }
}
