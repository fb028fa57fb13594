// The page. Each screen is a view with an address. To add one, write it in a file of its own and
// import that file here.
import calls { CallError }
import site
import ./layout { Layout, LobbyFrame }
import ./account_screen
import ./bug_screen
import ./grid_screen
import ./jobs_screen
import ./people_screen
import ./releases_screen
import ./reset_screens
import ./sign_in { SignInForm }

// The page's settings, which an ordinary app leaves as they are.
const config = site.Config {}

// This takes a screen's place if there's no such address, or if a query that the screen awaits is
// refused.
view ErrorPage(error: CallError) at else in Layout {
  // If a session has just ended, the layout is already offering a sign-in.
  if error.kind is :signed_out and not Server.session_ended {
    <LobbyFrame><SignInForm/></LobbyFrame>
    return
  }

  <div class="empty">
    <h1>{error.message}</h1>
    if error.code == "waiting" {
      <p>"This page will open as soon as they do."</p>
    } else {
      <a class="button" href="/">"Go to the grid"</a>
    }
  </div>
}
