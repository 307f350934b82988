// The page. Each screen is a view with an address. To add one, write it in a file of its own and
// import that file here.
import calls { CallError }
import router
import site
import ./layout { Layout }
import ./account_screen
import ./home_screen
import ./join_screen
import ./match_screen
import ./people_screen
import ./reset_screens
import ./rules_screen
import ./welcome { Welcome }

// The page's settings, which an ordinary app leaves as they are.
const config = site.Config {}

// This takes a screen's place if there's no such address, or if a query that the screen awaits is
// refused.
view ErrorPage(error: CallError) at else in Layout {
  // If a session has just ended, the layout is already offering a sign-in.
  if error.kind is :signed_out and not Server.session_ended {
    <Welcome/>
  } else {
    <main class="flow narrow">
      <h1>{error.message}</h1>
      // Friends often share the address of the match itself.
      if error.kind is :not_found and router.segments() is ["matches", code] {
        <p><a class="button primary" href="/join/{code}">"See its invitation"</a></p>
      }
      <a href="/">"Back to your matches"</a>
    </main>
  }
}
