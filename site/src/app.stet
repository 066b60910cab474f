// The page. Each screen is a view with an address.
import calls { CallError }
import router
import site
import widgets/relative_time
import ./layout { Layout }
import ./account_screen
import ./home_screen
import ./people_screen
import ./reset_screens
import ./welcome { Welcome }
import ./carve_screen
import ./game_screen
import ./join_screen
import ./leg_carve_screen

const config = site.Config {}

// A device's clock may be wrong, so the page only uses it to say how long ago something was.
claim never uses Clock.now except [relative_time.RelativeTime]

// This takes a screen's place if there's no such address, or if a query that the screen awaits is
// refused.
view ErrorPage(error: CallError) at else in Layout {
  // If a session has just ended, the layout is already offering a sign-in.
  if error.kind is :signed_out and not Server.session_ended {
    <main class="flow"><Welcome/></main>
  } else {
    <main class="flow narrow">
      <h1>{error.message}</h1>
      // Hosts often share the address that's in their browser, and not the link for joining.
      if error.kind is :not_found and router.segments() is ["games", code] {
        <p><a href="/join/{code}">"Were you invited? Open the invitation"</a></p>
      }
      <p><a href="/">"Go to your games"</a></p>
    </main>
  }
}
