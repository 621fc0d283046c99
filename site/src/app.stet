// The page. Each screen is a view with an address, in one of the files that's imported here.
import calls { CallError }
import site
import ./account_screen
import ./archive_screen
import ./buildings_screen
import ./draw_screen
import ./home_screen
import ./layout { Frame, Layout }
import ./people_screen
import ./question_screen
import ./reset_screens
import ./roll_screen
import ./sign_in { SignInForm }
import ./terms_screens
import ../../src/account

const config = site.Config {}

// This takes a screen's place if there's no such address, or if a query that the screen awaits is
// refused.
view ErrorPage(error: CallError) at else in Layout {
  live me = Server.account.me()

  <Frame me={@me else none}>
    // If a session has just ended, the layout is already offering a sign-in.
    if error.kind is :signed_out and not Server.session_ended {
      <SignInForm/>
    } else {
      <h1>{error.message}</h1>
      <p><a href="/">"See all the questions"</a></p>
    }
  </Frame>
}
