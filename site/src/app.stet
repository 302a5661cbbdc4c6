// The page. Each screen is a view with an address. To add one, write it in a file of its own and
// import that file here.
import calls { CallError }
import router
import site
import ../../src/account
import ./layout { Shell }
import ./account_screen
import ./agencies_screen
import ./candidate_screen
import ./candidates_screen
import ./earnings_screen
import ./fees_screen
import ./people_screen
import ./reset_screens
import ./sign_in { SignInForm }
import ./statement_screen
import ./submissions_screen
import ./terms_screen

const config = site.Config {}

// Each side of the register has a first screen of its own.
view Home() at "/" in Shell {
  live me = await Server.account.me()

  task forward {
    router.replace(if @me.is_staff { "/candidates" } else { "/submissions" })
  }

  <title>"Who Introduced This Candidate"</title>
}

// This takes a screen's place if there's no such address, or if a query that the screen awaits is
// refused.
view ErrorPage(error: CallError) at else in Shell {
  // If a session has just ended, the layout is already offering a sign-in.
  if error.kind is :signed_out and not Server.session_ended {
    <main class="flow narrow lobby"><SignInForm/></main>
  } else {
    <div class="empty">
      <h1>{error.message}</h1>
      <a href="/">"Go to the first page"</a>
    </div>
  }
}
