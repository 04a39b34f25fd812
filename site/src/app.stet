// The page. Each screen is a view with an address. To add one, write it in a file of its own and
// import that file here.
import calls { CallError }
import site
import ./layout { Layout }
import ./account_screen
import ./berth_screen
import ./berths_screen
import ./channel_screen
import ./desk_screen
import ./log_screen
import ./new_report_screen
import ./people_screen
import ./reports_screen
import ./reset_screens
import ./ships_screen
import ./sign_in { SignInForm }
import ./stretch_screen
import ./survey_screen
import ./void_screen

// A screen that the server drew would go on saying Clear if the signal went before the script came.
const config = site.Config { render: :in_browser }

// This takes a screen's place if there's no such address, or if a query that the screen awaits is
// refused.
view ErrorPage(error: CallError) at else in Layout {
  // If a session has just ended, the layout is already offering a sign-in.
  if error.kind is :signed_out and not Server.session_ended {
    <SignInForm/>
  } else {
    <main class="flow narrow">
      <h1>{error.message}</h1>
      <a href="/">"Back to the desk"</a>
    </main>
  }
}
