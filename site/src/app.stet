// The page. Each screen is a view with an address, in one of the files that's imported here.
import calls { CallError }
import icons { Icon }
import router
import site
import ./account_screen
import ./checklist_screen
import ./fixes_screen
import ./home_screen
import ./ideas_screen
import ./layout { Shell, Welcome }
import ./people_screen
import ./report_screen
import ./reset_screens
import ./results_screen
import ./sheet_screen
import ./sign_in { SignInForm }
import ./strictness_screen
import ./team_screen
import ./teams_screen

const config = site.Config {}

// This takes a screen's place if there's no such address, or if a query that the screen awaits is
// refused.
view ErrorPage(error: CallError) at else in Shell {
  // If a session has just ended, the layout is already offering a sign-in.
  if error.kind is :signed_out and not Server.session_ended {
    <Welcome><SignInForm/></Welcome>
  } else {
    <div class="empty refusal">
      <Icon name={icons.traffic_cone}/>
      <h1>{error.message}</h1>
      if not router.segments().is_empty() { <a href="/">"Go to this month's round"</a> }
    </div>
  }
}
