// The page. Each screen is a view with an address. To add one, write it in a file of its own and
// import that file here.
import calls { CallError }
import site
import ../../src/people
import ./layout { Doorway, Layout }
import ./account_screen
import ./agenda_screen
import ./board_screen
import ./habit_screen
import ./learner_screen
import ./lesson_screen
import ./overview_screen
import ./people_forms
import ./school_screen
import ./reset_screens
import ./wall_screen
import ./sign_in { SignInForm }

// An invitation can add someone, so it's only sent from a form in which their address was typed.
claim never uses people.invite_tutor except [people_forms.InviteTutor]
claim never uses people.invite_learner except [people_forms.InviteLearner]

// The page's settings, which an ordinary app leaves as they are.
const config = site.Config {}

// This takes a screen's place if there's no such address, or if a query that the screen awaits is
// refused.
view ErrorPage(error: CallError) at else in Layout {
  <Doorway>
    // If a session has just ended, the layout is already offering a sign-in.
    if error.kind is :signed_out and not Server.session_ended {
      <hgroup>
        <h1>"Retired Mistakes"</h1>
        <p>"Put your Spanish slips to sleep, and score for your team."</p>
      </hgroup>
      <SignInForm/>
    } else {
      <h1>{error.message}</h1>
      <a href="/">"Go to the board"</a>
    }
  </Doorway>
}
