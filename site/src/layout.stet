// What the screens share.
import icons { Icon }
import router
import widgets/dialog
import widgets/toasts
import ../../share/creatures { Creature }
import ../../src/account
import ../../src/teams
import ./creature_art { CreatureArt }
import ./sign_in { SignInAgain }

// Goes around every screen, including the sign-in form.
pub view Layout(children: view()) {
  <title>"Retired Mistakes"</title>
  if Server.session_ended { <SignInAgain/> }

  // An invisible screen keeps its typing and its scroll position.
  <div class.signed-out={Server.session_ended}>children()</div>

  // The last title wins, and the screen's may be private.
  if Server.session_ended { <title>"Sign in again"</title> }
}

// Goes around the screens that need no account.
pub view Lobby(children: view()) in Layout { <main><Doorway>children()</Doorway></main> }

// A narrow column under a row of creatures.
pub view Doorway(children: view()) {
  <div class="stack doorway">
    <div class="parade">
      for creature in [Creature.erre, :porpara, :serestar, :friolin] key creature {
        <CreatureArt creature={creature}/>
      }
      <CreatureArt creature={:ojala} stage={:retired}/>
    </div>
    children()
  </div>
}

// Goes around the screens that need an account.
pub view Shell(children: view()) in Layout {
  live me = await Server.account.me()

  // This is what moves the board when someone else taps.
  task live { await Server.follow_changes() }

  <div class="shell">
    <header>
      <a class="brand" href="/" aria-label="Retired Mistakes">
        <img src="/icon.svg" alt="" width="26" height="26"/>
        <span class="wide-only">"Retired Mistakes"</span>
      </a>
      <nav>
        <a href="/" aria-current={current_if("")}><Icon name={icons.trophy}/>"Board"</a>
        if @me.role is :learner {
          <a href="/learners/{@me.id}" aria-current={current_if("learners")}>
            <Icon name={icons.ghost}/>"My creatures"
          </a>
        } else {
          <a href="/lessons" aria-current={current_if("lessons")}>
            <Icon name={icons.ear}/>"Lessons"
          </a>
          <a href="/learners" aria-current={current_if("learners")}>
            <Icon name={icons.users}/>"Learners"
          </a>
        }
        if @me.role is :head {
          <a href="/school" aria-current={current_if("school")}>
            <Icon name={icons.school}/>"School"
          </a>
        }
      </nav>
      <div class="row">
        <a href="/account">{@me.name}</a>
        <button class="ghost small" on.click={Server.sign_out("/")}>"Sign out"</button>
      </div>
    </header>
    <main class="flow">children()</main>
  </div>
  <dialog.ConfirmDialog/>
  <toasts.ToastList/>
}

fn current_if(section: Str) -> Literal? {
  first = router.segments().first() else ""
  if first == section or (first == "habits" and section == "learners") { "page" } else { none }
}

// An input and its label. If what's typed is refused, Stet puts the reason after the label, inside
// the div.
pub view Field(label: Str, ...input) {<div><label>{label} <input .../></label></div>}

pub view FormButtons(submit: Str, on.cancel) {
  <footer>
    <button type="button" on.click={on.cancel()}>"Cancel"</button>
    <button class="primary">{submit}</button>
  </footer>
}

pub view TeamChip(team: teams.Details) {
  <span class="team-chip team-{team.color.name}">{team.name}</span>
}
