// The team board for a wall. It's outside the layouts, so it has no menu, and a session that ends
// doesn't hide it.
import router
import ../../src/wall
import ./board_screen { Scoreboard }
import ./layout { Doorway }

// The link is /wall#CODE. A browser doesn't send what follows the # with the page's request, so
// the code stays out of access logs.
view WallScreen() at "/wall" {
  live display = Server.wall.display(router.fragment())

  // The server draws the first screen without the code, so it mustn't call the link dead.
  var is_in_browser = false
  task arrive { @is_in_browser = true }

  task live { await Server.follow_changes() }

  <title>"Retired Mistakes"</title>
  match @display {
    some(:totals(totals)) => <main
      class="flow wall"
      style.--top-score="{totals.first()?.score else 0}"
    >
      <SignedInWarning/>
      <Scoreboard totals={totals}/>
    </main>
    some(:no_longer_works) if @is_in_browser => <main>
      <Doorway><h1>"This link no longer works."</h1></Doorway>
    </main>
    else => {}
  }
}

view SignedInWarning() {
  live is_signed_in = Server.wall.is_signed_in()

  if @is_signed_in == true {
    <div class="alert warning row" role="alert">
      <p>"This browser is signed in, so anyone who walks up to it can use that account."</p>
      <button class="end" on.click={Server.sign_out("/wall#{router.fragment()}")}>
        "Sign out"
      </button>
    </div>
  }
}
