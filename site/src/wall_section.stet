// Where the head tutor makes the wall link, copies it, replaces it or switches it off.
import browser
import calls
import icons { Icon }
import widgets/dialog
import widgets/toasts
import ../../src/wall { Link }

pub view WallSection(link: Link) {
  live decision = calls.deciding_on(link)

  <section>
    <header>
      <h2>"Wall link"</h2>
      if link.code is none {
        <button on.click={await Server.wall.renew(@decision.seen)}>"Make a wall link"</button>
      } else {
        <button
          on.click={
            if await confirm_ending("Replace the wall link?", "Replace it") {
              await Server.wall.renew(@decision.seen)
            }
          }
        >
          "Replace"
        </button>
        <button
          on.click={
            if await confirm_ending("Switch off the wall link?", "Switch it off") {
              await Server.wall.switch_off()
            }
          }
        >
          "Switch off"
        </button>
      }
    </header>
    <p class="muted">
      "Whoever has this link sees the team board, and nothing else, without signing in."
    </p>
    if link.code is some(code) { <LinkField code={code}/> }
  </section>
}

fn confirm_ending(question: Str, accept: Str) -> Bool {
  detail = "The old link will stop working, even on a screen that's already open."
  await dialog.confirm(question, detail: detail, accept: accept, is_destructive: true)
}

view LinkField(code: Str) {
  var origin = ""
  live address = "{@origin}/wall#{code}"

  // Markup can't ask the browser, since the server may draw it.
  task read_origin { @origin = window.origin }

  <div class="row">
    <input aria-label="Wall link" readonly value={@address}/>
    <button
      on.click={
        is_copied = await Clipboard.write(@address)
        toasts.show(
          if is_copied {
            "Copied."
          } else {
            "This browser wouldn't copy it. Select the link, and copy it by hand."
          }
        )
      }
    >
      <Icon name={icons.clipboard_copy}/>"Copy link"
    </button>
  </div>
}
