// The team board.
import ../../src/board
import ./layout { Shell }

view BoardScreen() at "/" in Shell {
  live standings = await Server.board.standings()

  <h1>"Team board"</h1>
  if @standings.is_empty() { <p class="empty">"There are no teams yet."</p> }
  <ol class="list">
    for standing in @standings { <li>{standing.name}</li> }
  </ol>
}
