// The server's routes.
import server/backend
import server/http
import ./account
import ./account_mail
import ./agenda
import ./board
import ./habits
import ./history
import ./learners
import ./lessons
import ./marks
import ./people
import ./reset
import ./room
import ./sample
import ./state { database }
import ./teams
import ./wall

pub fn config() -> http.Config {
  http.Config {
    logged_params: ["id"],  // The log shows each mutation's id, so it mustn't be a secret.
  }
}

// A file's add_routes serves its queries and mutations.
pub fn add(edit router: backend.Router) {
  account.add_routes(edit router)
  agenda.add_routes(edit router)
  board.add_routes(edit router)
  habits.add_routes(edit router)
  history.add_routes(edit router)
  learners.add_routes(edit router)
  lessons.add_routes(edit router)
  marks.add_routes(edit router)
  people.add_routes(edit router)
  reset.add_routes(edit router)
  room.add_routes(edit router)
  sample.add_routes(edit router)
  teams.add_routes(edit router)
  wall.add_routes(edit router)
  backend.add_sign_out(edit router, database)
  router.background(() => account_mail.send_links(database))
}

// Says who sent each request.
pub fn identify(request: backend.Credentials) -> backend.Identity {
  backend.identify(request, database.members())
}
