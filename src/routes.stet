// The server's routes.
import server/backend
import server/http
import ./account
import ./account_mail
import ./families
import ./history
import ./moves
import ./news
import ./old_mail
import ./outbox
import ./outcomes
import ./overview
import ./people
import ./places
import ./plans
import ./queue
import ./register
import ./relatives
import ./reset
import ./session_sheet
import ./sessions
import ./state { database }
import ./ticks
import ./visits

pub fn config() -> http.Config {
  http.Config {
    logged_params: ["id"],  // The log shows each mutation's id, so it mustn't be a secret.
  }
}

// A file's add_routes serves its queries and mutations.
pub fn add(edit router: backend.Router) {
  account.add_routes(edit router)
  families.add_routes(edit router)
  history.add_routes(edit router)
  moves.add_routes(edit router)
  news.add_routes(edit router)
  outcomes.add_routes(edit router)
  overview.add_routes(edit router)
  people.add_routes(edit router)
  places.add_routes(edit router)
  plans.add_routes(edit router)
  queue.add_routes(edit router)
  register.add_routes(edit router)
  relatives.add_routes(edit router)
  reset.add_routes(edit router)
  session_sheet.add_routes(edit router)
  sessions.add_routes(edit router)
  ticks.add_routes(edit router)
  visits.add_routes(edit router)
  backend.add_sign_out(edit router, database)
  router.background(() => account_mail.send_links(database))
  router.background(() => outbox.send_letters())
  router.background(() => old_mail.send_old_letters())
}

// Says who sent each request.
pub fn identify(request: backend.Credentials) -> backend.Identity {
  backend.identify(request, database.members())
}
