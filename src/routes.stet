// The server's routes.
import server/backend
import server/http
import ./account
import ./account_mail
import ./closed_days
import ./destinations
import ./disruptions
import ./editions
import ./history
import ./legs
import ./office
import ./people
import ./reset
import ./sample
import ./season
import ./specials
import ./state { database }

pub fn config() -> http.Config {
  http.Config {
    logged_params: ["id"],  // The log shows each mutation's id, so it mustn't be a secret.
  }
}

// A file's add_routes serves its queries and mutations.
pub fn add(edit router: backend.Router) {
  account.add_routes(edit router)
  closed_days.add_routes(edit router)
  destinations.add_routes(edit router)
  disruptions.add_routes(edit router)
  editions.add_routes(edit router)
  history.add_routes(edit router)
  legs.add_routes(edit router)
  office.add_routes(edit router)
  people.add_routes(edit router)
  reset.add_routes(edit router)
  sample.add_routes(edit router)
  season.add_routes(edit router)
  specials.add_routes(edit router)
  backend.add_sign_out(edit router, database)
  router.background(() => account_mail.send_links(database))
}

// Says who sent each request.
pub fn identify(request: backend.Credentials) -> backend.Identity {
  backend.identify(request, database.members())
}
