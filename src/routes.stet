// The server's routes, which are the queries and mutations that these files export.
import server/backend
import server/http
import ./account
import ./account_mail
import ./album
import ./announcements
import ./cards
import ./dossier
import ./merges
import ./people
import ./remarks
import ./replay
import ./reset
import ./state { database }
import ./subjects
import ./votes
import ./years

pub fn config() -> http.Config {
  http.Config {
    logged_params: ["id", "year"],  // The log shows these, so they mustn't be secrets.
  }
}

pub fn add(edit router: backend.Router) {
  account.add_routes(edit router)
  album.add_routes(edit router)
  announcements.add_routes(edit router)
  cards.add_routes(edit router)
  dossier.add_routes(edit router)
  merges.add_routes(edit router)
  people.add_routes(edit router)
  remarks.add_routes(edit router)
  replay.add_routes(edit router)
  reset.add_routes(edit router)
  subjects.add_routes(edit router)
  votes.add_routes(edit router)
  years.add_routes(edit router)
  backend.add_sign_out(edit router, database)
  router.background(() => account_mail.send_links(database))
}

// Says who sent each request.
pub fn identify(request: backend.Credentials) -> backend.Identity {
  backend.identify(request, database.members())
}
