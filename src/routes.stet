// The server's routes.
import server/backend
import server/http
import server/verbs { Verbs }
import ./account
import ./account_mail
import ./envelopes
import ./go_between
import ./handovers
import ./lookup
import ./notices
import ./offers
import ./openings
import ./people
import ./photos
import ./pieces
import ./reset
import ./state { database }
import ./times
import ./to_contact
import ./today
import ./visits
import ./wishes

// To keep one user from filling the server, add `calls_per_tenant` (`stet doc OVERLOAD`).
pub fn config() -> http.Config {
  http.Config {
    logged_params: ["id"],  // The log shows each mutation's id, so it mustn't be a secret.
  }
}

// A file's add_routes serves its queries and mutations.
pub fn add(edit router: backend.Router) {
  account.add_routes(edit router)
  envelopes.add_routes(edit router)
  go_between.add_routes(edit router)
  handovers.add_routes(edit router)
  lookup.add_routes(edit router)
  notices.add_routes(edit router)
  offers.add_routes(edit router)
  people.add_routes(edit router)
  photos.add_routes(edit router)
  pieces.add_routes(edit router)
  reset.add_routes(edit router)
  times.add_routes(edit router)
  to_contact.add_routes(edit router)
  today.add_routes(edit router)
  visits.add_routes(edit router)
  wishes.add_routes(edit router)
  router.stream("GET /photos/:id", photos.send)
  backend.add_sign_out(edit router, database)
  router.background(() => account_mail.send_codes(database))
  router.background(() => account_mail.send_links(database))
  router.background(() => openings.keep_following_zone())
  notices.add_jobs(edit router)
}

// Says who sent each request.
pub fn identify(request: backend.Credentials) -> backend.Identity {
  backend.identify(request, database.members())
}
