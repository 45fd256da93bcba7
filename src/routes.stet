// The server's routes.
import server/backend
import server/http
import server/jobs
import ./account
import ./account_mail
import ./awards
import ./bidding
import ./drafting
import ./opening
import ./people
import ./reset
import ./running
import ./state { database }
import ./tenders

pub fn config() -> http.Config {
  http.Config {
    logged_params: ["id"],  // so that the log says which tender or account a mutation was for
  }
}

// A file's add_routes serves its queries and mutations.
pub fn add(edit router: backend.Router) {
  account.add_routes(edit router)
  bidding.add_routes(edit router)
  drafting.add_routes(edit router)
  running.add_routes(edit router)
  tenders.add_routes(edit router)
  opening.add_routes(edit router)
  awards.add_routes(edit router)
  people.add_routes(edit router)
  reset.add_routes(edit router)
  backend.add_sign_out(edit router, database)
  router.background(
    () => jobs.when_due(database, db => db.tenders.times(it => it.opens), running.open_bids)
  )
  router.background(() => account_mail.send_codes(database))
  router.background(() => account_mail.send_links(database))
}

// Says who sent each request.
pub fn identify(request: backend.Credentials) -> backend.Identity {
  backend.identify(request, database.members())
}
