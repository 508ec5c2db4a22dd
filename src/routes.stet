// The server's routes.
import server/backend
import server/http
import server/verbs { Verbs }
import ./account
import ./account_mail
import ./approvals
import ./chain
import ./expenses
import ./notices
import ./people
import ./rates
import ./receipts
import ./repayments
import ./reports
import ./reset
import ./state { database }
import ./submitting

pub fn config() -> http.Config {
  http.Config {
    logged_params: ["id"],  // The log shows each mutation's id, so it mustn't be a secret.
  }
}

// A file's add_routes serves its queries and mutations.
pub fn add(edit router: backend.Router) {
  account.add_routes(edit router)
  approvals.add_routes(edit router)
  chain.add_routes(edit router)
  expenses.add_routes(edit router)
  people.add_routes(edit router)
  rates.add_routes(edit router)
  receipts.add_routes(edit router)
  repayments.add_routes(edit router)
  reports.add_routes(edit router)
  reset.add_routes(edit router)
  submitting.add_routes(edit router)
  router.stream("GET /receipts/:id/:line_id", receipts.send)
  router.read("GET /repayments.csv", repayments.download)
  backend.add_sign_out(edit router, database)
  router.background(() => account_mail.send_links(database))
  router.background(() => notices.send_all())
}

// Says who sent each request.
pub fn identify(request: backend.Credentials) -> backend.Identity {
  backend.identify(request, database.members())
}
