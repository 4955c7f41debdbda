// The server's routes.
import server/backend
import server/http
import server/request_audit
import ./account
import ./account_mail
import ./answers
import ./anthology
import ./classes
import ./closing
import ./judging
import ./people
import ./players
import ./reset
import ./rounds
import ./standings
import ./state { database }

// To keep one user from filling the server, add `calls_per_tenant` (`stet doc OVERLOAD`).
pub fn config() -> http.Config {
  http.Config {
    // These lines would say who has answered. The first has each mutation's caller, and the second,
    // which `stet run` would turn on, shows who signed in just before an answer came.
    audit_before_write: false,
    log_requests: false,
  }
}

// The server logs the requests that it turns away, often with their caller. This leaves out those
// for an answer. It can only pass on a whole batch, so it writes the rest of such a batch itself.
pub fn audit(batch: request_audit.Batch) -> http.AuditSinkResult {
  others = batch.events.filter(event => not event.route.contains("/_calls/answers/"))
  if others.size == batch.events.size { return :log }
  for event in others {
    Log.line("audit: {event.outcome} {event.route} status {event.status} caller {event.caller_id}")
  }

  :sent
}

// A file's add_routes serves its queries and mutations.
pub fn add(edit router: backend.Router) {
  account.add_routes(edit router)
  answers.add_routes(edit router)
  anthology.add_routes(edit router)
  classes.add_routes(edit router)
  closing.add_routes(edit router)
  judging.add_routes(edit router)
  people.add_routes(edit router)
  players.add_routes(edit router)
  reset.add_routes(edit router)
  rounds.add_routes(edit router)
  standings.add_routes(edit router)
  backend.add_sign_out(edit router, database)
  router.background(() => closing.close_rounds_on_time())
  router.background(() => account_mail.send_codes(database))
  router.background(() => account_mail.send_links(database))
}

// Says who sent each request.
pub fn identify(request: backend.Credentials) -> backend.Identity {
  backend.identify(request, database.members())
}
