// The server's routes.
import system
import server/backend
import server/http
import ./account
import ./account_mail
import ./answers
import ./anthology
import ./classes
import ./closing
import ./judging
import ./people
import ./players
import ./reset
import ./rounds
import ./standings
import ./state { database }

pub fn config() -> http.Config {
  http.Config {
    // These lines would say who has answered. The first has each mutation's caller, and the second,
    // which `stet run` would turn on, shows who signed in just before an answer came.
    audit_before_write: false,
    log_requests: false,
  }
}

// The server also logs the requests that it turns away itself, often with their caller. This log
// leaves out those for an answer.
pub data DiscreetLog {}

pub DiscreetLog is Log {
  forward is_enabled

  fn line(self, line: LogLine) {
    if not log_without_answers(line) { Log.line(line) }
  }

  fn record(self, record: system.LogRecord) {
    if not log_without_answers("{record}") { Log.record(record) }
  }
}

// An audit line can have several requests, each ended by a semicolon. If any is for an answer, this
// logs the others and returns true.
fn log_without_answers(line: LogLine) -> Bool {
  (text, answers_path) = (line.unquoted(), "/_calls/answers/")
  requests = text.cut_text("audit: ").1 else return false
  if not requests.contains(answers_path) { return false }
  for request in requests.split(';') {
    if request.is_blank() or request.contains(answers_path) { continue }
    Log.line("audit: {request.trim()}")
  }

  true
}

// A file's add_routes serves its queries and mutations.
pub fn add(edit router: backend.Router) {
  account.add_routes(edit router)
  answers.add_routes(edit router)
  anthology.add_routes(edit router)
  classes.add_routes(edit router)
  closing.add_routes(edit router)
  judging.add_routes(edit router)
  people.add_routes(edit router)
  players.add_routes(edit router)
  reset.add_routes(edit router)
  rounds.add_routes(edit router)
  standings.add_routes(edit router)
  backend.add_sign_out(edit router, database)
  router.background(() => closing.close_rounds_on_time())
  router.background(() => account_mail.send_codes(database))
  router.background(() => account_mail.send_links(database))
}

// Says who sent each request.
pub fn identify(request: backend.Credentials) -> backend.Identity {
  backend.identify(request, database.members())
}
