// Starts the server, which embeds the built page. Its settings are HOST, PORT, HOSTS, DATA,
// STET_BEHIND_PROXY, ADMIN_EMAIL, ADMIN_PASSWORD and those in mail_settings.stet.

import cores
import settings
import system
import server/backend
import server/built_page
import server/compression
import server/config
import server/earlier_pages
import server/http
import server/members
import server/password_reset
import server/saved_state
import ./answers
import ./anthology
import ./attendance
import ./classes
import ./closing
import ./first_admin
import ./judging
import ./no_leaks
import ./people
import ./players
import ./rounds
import ./routes
import ./standings
import ./state { database }

// Only the exports that no_leaks.stet has a proof for can read the answers, along with the rules
// and the job that closes rounds. Give a new one its proof there before you list it here.
claim never uses state.State.answer_count except [
  rounds.one,
  rounds.board,
  anthology.lines,
  classes.mine,
  answers.send,
  answers.withdraw,
  rounds.take_back,
  closing.close,
  closing.call_off,
  judging.pick,
  closing.close_if_due,
]

claim never uses state.State.own_answer except [
  rounds.one,
  rounds.board,
  anthology.lines,
  classes.mine,
  answers.send,
  answers.withdraw,
]

claim never uses state.State.answers_in except [
  rounds.one,
  rounds.board,
  anthology.lines,
  standings.list,
  players.register,
  judging.pick,
  state.State.rules,
]

// Those proofs are about the real State and the real caller. So no other file's export can call one
// of these, as a preview might on a copy in which the round is decided.
claim never uses rounds.one except [rounds.add_routes]
claim never uses rounds.board except [rounds.add_routes]
claim never uses rounds.take_back except [rounds.add_routes]
claim never uses answers.send except [answers.add_routes]
claim never uses answers.withdraw except [answers.add_routes]
claim never uses closing.close except [closing.add_routes]
claim never uses closing.call_off except [closing.add_routes]
claim never uses anthology.lines except [anthology.add_routes]
claim never uses classes.mine except [classes.add_routes]
claim never uses judging.pick except [judging.add_routes]
claim never uses standings.list except [standings.add_routes]
claim never uses players.register except [players.add_routes]

// Only a class's tutor is told who has gone quiet, as register claims.
claim never uses attendance.last_answer except [players.register]

// Only an admin disables or enables an account, as set_disabled claims.
claim never uses members.disable except [people.set_disabled]
claim never uses members.enable except [people.set_disabled]

// These record who sent an invitation, and delete it once they couldn't send it. Nothing else may
// invite someone or change a role.
claim never uses password_reset.invite except [people.Invitation.save]
claim never uses members.set_role except [people.Invitation.save, people.set_role]

fn main() {
  system.private_file_modes()  // so that this machine's other users can't read what it saves
  host = settings.host("HOST") else "127.0.0.1"
  port = settings.port("PORT") else 8080
  routes.config().validate(host)  // so that a bad setting stops it before it upgrades the data
  var page = built_page.load()
  with Log = routes.DiscreetLog {}, saved_state.Store = database.open(state.store_options) {
    // After a deploy, a returning visitor then downloads only what has changed in the scripts.
    earlier_pages.remember(edit page, database.upload_folder().path)
    first_admin.add()

    // Up to four cores serve requests. They share what's provided above, and each has its own
    // copy of anything that's created inside this call (stet doc SERVICE.cores).
    cores.each(config.core_count(port), _ => {
      http.serve(
        host,
        port,
        routes.config(),
        routes.identify,
        backend.error_response,
        store: database.upkeep(),
        router => {
          routes.add(edit router)

          router.public_page("GET /*", page)
          router.health("/healthz", () => true)
        },
        order: compression.Gzipped(),
      )
    })
  }
}
