import calls { Edit, Seen }
import server/access_test { Customer }
import server/request_search
import server/scenarios { TestClient, anonymous }
import server/two_worlds
import ../share/alphabet { welsh }
import ../share/round_terms { Verse }
import ../share/sound_lists { SoundLists, lists_of }
import ./answers
import ./classes
import ./closing
import ./helpers { answer, enrolled, invited, joined, signed_in }
import ./judging
import ./main { play }
import ./people
import ./players
import ./rounds

// This fails if anyone can see or change what belongs to another class, or use what's only for
// tutors. It finds each export by itself.
test "each route keeps classes apart" with scenarios {
  set_time_limit(5m)
  access_test.run(play, set_up_users, [
    :shared("/_calls/account/join"),
    :shared("/_calls/reset/*"),
    :shared_input("/_calls/players/invitation", "code"),
    :shared_input("/_calls/players/join", "code"),
  ])
}

// This has a run of its own, since in the one above an admin disables the tutor, who then can't
// remove anyone. That run covers the routes which this one leaves out.
test "a player who is removed loses every way into the class" with scenarios {
  set_time_limit(5m)
  access_test.run(play, set_up_dropout, [
    :shared("/_calls/account/join"),
    :shared("/_calls/reset/*"),
    :shared_input("/_calls/players/invitation", "code"),
    :shared_input("/_calls/players/join", "code"),
    :untested("/_calls/people/*"),
    :untested("/_calls/classes/open"),
  ])
}

// This plays a scene twice, changing only a secret, and fails if any route then sends an outsider
// something different. sealed.tests does the same for the answers.
test "only tutors can tell what a player's email address is" with scenarios {
  set_time_limit(5m)
  two_worlds.run(play, worlds => {
    (admin, (bo, _)) = (signed_in("admin"), invited("bo"))
    _ = worlds.secretly_either(
      owner: admin,
      outsiders: [bo, anonymous()],
      () => admin.post_call(Server.people.invite("Ann", "ann@example.com", :player)),
      () => admin.post_call(Server.people.invite("Ann", "amy@example.com", :player)),
    )
  })
}

// This names what a tutor may use, so that a route that's added later has to be refused too.
const only_for_admins = """
  /_calls/people/* except /_calls/people/list /_calls/people/invite /_calls/people/withdraw
  """

// Each set-up is called for two classes, on one server.
fn set_up_users(name: Str) -> Customer {
  (class, signed_out, admin) = (new_class(name), joined("old-{name}"), signed_in("admin"))
  expect signed_out.post("/_calls/sign_out", "").status() == 204
  ((clerk, _), (leaver, leaver_id)) =
    (invited("clerk-{name}", :tutor), invited("left-{name}", :tutor))
  _ = leaver.send(Server.players.join(class.code))
  class.play_rounds("Half of {name}")
  Customer {
    people: [class.tutor, class.player],
    staff: [copy admin, copy clerk],
    staff_only: ["/_calls/people/*", "/_calls/classes/open"],
    refused: [(signed_out, "/_calls/classes/mine"), (clerk, only_for_admins)],
    leavers: [(leaver, admin.new_call(Server.people.set_disabled(leaver_id, true)))],
  }
}

fn set_up_dropout(name: Str) -> Customer {
  (class, (dropout, dropout_id)) = (new_class(name), invited("out-{name}"))
  _ = dropout.send(Server.players.join(class.code))
  class.play_rounds("Half of {name}")
  removal = class.tutor.new_call(Server.players.set_removed(class.id, dropout_id, true))
  Customer { people: [class.tutor, class.player], leavers: [(dropout, removal)] }
}

data SmallClass { id: Text, code: Text, tutor: TestClient, player: TestClient }

// The access test lets anyone with a tutor's role see every class. So this class's tutor is made a
// player again, which leaves the class theirs.
fn new_class(name: Str) -> SmallClass {
  (tutor, tutor_id) = invited(name, :tutor)
  id = tutor.send(Server.classes.open("The {name} class"))
  signed_in("admin").send(Server.people.set_role(tutor_id, :player))

  code = tutor.send(Server.players.register(id)).code
  SmallClass { id, code, tutor, player: enrolled("player-{name}", code) }
}

// Leaves a round at each stage: unanswered, answered, closed and decided. Then the sounds change.
fn SmallClass.play_rounds(self, verse: Verse) {
  for steps in 0..4 {
    round_id = @tutor.send(Server.rounds.set(@id, verse, :day))
    answer(@player, round_id, verse)
    if steps == 0 {
      @player.send(Server.answers.withdraw(round_id, Seen.of(verse)))
    }

    if steps >= 2 { @tutor.send(Server.closing.close(round_id)) }
    if steps >= 3 { @tutor.send(Server.judging.pick(round_id, verse, [])) }
  }

  other_pairs = SoundLists { ..lists_of(welsh), pairs: ["ll", "dd", "si"], groups: ["s si"] }
  _ = @tutor.send(Server.classes.set_sounds(@id, Edit.of(lists_of(welsh), other_pairs)))
}

test "no request breaks a rule or panics" (seed: request_search.Seed) with scenarios {
  set_time_limit(5m)
  request_search.run(play, seed, set_up_users)
}
