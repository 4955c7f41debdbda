// What the server's log says, and what it never does.
import calls { Seen }
import server/scenarios { Call, Checkpoint, checkpoint, start, wait }
import ./access
import ./answers
import ./closing
import ./helpers { answer, answering, done, id_of, invited, logged, monday_class, signed_in }
import ./main { play }
import ./people
import ./players
import ./round_model { Match, Move, Opening }
import ./routes

with scenarios

// The lines that earlier requests have yet to write come before this.
fn quiet_checkpoint() -> Checkpoint {
  wait(2s)
  checkpoint()
}

// ## Answers

test "sending, changing and withdrawing answers leave nothing in the log, even if they're refused" {
  play(() => {
    cast = monday_class()
    id = cast.new_round("Gardd y llan", by: :tia)
    since = quiet_checkpoint()
    answer(cast.ann, id, "gwyrdd y llwyn")
    _ = cast.ann.send(answering(id, "gwyrdd y llyn", was: "gwyrdd y llwyn"))
    cast.ann.send(Server.answers.withdraw(id, Seen.of("gwyrdd y llyn")))
    expect cast.bo.send(answering(id, "gwyrdd y lôn")) fails e and e.kind is :invalid
    answer(cast.bo, id, "gordd y llyn")
    cast.tia.send(Server.closing.close(id))
    expect cast.bo.send(Server.answers.withdraw(id, Seen.of("gordd y llyn"))) fails e
      and e.message == access.too_late
    expect cast.ann.send(answering(id, "gwyrdd y llyn")) fails e and e.message == access.too_late
    expect logged(since) == []
  })
}

// The lines that have a rival's id, name or address, apart from what the tutor did to them.
fn naming_rivals(game: Match, since: Checkpoint) -> List<Text> {
  by_tutor: Text = "done: {id_of(game.cast.tia, "tia")} "
  logged(since).filter(line => {
    is_named = game.rival_ids.any(id => line.contains(id))
      or line.words().any(word => word is "bo" | "cy" or word.contains("@"))
    is_named and not line.contains(by_tutor)
  })
}

type Moves = List<Move> where it.size <= 12

test "whatever is done in a round, the log doesn't name a rival" (opening: Opening, moves: Moves) {
  play(() => {
    (game, since) = (Match(), quiet_checkpoint())
    for move in opening.moves() + moves { _ = game.make(move) }
    expect naming_rivals(game, since) == []
  })
}

fn bos_calls(game: Match) -> List<Call> {
  (bo, id) = (game.cast.bo, game.round_id)
  [
    bo.new_call(answering(id, "gwyrdd y llyn")),
    bo.new_call(Server.answers.withdraw(id, Seen.of("gwyrdd y llyn"))),
  ]
}

// The server turns most of these away itself, before any export runs.
type Mishap = garbled | too_large | stalled | other_site | other_method

fn spoiled(call: Call, mishap: Mishap) -> Call {
  match mishap {
    :garbled => Call { ..call, body: "\{" }
    :too_large => Call { ..call, body: call.body.pad_end(routes.config().max_body + 1) }
    :stalled => Call { ..call, send_duration: 10m, timeout: 20m }
    :other_site => Call { ..call, headers: call.headers + [("sec-fetch-site", "cross-site")] }
    :other_method => Call { ..call, method: "PUT" }
  }
}

test "nor does it if their request is spoiled on the way, even just before a restart" {
  is_restarted = each(false, true)
  play(() => {
    (game, since) = (Match(), quiet_checkpoint())
    for call in bos_calls(game) {
      for mishap in Mishap.all {
        _ = spoiled(call, mishap).send()
        if is_restarted { start([]) }
      }
    }

    expect naming_rivals(game, since) == []
  })
}

test "nor if the server or its disk fails as they answer or withdraw" {
  play(() => {
    (game, since) = (Match(), quiet_checkpoint())
    simulate(() => for call in bos_calls(game) { _ = call.send() })
    expect naming_rivals(game, since) == []
  })
}

test "other refusals are logged with their caller, even in the same moment as an answer's" {
  play(() => {
    (game, since) = (Match(), quiet_checkpoint())
    (ann, ann_id) = (game.cast.ann, id_of(game.cast.tia, "ann"))

    // Each of the server's cores puts a moment's refusals on one line. These make long ones.
    for _ in 0..2 {
      for _ in 0..60 {
        expect ann.send(Server.people.set_role(ann_id, :admin)) fails _
      }

      for call in bos_calls(game) { _ = spoiled(call, :too_large).send() }
    }

    refusals = logged(since).join("\n").split_text("status 403 caller {ann_id} ").list()
    expect refusals.size - 1 == 120
    expect naming_rivals(game, since) == []
  })
}

// ## What tutors and admins do to others

test "the log says who removed a player and who let them back in, and not who was refused" {
  play(() => {
    (cast, (dai, _)) = (monday_class(), invited("dai", :tutor))
    _ = dai.send(Server.players.join(cast.code()))
    (tia_id, bo_id, since) = (id_of(dai, "tia"), id_of(dai, "bo"), checkpoint())
    cast.tia.send(Server.players.set_removed(cast.id, bo_id, true))
    cast.tia.send(Server.players.set_removed(cast.id, bo_id, false))
    expect dai.send(Server.players.set_removed(cast.id, bo_id, true)) fails e
      and e.kind is :forbidden
    expect done(since) == [
      "{tia_id} removed {bo_id} from class {cast.id}",
      "{tia_id} let {bo_id} back into class {cast.id}",
    ]
  })
}

test "the log says who changed an account or an invitation, whose it was, and how" {
  play(() => {
    (cast, admin) = (monday_class(), signed_in("admin"))
    [admin_id, tia_id, ann_id, bo_id] =
      ["admin", "tia", "ann", "bo"].map(it => id_of(admin, it)) else panic("there are four")
    since = checkpoint()
    admin.send(Server.people.set_role(ann_id, :tutor))
    admin.send(Server.people.set_disabled(bo_id, true))
    admin.send(Server.people.set_disabled(bo_id, false))
    cast.tia.send(Server.people.invite("Eli", "eli@example.com", :player))
    eli_id = id_of(admin, "eli")
    cast.tia.send(Server.people.withdraw(eli_id))

    expect cast.tia.send(Server.people.set_role(bo_id, :tutor)) fails _
    expect admin.send(Server.people.set_disabled(admin_id, true)) fails _
    expect cast.tia.send(Server.people.invite("Bo", "bo@example.com", :player)) fails _
    expect cast.tia.send(Server.people.withdraw(bo_id)) fails _
    expect admin.send(Server.people.set_role("nobody", :tutor)) fails _
    expect admin.send(Server.people.set_disabled("nobody", each(true, false))) fails _
    expect admin.send(Server.people.withdraw(eli_id)) fails _
    expect done(since) == [
      "{admin_id} gave {ann_id} the role tutor",
      "{admin_id} disabled {bo_id}",
      "{admin_id} enabled {bo_id}",
      "{tia_id} invited {eli_id} with the role player",
      "{tia_id} deleted the invitation of {eli_id}",
    ]
  })
}
