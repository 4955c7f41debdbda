import tasks
import test_tabs { css }
import server/scenarios { becomes_true, kill, start, wait }
import ./access
import ./helpers { Cast, announce, answer, answering, monday_class }
import ./judging
import ./main { play }
import ./rounds

with scenarios

fn stage_of(cast: Cast, round_id: Str) -> Stage {
  cast.tia.send(Server.rounds.one(round_id)).card.stage
}

test "a round closes by itself, on every open screen" with test_tabs {
  play(() => {
    cast = monday_class()
    id = cast.new_round(span: :ten_minutes)
    answer(cast.bo, id, "gwyrdd y llwyn")
    (bo, tia) = (cast.bo.open_tab("/rounds/{id}"), cast.tia.open_tab("/classes/{cast.id}"))
    wait(9m)
    expect bo.is_visible("Change my answer") and tia.count(css(".judging .round")) == 0
    wait(65s)
    expect bo.is_visible(
      "This round has closed, and the tutor is reading the answers without names."
    )
    expect bo.texts(css("q")) == ["gwyrdd y llwyn"] and not bo.is_visible("Change my answer")
    expect tia.texts(css(".judging .badge")) == ["Pick the winner"]
      and tia.count(css(".open .round")) == 0
  })
}

test "rounds whose time ran out while the server was down are closed when it starts" {
  play(() => {
    cast = monday_class()
    (answered, ignored, later) =
      (cast.new_round(span: :hour), cast.new_round(span: :hour), cast.new_round(span: :day))
    answer(cast.bo, answered, "gwyrdd y llwyn")
    kill()
    wait(2h)
    start([])
    expect becomes_true(10s, () => stage_of(cast, answered) is :judging)
    expect becomes_true(10s, () => stage_of(cast, ignored) is :unanswered)
    expect stage_of(cast, later) is :open
  })
}

test "an answer that's overtaken by the tutor's closing is refused, and its author told"
    with test_tabs {
  play(() => {
    cast = monday_class()
    id = cast.new_round()
    answer(cast.cy, id, "gwyrdd y llyn")
    (bo, tia) = (cast.bo.open_tab("/rounds/{id}"), cast.tia.open_tab("/rounds/{id}"))
    bo.type("Your answer", "gwyrdd y llwyn")
    bo.set_network(:late_request(3s))
    bo.click("Send my answer")
    tia.click("Close the round now")
    tia.click("Close it")
    expect becomes_true(15s, () => bo.has_text(css("body"), access.too_late))
    wait(1m)  // for every copy of the late request to arrive
    expect tia.texts(css(".tally")) == ["1 answer"]
  })
}

test "when answers race the closing, the round has just those that were accepted" {
  play(() => {
    cast = monday_class()
    id = cast.new_round()
    statuses = simulate(only: [], () => tasks.map_index(3, i => match i {
      0 => cast.bo.post_call(answering(id, "gwyrdd y llwyn")).status()
      1 => cast.tia.post_call(Server.closing.close(id)).status()
      else => cast.cy.post_call(answering(id, "gwyrdd y llyn")).status()
    }))

    accepted = [statuses[0], statuses[2]].count(status => status == 200)
    card = cast.tia.send(Server.rounds.one(id)).card
    expect card.answer_count == accepted
    expect card.stage == (if accepted == 0 { Stage.unanswered } else { Stage.judging })
  })
}

test "only the tutor closes a round or calls it off" with test_tabs {
  play(() => {
    cast = monday_class()
    id = cast.new_round()
    answer(cast.bo, id, "gwyrdd y llwyn")
    for player in [copy cast.ann, copy cast.bo] {
      expect player.open_tab("/rounds/{id}").count(css("aside button")) == 0
      expect player.send(Server.closing.close(id)) fails e and e.kind is :forbidden
      expect player.send(Server.closing.call_off(id)) fails e and e.kind is :forbidden
    }
  })
}

test "a round that's called off ends for good" with test_tabs {
  play(() => {
    cast = monday_class()
    id = cast.new_round(span: :hour)
    answer(cast.bo, id, "gwyrdd y llwyn")
    tab = cast.tia.open_tab("/rounds/{id}")
    tab.click("Call off the round")
    tab.click("Call it off")
    expect tab.is_visible("The tutor called this round off, so its answers stay hidden.")
    expect cast.tia.send(Server.closing.close(id)) fails e
      and e.message == "This round has already closed."
    expect cast.cy.send(answering(id, "gwyrdd y llyn")) fails e and e.message == access.too_late
    tab.click("Monday night")
    expect tab.texts(css(".finished .badge")) == ["Called off"]
    tab.close()
    wait(2h)
    expect stage_of(cast, id) is :called_off
  })
}

test "a round that has just closed or ended says so" with test_tabs {
  play(() => {
    cast = monday_class()
    id = cast.new_round()
    answer(cast.bo, id, "gwyrdd y llwyn")
    tab = cast.tia.open_tab("/rounds/{id}")
    tab.click("Close the round now")
    tab.click("Close it")
    expect tab.texts(css(".round-heading p")) == ["Set by ann · closed just now"]
    tab.click(css("input[type=radio]"))
    announce(tab)
    expect tab.texts(css(".round-heading p")) == ["Set by ann · ended just now"]
  })
}

// Moves a round that Bo has answered, unless it's to end unanswered, into `stage`.
fn move_to(cast: Cast, id: Str, stage: Stage) {
  match stage {
    :open => {}
    :judging | :unanswered => cast.tia.send(Server.closing.close(id))
    :called_off => cast.tia.send(Server.closing.call_off(id))
    :decided => {
      cast.tia.send(Server.closing.close(id))
      wait(5m)  // so that the byline has left "just now", and has to go back to it
      cast.tia.send(Server.judging.pick(id, "gwyrdd y llwyn", []))
    }
  }
}

test "however a round ends, its byline says “just now” for a minute, and then counts minutes"
    with test_tabs {
  stage = each(Stage.judging, Stage.decided, Stage.unanswered, Stage.called_off)
  verb = if stage is :judging { "closed" } else { "ended" }
  play(() => {
    cast = monday_class()
    id = cast.new_round()
    if stage is not :unanswered { answer(cast.bo, id, "gwyrdd y llwyn") }
    tabs = [cast.cy.open_tab("/rounds/{id}"), cast.cy.open_tab("/classes/{cast.id}")]
    move_to(cast, id, stage)
    since = cast.cy.send(Server.rounds.one(id)).card.since
    for (age, words) in [
      (2s, "just now"),
      (58s, "just now"),
      (62s, "1 minute ago"),
      (150s, "2 minutes ago"),
    ] {
      wait(since + age - Clock.now())
      for tab in tabs[..] + [cast.ann.open_tab("/rounds/{id}")] {
        expect tab.texts(css(":has(> time)")) == ["Set by ann · {verb} {words}"]
      }
    }
  })
}

test "the board has the five rounds that ended last, the latest first" {
  play(() => {
    cast = monday_class()
    ids = List.filled_by(7, _ => cast.new_round())
    for i in [3, 1, 6, 2, 5, 4, 0] {
      cast.tia.send(Server.closing.close(ids[i]))
      wait(1s)
    }

    finished = cast.bo.send(Server.rounds.board(cast.id)).finished
    expect finished.map(card => card.id) == [0, 4, 5, 2, 6].map(i => ids[i])
  })
}

test "the round that has waited longest for a winner is listed first" {
  play(() => {
    cast = monday_class()
    ids = List.filled_by(3, _ => cast.new_round())
    for i in [1, 2, 0] {
      answer(cast.bo, ids[i], "gwyrdd y llwyn")
      cast.tia.send(Server.closing.close(ids[i]))
      wait(1s)
    }

    judging = cast.tia.send(Server.rounds.board(cast.id)).judging
    expect judging.map(card => card.id) == [1, 2, 0].map(i => ids[i])
  })
}
