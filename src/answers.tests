import json
import tasks
import test_tabs { css }
import server/scenarios { becomes_true, kill, start, wait }
import ./access
import ./helpers { answer, answering, joined, monday_class, saved_answer }
import ./main { play }
import ./rounds

with scenarios

test "a rival sends an answer once it passes, changes it and withdraws it" with test_tabs {
  play(() => {
    cast = monday_class()
    (id, tab) = (cast.new_round(), cast.bo.open_tab("/classes/{cast.id}"))
    tab.click(css("a.round"))
    tab.type("Your answer", "gwyrdd y lôn")
    expect tab.texts(css(".unmatched b")) == ["ll", "l"] and tab.is_disabled("Send my answer")
    expect tab.is_visible("Consonant 4 should be “ll”, but the answer has “l”.")

    tab.type("Your answer", "gwyrdd y llwyn")
    tab.click("Send my answer")
    expect tab.texts(css(".seal q")) == ["gwyrdd y llwyn"] and tab.is_visible("1 answer so far")
    tab.type("Your answer", "gwyrdd y llyn")
    tab.click("Change my answer")
    expect saved_answer(cast.bo, id) == "gwyrdd y llyn" and tab.is_visible("1 answer so far")

    tab.click("Withdraw")
    tab.click("Withdraw it")
    expect saved_answer(cast.bo, id) is none and tab.is_visible("0 answers so far")
    expect tab.value("Your answer") == ""
  })
}

test "the server rejects a wrong answer by its first unmatched sound, and keeps the last good one" {
  play(() => {
    cast = monday_class()
    id = cast.new_round()
    answer(cast.bo, id, "gwyrdd y llwyn")
    for (wrong, reason) in [
      ("gwyrd dwy lôn", "Consonant 3 should be “dd”, but the answer has “d”."),
      ("gwyrdd y lli", "Consonant 5, “n”, hasn't been answered yet."),
      ("", "Consonant 1, “g”, hasn't been answered yet."),
      ("gwyrdd y llwyni bach", "Consonant 6, “b”, is one more than the half line has."),
    ] {
      expect cast.bo.send(answering(id, wrong, was: "gwyrdd y llwyn")) fails e
        and e.message == reason
    }

    expect saved_answer(cast.bo, id) == "gwyrdd y llwyn"
  })
}

test "a repeat of the half line passes, with a warning" with test_tabs {
  play(() => {
    cast = monday_class()
    tab = cast.bo.open_tab("/rounds/{cast.new_round()}")
    tab.type("Your answer", "gardd y llan!")
    expect tab.is_visible("This passes, but it only repeats the half line.")
    expect tab.is_enabled("Send my answer")
  })
}

test "the setter, the tutor, a removed player and a stranger can't answer" with test_tabs {
  play(() => {
    cast = monday_class()
    id = cast.new_round()
    call = answering(id, "gwyrdd y llwyn")
    cast.remove("cy")
    for person in [copy cast.ann, copy cast.tia, copy cast.cy] {
      expect not person.open_tab("/rounds/{id}").is_visible("Send my answer")
      expect person.send(call) fails e and e.kind is :forbidden
    }

    expect joined("mal").send(call) fails e and e.kind is :not_found
  })
}

test "the board says which rounds someone has still to answer" with test_tabs {
  play(() => {
    cast = monday_class()
    answer(cast.bo, cast.new_round(span: :hour), "gwyrdd y llwyn")
    _ = cast.new_round(span: :day)
    _ = cast.new_round("Bore oer", by: :bo, span: :week)
    tab = cast.bo.open_tab("/classes/{cast.id}")
    expect tab.texts(css(".round .badge")) == ["You've answered", "Your turn", "Yours"]
    expect tab.texts(css(".round .count")) == ["1 answer", "0 answers", "0 answers"]
  })
}

test "a round keeps the sounds that it was set with" {
  play(() => {
    cast = monday_class()
    before = cast.new_round()
    cast.set_pairs([])
    after = cast.new_round()
    expect cast.bo.send(answering(before, "gwrid da, lili wen")) fails e and e.kind is :invalid
    answer(cast.bo, after, "gwrid da, lili wen")
  })
}

test "a half line that has been answered can't be taken back" with test_tabs {
  play(() => {
    cast = monday_class()
    id = cast.new_round()
    tab = cast.ann.open_tab("/rounds/{id}")
    answer(cast.bo, id, "gwyrdd y llwyn")
    expect becomes_true(5s, () => not tab.is_visible("Take back the half line"))
    expect cast.ann.send(Server.rounds.take_back(id)) fails e
      and e.message == "Someone has answered it, so it can't be taken back."
  })
}

test "an answer from one device doesn't replace or withdraw another's unseen" {
  play(() => {
    cast = monday_class()
    id = cast.new_round()
    answer(cast.bo, id, "gwyrdd y llwyn")
    expect cast.bo.send(answering(id, "gwyrdd y llyn")) fails e and e.code == "changed_elsewhere"
    expect cast.bo.send(Server.answers.withdraw(id, Seen.of("gwyrdd y llyn"))) fails e
      and e.code == "changed_elsewhere"
  })
}

test "when answers race a taking back, either all are kept or the round is gone" {
  play(() => {
    cast = monday_class()
    id = cast.new_round()
    statuses = simulate(only: [], () => tasks.map_index(3, i => match i {
      0 => cast.ann.post_call(Server.rounds.take_back(id)).status()
      1 => cast.bo.post_call(answering(id, "gwyrdd y llwyn")).status()
      else => cast.cy.post_call(answering(id, "gwyrdd y llyn")).status()
    }))

    expect statuses == [403, 200, 200] or statuses == [200, 404, 404]
  })
}

test "an answer is saved once, even if the server crashes, and outlasts a restart" {
  play(() => {
    cast = monday_class()
    id = cast.new_round()
    same_call = cast.bo.with_header("idempotency-key", "first-answer")
    _ = simulate(() => same_call.post_call(answering(id, "gwyrdd y llwyn")))
    answer(same_call, id, "gwyrdd y llwyn")
    kill()
    start([])
    expect saved_answer(cast.bo, id) == "gwyrdd y llwyn"
    expect cast.tia.send(Server.rounds.one(id)).card.answer_count == 1
  })
}

test "after the closing time, an answer can't be sent, changed or withdrawn" {
  play(() => {
    cast = monday_class()
    id = cast.new_round(span: :ten_minutes)
    wait(9m)
    answer(cast.bo, id, "gwyrdd y llwyn")
    wait(1m)
    expect cast.cy.send(answering(id, "gwyrdd y llyn")) fails e and e.message == access.too_late
    expect cast.bo.send(answering(id, "gwyrdd y llyn", was: "gwyrdd y llwyn")) fails e
      and e.message == access.too_late
    expect cast.bo.send(Server.answers.withdraw(id, Seen.of("gwyrdd y llwyn"))) fails e
      and e.message == access.too_late
  })
}

test "an answer can have 80 characters, and a longer one is told that and not its sounds" {
  play(() => {
    cast = monday_class()
    id = cast.new_round()
    longest: Verse = "gwyrdd y llyn".pad_end(79, '!') + "ŵ"
    answer(cast.bo, id, longest)

    // A page can't build this call, so it's written out. Its last consonant is wrong as well.
    body = json.fill(`{"round_id": ?, "answer": {"was": "", "now": ?}}`, id, "{longest}b")
    reply = cast.cy.post("/_calls/answers/send", body)
    expect reply.text_at("message") == "Keep it to 80 characters."
    expect saved_answer(cast.cy, id) is none
  })
}
