import tasks
import test_tabs { css }
import server/scenarios
import ./closing
import ./helpers { answer, joined, monday_class }
import ./main { play }

with scenarios

test "a player sets half lines, and the one that closes soonest is listed first" with test_tabs {
  play(() => {
    cast = monday_class()
    tab = cast.ann.open_tab("/classes/{cast.id}")
    expect tab.is_visible("No half line is waiting for an answer. Why not set one?")
    tab.type("Half line", "Gardd y llan")
    expect tab.texts(css("form .pairs span")) == ["g", "r", "dd", "ll", "n"]
    tab.click("Set it")
    tab.type("Half line", "Bore oer")
    tab.type("Open for", "hour")
    tab.click("Set it")

    rival = cast.bo.open_tab("/classes/{cast.id}")
    expect rival.texts(css(".open .verse")) == ["Bore oer", "Gardd y llan"]
    expect rival.texts(css(".open .verse b")) == ["B", "r", "r", "G", "r", "dd", "ll", "n"]
    expect rival.texts(css(".open time")) == ["in 59 minutes", "in 2 days"]  // These round down.
  })
}

test "a half line needs a consonant, and what was typed stays" with test_tabs {
  play(() => {
    cast = monday_class()
    tab = cast.ann.open_tab("/classes/{cast.id}")
    tab.type("Half line", "a wy")
    tab.click("Set it")
    expect tab.is_visible("A half line needs at least one consonant to answer.")
    expect tab.value("Half line") == "a wy" and tab.count(css(".round")) == 0
  })
}

test "a half line is set once, whatever the network does" with test_tabs {
  play(() => {
    cast = monday_class()
    tab = cast.ann.open_tab("/classes/{cast.id}")
    tab.type("Half line", "Bore oer")
    tab.set_network(each(:lost_request(1), :lost_reply(1), :repeat(5s)))
    tab.click("Set it")
    scenarios.wait(45s)
    expect tab.texts(css(".open .verse")) == ["Bore oer"] and tab.value("Half line") == ""
  })
}

test "its setter or the tutor can take a half line back, but a rival can't" with test_tabs {
  play(() => {
    cast = monday_class()
    for person in [copy cast.ann, copy cast.tia] {
      id = cast.new_round()
      expect not cast.bo.open_tab("/rounds/{id}").is_visible("Take back the half line")
      expect cast.bo.send(Server.rounds.take_back(id)) fails e and e.kind is :forbidden
      tab = person.open_tab("/rounds/{id}")
      tab.click("Take back the half line")
      tab.click("Take it back")
      expect tab.address() == "/classes/{cast.id}" and tab.count(css(".round")) == 0
    }
  })
}

test "a stranger can't see a round, or set one" {
  play(() => {
    (cast, mal) = (monday_class(), joined("mal"))
    id = cast.new_round()
    expect mal.send(Server.rounds.one(id)) fails e and e.kind is :not_found
    expect mal.send(Server.rounds.board(cast.id)) fails e and e.kind is :not_found
    expect mal.send(Server.rounds.set(cast.id, "Bore oer", :day)) fails e and e.kind is :not_found
  })
}

test "a round is open for as long as its setter chose" {
  play(() => {
    cast = monday_class()
    lengths = Span.all.map(span => {
      card = cast.bo.send(Server.rounds.one(cast.new_round(span: span))).card
      card.closes_at - card.since
    })

    expect lengths == [10m, 1h, 24h, 72h, 168h]
  })
}

test "one player can't flood the board" {
  play(() => {
    cast = monday_class()
    for _ in 0..60 {
      _ = cast.ann.post_call(Server.rounds.set(cast.id, "b", :week))
    }

    expect cast.tia.send(Server.rounds.board(cast.id)).open.size == 50
  })
}

test "a player has room for 50 half lines while the tutor is away, and is told when it's full"
    with test_tabs {
  play(() => {
    cast = monday_class()
    ids = List.filled_by(50, _ => cast.new_round(span: :ten_minutes))
    for id in ids { answer(cast.bo, id, "gwyrdd y llyn") }
    scenarios.wait(11m)
    tab = cast.ann.open_tab("/classes/{cast.id}")
    tab.type("Half line", "Bore oer")
    tab.click("Set it")
    expect tab.is_visible(
      "You have 50 half lines under way here. Wait for one to end, or take one back."
    )

    // That doesn't hold up her rivals, or her other classes.
    _ = cast.new_round("Bore oer", by: :bo)
    other = cast.other_class(:ann)
    _ = cast.ann.send(Server.rounds.set(other, "Bore oer", :day))

    cast.tia.send(Server.closing.call_off(ids[0]))
    scenarios.wait(2s)
    tab.click("Set it")
    expect tab.texts(css(".open .badge")) == ["Your turn", "Yours"]
  })
}

test "of two half lines that race for the last place, one is set" {
  play(() => {
    cast = monday_class()
    for _ in 0..49 { _ = cast.new_round() }
    setting = Server.rounds.set(cast.id, "Bore oer", :day)
    statuses =
      simulate(only: [], () => tasks.map_index(2, _ => cast.ann.post_call(setting).status()))
    expect statuses.sorted() == [200, 403]
  })
}
