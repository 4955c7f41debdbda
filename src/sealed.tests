// Each of these plays a scene twice, changing only a secret. The outsiders then call every export,
// including any that's added later, and the test fails if one of them is sent anything different.
import calls { Edit }
import test_tabs
import server/scenarios
import server/two_worlds
import ../share/alphabet { welsh }
import ../share/sound_lists { SoundLists, lists_of }
import ./classes
import ./closing
import ./helpers { Cast, answer, answering, closed_round, monday_class }
import ./judging
import ./main { play }

with scenarios

const lake = "gwyrdd y llyn"
const grove = "gwyrdd y llwyn"

// two_worlds can't make up these edits, so a scene has each of its outsiders send them.
fn try_editing_class(cast: Cast) {
  lists = Edit.of(lists_of(welsh), SoundLists { vowels: ["a"], pairs: ["ll"] })
  for person in [copy cast.ann, copy cast.cy, copy cast.tia] {
    _ = person.post_call(Server.classes.set_sounds(cast.id, lists))
    _ = person.post_call(Server.classes.rename(cast.id, Edit.of("Monday night", "Nos Lun")))
  }
}

test "while a round is open, nobody else can tell what Bo answered" {
  set_time_limit(5m)
  two_worlds.run(play, worlds => {
    cast = monday_class()
    id = cast.new_round()
    _ = worlds.secretly_either(
      owner: cast.bo,
      outsiders: [copy cast.ann, copy cast.cy, copy cast.tia],
      () => cast.bo.post_call(answering(id, lake)),
      () => cast.bo.post_call(answering(id, grove)),
    )

    // Neither the same answer nor a guess at the winner is refused any differently.
    answer(cast.cy, id, lake)
    _ = cast.tia.post_call(Server.judging.pick(id, lake, []))
    try_editing_class(cast)
  })
}

test "once it has closed or been called off, his rivals still can't" {
  set_time_limit(5m)
  is_called_off = each(false, true)
  two_worlds.run(play, worlds => {
    cast = monday_class()
    id = cast.new_round()
    answer(cast.cy, id, lake)
    _ = worlds.secretly_either(
      owner: cast.bo,
      outsiders: [copy cast.ann, copy cast.cy],
      () => cast.bo.post_call(answering(id, lake)),
      () => cast.bo.post_call(answering(id, grove)),
    )

    cast.tia.send(
      if is_called_off { Server.closing.call_off(id) } else { Server.closing.close(id) }
    )
    _ = cast.cy.post_call(Server.judging.pick(id, grove, []))
    try_editing_class(cast)
  })
}

test "the tutor can't tell who wrote which answer, or which came first" {
  set_time_limit(5m)

  // The last two tie with `lake` on their letters, so nothing else may be left to settle the order.
  other: Verse = each(grove, "gwyrdd y llŷn", "Gwyrdd y llyn!")
  two_worlds.run(play, worlds => {
    cast = monday_class()
    id = cast.new_round()
    _ = worlds.secretly_either(
      owner: cast.bo,
      outsiders: [copy cast.tia, copy cast.ann],
      () => {
        answer(cast.cy, id, other)
        cast.bo.post_call(answering(id, lake))
      },
      () => {
        answer(cast.cy, id, lake)
        cast.bo.post_call(answering(id, other))
      },
    )

    cast.tia.send(Server.closing.close(id))
  })
}

test "the tutor can't tell which players have answered" {
  set_time_limit(5m)
  two_worlds.run(play, worlds => {
    cast = monday_class()
    id = cast.new_round()
    _ = worlds.secretly_either(
      owner: cast.bo,
      outsiders: [copy cast.tia, copy cast.ann],
      () => cast.bo.post_call(answering(id, lake)),
      () => cast.cy.post_call(answering(id, lake)),
    )

    cast.tia.send(Server.closing.close(id))
  })
}

test "nor does the Players screen tell her, while a round is open, closed or called off" {
  set_time_limit(5m)
  two_worlds.run(play, worlds => {
    cast = monday_class()
    cast.tia.send(Server.judging.pick(closed_round(cast), lake, []))
    ids = List.filled_by(3, _ => cast.new_round())
    _ = worlds.secretly_either(
      owner: cast.bo,
      outsiders: [copy cast.tia],
      () => ids.map(id => cast.bo.post_call(answering(id, lake)))[0],
      () => ids.map(id => cast.cy.post_call(answering(id, lake)))[0],
    )

    cast.tia.send(Server.closing.close(ids[1]))
    cast.tia.send(Server.closing.call_off(ids[2]))
  })
}

// two_worlds only compares replies, and an open page is also sent what has changed.
test "an open page is sent nothing when someone else changes their answer" with test_tabs {
  play(() => {
    cast = monday_class()
    id = cast.new_round()
    answer(cast.bo, id, lake)
    address: Text = each("/", "/classes/{cast.id}", "/rounds/{id}")
    tabs = [cast.tia.open_tab(address), cast.ann.open_tab(address), cast.cy.open_tab(address)]
    scenarios.wait(2s)
    before = tabs.map(tab => tab.received_text())
    _ = cast.bo.send(answering(id, grove, was: lake))
    scenarios.wait(2s)
    expect tabs.map(tab => tab.received_text()) == before
  })
}

test "an open Players screen is sent nothing when someone answers" with test_tabs {
  play(() => {
    cast = monday_class()
    cast.tia.send(Server.judging.pick(closed_round(cast), lake, []))
    id = cast.new_round()
    tab = cast.tia.open_tab("/classes/{cast.id}/players")
    scenarios.wait(2s)
    before = tab.received_text()
    answer(cast.bo, id, lake)
    scenarios.wait(2s)
    expect tab.received_text() == before
  })
}
