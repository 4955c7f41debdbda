import calls { Edit }
import test_tabs { BrowserTab, css }
import server/scenarios
import ./account
import ./anthology
import ./classes
import ./closing
import ./helpers { answer, close_and_pick, closed_round, enrolled, monday_class }
import ./judging
import ./main { play }
import ./players
import ./rounds

with scenarios

// Each row is a name, and then its place, wins, answers and half lines.
fn rows(tab: BrowserTab) -> List<Text> {
  (names, figures) = (tab.texts(css(".player")), tab.texts(css(".figure")))
  List.filled_by(names.size, i => "{names[i]}: {figures[4 * i..4 * i + 4].join(" ")}")
}

test "the standings count decided rounds, and players who tie share a place" with test_tabs {
  play(() => {
    cast = monday_class()
    _ = enrolled("al", cast.code())
    cast.tia.send(Server.judging.pick(closed_round(cast), "gwyrdd y llwyn", []))
    cast.tia.send(
      Server.judging.pick(closed_round(cast, by_bo: "gwyrdd y llwyn"), "gwyrdd y llwyn", [])
    )
    id = cast.new_round("Bore oer", by: :cy)
    answer(cast.ann, id, "bwrw eira")
    answer(cast.bo, id, "y bore oer")
    close_and_pick(cast.tia, id, "bwrw eira")

    // None of these has a winner.
    answer(cast.bo, cast.new_round(), "gwyrdd y llyn")
    _ = closed_round(cast)
    cast.tia.send(Server.closing.call_off(closed_round(cast)))

    tab = cast.bo.open_tab("/classes/{cast.id}/standings")
    expect rows(tab) == ["cy: 1 2 2 1", "ann: 2 1 1 2", "bo (you): 2 1 3 0", "al: 4 0 0 0"]
    cast.remove("cy")
    tab.reload()
    expect rows(tab) == ["ann: 1 1 1 2", "bo (you): 1 1 3 0", "al: 3 0 0 0"]
  })
}

test "every list of players has their names in alphabetical order, whatever their accents" {
  play(() => {
    cast = monday_class()
    (id, names) = (cast.new_round(), ["Siwan", "Siân", "Éla", "Sioned", "Sian"])
    for i, name in names {
      player = enrolled("player{i}", cast.code())
      _ = player.send(Server.account.rename(Edit.of("player{i}", name)))
      answer(player, id, "gwyrdd y llyn")
    }

    in_order: List<Text> = ["Éla", "Sian", "Siân", "Sioned", "Siwan"]
    register = cast.tia.send(Server.players.register(cast.id)).players
    expect register.map(it => it.name) == ["ann", "bo", "cy"] + in_order

    close_and_pick(cast.tia, id, "gwyrdd y llyn")
    expect cast.tia.send(Server.rounds.one(id)).results.map(it => it.author) == in_order
    standings = cast.tia.send(Server.standings.list(cast.id))
    expect standings.map(it => it.name) == in_order + ["ann", "bo", "cy"]
  })
}

test "a class with no players says so" with test_tabs {
  play(() => {
    tia = monday_class().tia
    id = tia.send(Server.classes.open("Tuesday"))
    expect tia.open_tab("/classes/{id}/standings").is_visible("Nobody has joined yet.")
  })
}

test "someone who is in two classes has each one's rounds and wins kept apart" {
  play(() => {
    cast = monday_class()
    other = cast.other_class(:bo)
    cast.tia.send(Server.judging.pick(closed_round(cast), "gwyrdd y llyn", []))
    _ = (cast.new_round(), closed_round(cast))

    board = cast.bo.send(Server.rounds.board(other))
    expect (board.open + board.judging + board.finished).is_empty()
    expect cast.bo.send(Server.anthology.lines(other, none)).lines.is_empty()
    expect cast.bo.send(Server.standings.list(other)).map(it => (it.wins, it.answers)) == [(0, 0)]
    expect cast.bo.send(Server.classes.mine()).map(it => it.waiting) == [1, 0]
  })
}
