import tasks
import test_tabs { BrowserTab, css }
import unicode
import server/scenarios { TestClient, becomes_true, wait }
import ./closing
import ./helpers { Cast, announce, answer, choose, closed_round, enrolled, monday_class }
import ./main { play }
import ./rounds

with scenarios

// Each of these has joined the class.
fn rivals(cast: Cast, count: Int) -> List<TestClient> {
  List.filled_by(count, i => enrolled("rival{i}", cast.code()))
}

// The players send an answer each, in turn, and the tutor closes the round. This returns its id.
fn answered_round(cast: Cast, half_line: Verse, players: [TestClient], texts: [Verse]) -> Text {
  id = cast.new_round(half_line)
  for i, text in texts { answer(players[i], id, text) }
  cast.tia.send(Server.closing.close(id))
  id
}

// The letters in the lower half of each line-up.
fn drawn_answers(tab: BrowserTab) -> Text {
  tab.texts(css(".line-up .bottom")).join("").replace(" ", "")
}

test "the tutor picks from unsigned answers, and then everyone sees who wrote each" with test_tabs {
  play(() => {
    cast = monday_class()
    id = closed_round(cast)
    (tia, bo) = (cast.tia.open_tab("/rounds/{id}"), cast.bo.open_tab("/rounds/{id}"))
    expect tia.texts(css(".entry .verse")) == ["gwyrdd y llwyn", "gwyrdd y llyn"]
    expect drawn_answers(tia) == "gwyrddyllwyngwyrddyllyn"
    expect tia.count(css(".author")) == 0 and tia.is_disabled("Announce the winner")
    expect not bo.screen().contains("llwyn") and not bo.is_visible("Announce the winner")

    choose(tia, "gwyrdd y llyn")
    choose(tia, "gwyrdd y llwyn")
    tia.type("Remark on gwyrdd y llyn", "A near thing.")
    announce(tia)
    expect becomes_true(5s, () => bo.texts(css(".author")) == ["cy", "bo (you)"])
    expect drawn_answers(bo) == "gwyrddyllwyngwyrddyllyn"
    expect bo.texts(css(".gold .verse")) == ["gwyrdd y llwyn"]
    expect bo.texts(css(".entry:not(.gold) .remark")) == ["A near thing."]
      and bo.count(css(".remark")) == 1
    expect tia.texts(css(".author")) == ["cy", "bo"]
  })
}

test "players who sent the same words are read once, and win together" with test_tabs {
  play(() => {
    cast = monday_class()
    (id, di, ed) = (cast.new_round(), enrolled("di", cast.code()), enrolled("ed", cast.code()))
    answer(cast.bo, id, "gwyrdd y llyn")
    answer(cast.cy, id, "Gwyrdd  y llyn!")
    answer(di, id, "gwyrdd y llŷn")
    answer(ed, id, "gardd y llan")
    cast.tia.send(Server.closing.close(id))
    tab = cast.tia.open_tab("/rounds/{id}")
    expect tab.texts(css(".entry .verse")) == ["gardd y llan", "Gwyrdd y llyn!", "gwyrdd y llŷn"]
    expect tab.texts(css(".entry .badge")) == ["Repeats the half line", "Sent by 2 players"]

    remark = Remark { answer: "Gwyrdd  y llyn!", note: "Da iawn." }
    cast.tia.send(Server.judging.pick(id, "Gwyrdd  y llyn!", [remark]))
    expect becomes_true(5s, () => tab.texts(css(".gold .author")) == ["bo", "cy"])
    expect tab.texts(css(".gold .remark")) == ["Da iawn.", "Da iawn."]
  })
}

test "the tutor reads the answers in alphabetical order, whatever their accents" with test_tabs {
  play(() => {
    cast = monday_class()
    texts: List<Verse> = ["cyn y mur", "cân y mêr", "cwyn y môr", "cwyn y mur", "cŵn y mur"]
    tab = cast.tia.open_tab("/rounds/{answered_round(cast, "Cân y môr", rivals(cast, 5), texts)}")
    expect tab.texts(css(".entry .verse"))
      == ["cân y mêr", "cŵn y mur", "cwyn y môr", "cwyn y mur", "cyn y mur"]
  })
}

test "a plain letter comes before an accented one, whoever sent them and when" with test_tabs {
  play(() => {
    cast = monday_class()
    players = rivals(cast, 10)
    texts: List<Verse> = ["tyn", "tân", "tan", "Tôn", "tên"]
    first = answered_round(cast, "Ton", players[..5], texts)
    second = answered_round(cast, "Ton", players[5..], texts.reversed())
    for id in [first, second] {
      expect cast.tia.open_tab("/rounds/{id}").texts(css(".entry .verse"))
        == ["tan", "tân", "tên", "Tôn", "tyn"]
    }
  })
}

test "an accent has one place in the order, however it was typed" with test_tabs {
  play(() => {
    cast = monday_class()
    texts: List<Verse> = ["dyr", "dwyr", "dur", "d\u{175}r", "dw\u{302}r"]
    tab = cast.tia.open_tab("/rounds/{answered_round(cast, "Dŵr", rivals(cast, 5), texts)}")
    expect tab.texts(css(".entry .row"))
      == ["dur", "dŵr Sent by 2 players Repeats the half line", "dwyr", "dyr"]
  })
}

test "a break makes other words, whatever it's written with" with test_tabs {
  play(() => {
    cast = monday_class()
    texts: List<Verse> = ["gwên fud", "gwanfyd", "gwan fyd", "Gwan-fyd!"]
    tab = cast.tia.open_tab("/rounds/{answered_round(cast, "Gwyn fyd", rivals(cast, 4), texts)}")
    expect tab.texts(css(".entry .row")) == ["Gwan-fyd! Sent by 2 players", "gwanfyd", "gwên fud"]

    choose(tab, "Gwan-fyd!")
    announce(tab)
    expect tab.texts(css(".gold .author")) == ["rival2", "rival3"]
    expect tab.texts(css(".entry:not(.gold) .author")) == ["rival0", "rival1"]
  })
}

test "only the tutor picks, after the round has closed, and from its own answers" {
  play(() => {
    cast = monday_class()
    (open, closed) = (cast.new_round(), closed_round(cast))
    answer(cast.bo, open, "gwyrdd y llun")
    expect cast.tia.send(Server.judging.pick(open, "gwyrdd y llun", [])) fails e
      and e.message == "Close the round before you pick its winner."
    expect cast.tia.send(Server.judging.pick(closed, "gwyrdd y llun", [])) fails e
      and e.message == "Pick one of this round's answers."
    for player in [copy cast.ann, copy cast.bo] {
      expect player.send(Server.judging.pick(closed, "gwyrdd y llyn", [])) fails e
        and e.kind is :forbidden
    }
  })
}

test "of two picks at once, one stands, and it's final" {
  play(() => {
    cast = monday_class()
    id = closed_round(cast)
    picks: List<Verse> = ["gwyrdd y llyn", "gwyrdd y llwyn"]
    statuses = simulate(
      only: [],
      () => tasks.map_index(
        2,
        i => cast.tia.post_call(Server.judging.pick(id, picks[i], [])).status(),
      ),
    )
    expect statuses.sorted() == [200, 403]
    winners = cast.ann.send(Server.rounds.one(id)).results.filter(it => it.is_winner)
    expect winners.map(it => it.text) == [picks[statuses.find(200) else never]]
    expect cast.tia.send(Server.closing.call_off(id)) fails e
      and e.message == "This round has already ended."
  })
}

test "a round that was called off shows no answers, and can't be given a winner" {
  play(() => {
    cast = monday_class()
    id = closed_round(cast)
    cast.tia.send(Server.closing.call_off(id))
    expect cast.tia.send(Server.judging.pick(id, "gwyrdd y llyn", [])) fails e
      and e.kind is :forbidden
    for person in [copy cast.tia, copy cast.ann, copy cast.bo] {
      page = person.send(Server.rounds.one(id))
      expect page.entries.is_empty() and page.results.is_empty()
    }
  })
}

test "removing a player doesn't show the tutor which answer was theirs" {
  play(() => {
    cast = monday_class()
    id = closed_round(cast)
    before = cast.tia.send(Server.rounds.one(id))
    cast.remove("bo")
    expect cast.tia.send(Server.rounds.one(id)) == before
  })
}

test "the board says who won" with test_tabs {
  play(() => {
    cast = monday_class()
    for id in [closed_round(cast), closed_round(cast, by_bo: "gwyrdd y llwyn")] {
      cast.tia.send(Server.judging.pick(id, "gwyrdd y llwyn", []))
    }

    expect cast.ann.open_tab("/classes/{cast.id}").texts(css(".badge"))
      == ["2 joint winners", "cy won"]
    expect cast.bo.open_tab("/classes/{cast.id}").texts(css(".badge")) == ["You won", "cy won"]
  })
}

test "a remark that the tutor is writing outlasts a reload, and a lost reply picks once"
    with test_tabs {
  play(() => {
    cast = monday_class()
    tab = cast.tia.open_tab("/rounds/{closed_round(cast)}")
    tab.type("Remark on gwyrdd y llyn", "Clear as water.")
    wait(2s)
    tab.reload()
    expect tab.value("Remark on gwyrdd y llyn") == "Clear as water."

    choose(tab, "gwyrdd y llyn")
    tab.set_network(:lost_reply(1))
    announce(tab)
    wait(45s)
    expect tab.texts(css(".gold .remark")) == ["Clear as water."]
    expect not tab.has_text(css("body"), "already ended")
  })
}

test "a stroke is ignored as an accent is, and a pair has no place of its own" {
  in_order: List<Verse> = ["lo", "lø", "løn", "lu", "łu", "lw"]
  expect entries_of(in_order.reversed()).map(entry => entry.text) == in_order
  expect entries_of(["lo", "llo", "li"]).map(entry => entry.text) == ["li", "llo", "lo"]
}

// ## The order, against a model that never reads text

// Each of these is in the order that it should sort in. There are few letters, so that answers
// often differ only in their accents. Some, such as w with a caron, have no single character.
type Letter = c | h | w | y

table Accent   | mark: Str {
  plain        | ""
  acute        | "\u{301}"
  circumflex   | "\u{302}"
  caron        | "\u{30c}"
  dotted_acute | "\u{1dc1}"
}

// How it's typed, which makes no difference.
table Break  | typed: Str {
  space      | " "
  hyphen     | "-"
  apostrophe | "’"
  run        | ", 10 ~"
}

data Keystroke { letter: Letter, accent: Accent, is_capital: Bool, is_composed: Bool }

type Word = List<Keystroke> where 1 <= it.size <= 3
type Words = List<Word> where 1 <= it.size <= 3
data DrawnAnswer { words: Words, between: Break, has_ends: Bool }

fn Keystroke.typed(self) -> Text {
  letter = if @is_capital { @letter.name.upper_ascii() } else { Text(@letter.name) }
  if @is_composed { unicode.nfc(letter + @accent.mark) } else { letter + @accent.mark }
}

fn DrawnAnswer.typed(self) -> Verse {
  text = @words.map(word => word.map(key => key.typed()).join("")).join(@between.typed)
  if @has_ends { "“{text}!”" } else { text }
}

// Word by word, so that a break comes before any letter. The accents only settle a tie.
fn DrawnAnswer.place(self) -> (List<List<Int>>, List<Int>) {
  letters = @words.map(word => word.map(key => Int(key.letter)))
  (letters, @words.flat_map(word => word.map(key => Int(key.accent))))
}

test "any answers are read by their letters and then their accents, in whatever order they came" (
  drawn: List<DrawnAnswer>,
) {
  places = Map.of(drawn, it => (it.typed(), it.place()))
  expected = drawn.map(it => it.place()).sorted()
  texts = drawn.map(it => it.typed())
  for arrived in [copy texts, texts.reversed()] {
    found = entries_of(arrived)
    expect found.size == Set.of(expected).size
    expect found.flat_map(entry => List.filled(entry.count, places[entry.text])) == expected
  }
}

test "a remark that's blank, or isn't about an answer, is left out" {
  play(() => {
    cast = monday_class()
    id = closed_round(cast)
    remarks = [
      Remark { answer: "gwyrdd y llyn", note: " " },
      Remark { answer: "Gwyrdd y llyn!", note: "Nobody sent this." },
      Remark { answer: "gwyrdd y llwyn", note: "Da iawn." },
    ]
    cast.tia.send(Server.judging.pick(id, "gwyrdd y llyn", remarks))
    expect cast.ann.send(Server.rounds.one(id)).results.map(it => it.remark)
      == [none, some("Da iawn.")]
  })
}
