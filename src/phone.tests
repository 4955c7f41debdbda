// How verse is laid out on a narrow screen. These run in Chromium.
import calls { Edit }
import random
import test_tabs { BrowserTab, css }
import unicode
import server/scenarios
import ../share/round_terms { Form, Remark, Verse }
import ../share/sound_lists { SoundLists }
import ./account { UserName }
import ./classes
import ./closing
import ./helpers {
  answer, close_and_pick, close_unanswered, closed_round, monday_class, sixty_pairs,
}
import ./judging
import ./main { play }

with scenarios, test_tabs

// The consonants in `place` whose box is taller than the others', as it is when it spans two lines.
fn divided_pairs(tab: BrowserTab, place: Str) -> List<Text> {
  consonants = css("{place} b")
  heights = tab.bounding_boxes(consonants).map(box => box.height)
  one_line = heights.min() else never
  var divided = List<Text>()
  for i, text in tab.texts(consonants) {
    if heights[i] > 1.5 * one_line { divided.push(text) }
  }

  divided
}

test "a long word is broken between its sounds, and all of it shows" {
  play(() => {
    cast = monday_class()
    long = "Llanfairpwllgwyngyllgogerychwyrndrobwllllantysiliogogogoch yn y bore bach llwyd"
    id = cast.new_round(long)
    tab = cast.bo.open_tab("/")
    tab.resize(390, 800)
    for (address, place) in [("/classes/{cast.id}", ".round .verse"), ("/rounds/{id}", "h1")] {
      tab.visit(address)
      expect tab.texts(css(place)) == [long]
      expect divided_pairs(tab, place) == []
      expect not tab.overflows_horizontally(css("html, {place}"))
    }
  })
}

test "a long run of vowels stays on the screen in a line-up" {
  play(() => {
    tab = test_tabs.open_tab("/practice")
    tab.resize(390, 800)
    tab.type("Answer", "bwrw eir{"a".repeat(50)}")
    expect not tab.overflows_horizontally(css("html, .line-up"))
  })
}

test "a winner's long name doesn't push the board off the screen" {
  play(() => {
    cast = monday_class()
    name: UserName = "Myfanwy Gwenllian ap Rhisiart-Llewellyn o Lanfairfechan"
    _ = cast.bo.send(Server.account.rename(Edit.of("bo", name)))
    cast.tia.send(Server.judging.pick(closed_round(cast), "gwyrdd y llyn", []))
    tab = cast.ann.open_tab("/classes/{cast.id}")
    tab.resize(390, 800)
    expect tab.is_visible("{name} won") and not tab.overflows_horizontally(css("html, .card"))
  })
}

test "a player's last half line shows in full, and so do their name, count and badge" {
  play(() => {
    cast = monday_class()
    long = "Llanfairpwllgwyngyllgogerychwyrndrobwllllantysiliogogogoch"
    id = cast.new_round(long, by: :tia)
    answer(cast.cy, id, long)
    close_and_pick(cast.tia, id, long)
    tab = cast.tia.open_tab("/classes/{cast.id}/players")
    tab.resize(390, 800)
    expect tab.texts(css(".attendance small")).last() == "Last answered “{long}”"
    expect_fit(tab)

    _ = cast.cy.send(Server.account.rename(Edit.of("cy", "W".repeat(100))))
    for _ in 0..3 { close_unanswered(cast, "Bore oer") }
    tab.reload()
    expect tab.is_visible("Quiet")
    for width in 320..=430 by 10 {
      tab.resize(width, 800)
      expect_fit(tab)
    }
  })
}

// ## Any verse, on every screen that picks out its consonants

fn expect_fit(tab: BrowserTab) {
  boxes = css("html, h1, .card, .line-up, .line-up b, .anthology, dialog")
  expect not tab.overflows_horizontally(boxes)
  expect not tab.overflows_horizontally(css("html, .attendance, .attendance small"))
  for place in ["h1 .marked", ".verse .marked", ".attendance .marked"] {
    if tab.count(css(place)) > 0 { expect divided_pairs(tab, place) == [] }
  }
}

// Unless there's an `echo`, the verse is both the half line and the answer that wins.
fn play_round_on_phones(verse: Verse, width: Int, form: Form = :strict, echo: Verse? = none) {
  play(() => {
    cast = monday_class()
    id = cast.new_round(verse, form)
    answer(cast.bo, id, echo else verse)
    (bo, tia) = (cast.bo.open_tab("/classes/{cast.id}"), cast.tia.open_tab("/rounds/{id}"))
    bo.resize(width, 800)
    tia.resize(width, 800)
    expect_fit(tia)
    bo.type("Half line", verse)
    expect_fit(bo)
    bo.click(css("a.round"))
    expect_fit(bo)

    tia.click("Close the round now")
    tia.click("Close it")
    bo.reload()
    expect_fit(bo)
    tia.click(css("input[type=radio]"))
    expect_fit(tia)
    tia.click("Announce the winner")  // `announce` wouldn't leave its dialog open to be measured.
    expect_fit(tia)
    tia.click("Announce it")
    expect tia.is_visible("The winner")
    expect_fit(tia)
    tia.visit("/classes/{cast.id}/anthology")
    expect_fit(tia)
    tia.visit("/classes/{cast.id}/players")
    expect_fit(tia)
  })
}

const pieces: List<Text> = ["ch", "NG", "ll", "m", "w", "â", "!", " "]

// A few pieces are repeated until the verse is as long as it may be. A round takes seconds in
// Chromium, so this draws eight, where a test with parameters would draw 200.
test "any verse fits a phone, with each pair on one line" {
  set_time_limit(2m)
  var rng = random.new(each(0..8))
  pattern = List.filled_by(1 + rng.below(6), _ => pieces[rng.below(pieces.size)]).join("")
  verse = unicode.first_graphemes("dd" + pattern.repeat(80), 80)
  play_round_on_phones(verse, 320 + rng.below(111))
}

test "so does one that's all pairs, or has one consonant among vowels or punctuation" {
  set_time_limit(2m)
  verse = each("ch".repeat(40), "w".repeat(78) + "ll", "ll" + "W".repeat(78), "ll" + "!".repeat(78))
  play_round_on_phones(verse, 390)
}

test "so do long runs of consonants that are silent, passed over or left in an ending" {
  set_time_limit(2m)
  (half_line, echo) = each(
    (Verse("lla" + "ch".repeat(38)), Verse("ng".repeat(38) + "lla")),
    (
      Verse("H".repeat(38) + "lla" + "H".repeat(39)),
      Verse("M".repeat(38) + "lla" + "M".repeat(39)),
    ),
  )

  play_round_on_phones(half_line, 320, :traws, echo)
}

test "a pair that's free stays on one line" {
  play(() => {
    tab = test_tabs.open_tab("/practice")
    tab.resize(320, 800)
    tab.type("Form", "traws")
    tab.type("Half line", "Hen derfy" + "ch".repeat(35))
    tab.type("Answer", "ll".repeat(30) + "yn darw mawr")
    heights = tab.bounding_boxes(css(".line-up .free")).map(box => box.height)
    expect heights.size == 1 + 35 + 30 + 1 and heights.min() == heights.max()
  })
}

test "a word that fits on a line isn't broken" {
  play(() => {
    cast = monday_class()
    id = cast.new_round("chwech ".repeat(11))
    tab = cast.bo.open_tab("/rounds/{id}")
    for width in 320..=430 by 10 {
      tab.resize(width, 800)
      expect tab.bounding_boxes(css("h1 b")).chunks(2).all(word => word[0].y == word[1].y)
    }
  })
}

// ## Everything else that people write

test "the longest names and remarks fit every screen, whether or not they have spaces" {
  set_time_limit(2m)
  filler = each("W", "Wm ").repeat(400)
  play(() => {
    cast = monday_class()
    people = [("tia", cast.tia), ("ann", cast.ann), ("bo", cast.bo), ("cy", cast.cy)]
    for (name, person) in people {
      _ = person.send(Server.account.rename(Edit.of(name, filler.first_bytes(100))))
    }

    _ = cast.tia.send(
      Server.classes.rename(cast.id, Edit.of("Monday night", filler.first_bytes(60)))
    )
    (judged, decided) = (closed_round(cast), closed_round(cast))
    remark = Remark { answer: "gwyrdd y llyn", note: filler.first_bytes(400) }
    cast.tia.send(Server.judging.pick(decided, remark.answer, [remark]))

    class: Text = "/classes/{cast.id}"
    addresses: List<Text> = ["/", "/account", "/people", "/join/{cast.code()}", class]
      + ["anthology", "standings", "sounds", "players"].map(section => "{class}/{section}")
      + [judged, decided].map(id => "/rounds/{id}")
    var too_wide = List<Text>()
    for tab in [cast.tia.open_tab("/"), cast.ann.open_tab("/")] {
      tab.resize(320, 800)
      for address in addresses {
        tab.visit(address)
        if tab.overflows_horizontally(css("html, .card")) { too_wide.push(address) }
      }
    }

    expect too_wide == []
  })
}

test "a group of 60 consonants fits the class's sounds and a round's page" {
  pairs = sixty_pairs()
  play(() => {
    cast = monday_class()
    cast.set_lists(SoundLists { ..cast.lists(), pairs, groups: [pairs.join(" ")] })
    id = cast.new_round("Bore oer", :croes)
    tab = cast.tia.open_tab("/")
    tab.resize(320, 800)
    for address in ["/classes/{cast.id}/sounds", "/rounds/{id}"] {
      tab.visit(address)
      expect tab.texts(css(".groups span")) == [pairs.join(" ")]
      expect not tab.overflows_horizontally(css("html, .card"))
    }
  })
}

test "an answer that never went fits, however long it is" {
  text = each("cwyn y mur", "W".repeat(80))
  play(() => {
    cast = monday_class()
    id = cast.new_round("Cân y môr", by: :tia)
    answer(cast.bo, id, "cwyn y mor")
    tab = cast.bo.open_tab("/rounds/{id}")
    tab.resize(320, 800)
    tab.type("Your answer", text)
    cast.tia.send(Server.closing.close(id))
    expect scenarios.becomes_true(5s, () => tab.texts(css(".unsent q")) == [copy text])
    expect not tab.overflows_horizontally(css("html, .unsent"))
  })
}
