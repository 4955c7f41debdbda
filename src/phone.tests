// How verse is laid out on a narrow screen. These run in Chromium.
import test_tabs { BrowserTab, css }
import server/scenarios
import ./classes { monday_class }
import ./main { play }
import ./rounds

with scenarios, test_tabs

// The consonants in `place` whose box is taller than the others', as it is when it spans two lines.
fn divided_pairs(tab: BrowserTab, place: Str) -> List<Text> {
  consonants = css("{place} b")
  heights = tab.bounding_boxes(consonants).map(box => box.height)
  one_line = heights.min() else never
  var divided = List<Text>()
  for i, text in tab.texts(consonants) {
    if heights[i] > 1.5 * one_line { divided.push(text) }
  }

  divided
}

test "a long word is broken between its sounds, and all of it shows" {
  play(() => {
    cast = monday_class()
    long = "Llanfairpwllgwyngyllgogerychwyrndrobwllllantysiliogogogoch yn y bore bach llwyd"
    id = cast.ann.send(Server.rounds.set(cast.id, long, :day))
    tab = cast.bo.open_tab("/")
    tab.resize(390, 800)
    for (address, place) in [("/classes/{cast.id}", ".round .verse"), ("/rounds/{id}", "h1")] {
      tab.visit(address)
      expect tab.texts(css(place)) == [long]
      expect divided_pairs(tab, place) == []
      expect not tab.overflows_horizontally(css("html, {place}"))
    }
  })
}

test "a long run of vowels stays on the screen in a line-up" {
  play(() => {
    tab = test_tabs.open_tab("/practice")
    tab.resize(390, 800)
    tab.type("Answer", "bwrw eir{"a".repeat(50)}")
    expect not tab.overflows_horizontally(css("html, .line-up"))
  })
}
