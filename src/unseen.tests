// What can be seen is for the browser to say, so this asks Chromium.
import test_tabs { css }
import unicode
import server/scenarios
import ../share/alphabet { welsh }
import ../share/sounds
import ./helpers { monday_class }
import ./main { play }

// Every character in planes 0, 1 and 14 that's in use, and that keeps two d's from being a pair
// without being a letter.
fn separators() -> List<Char> {
  var found = List<Char>()
  for plane in [0, 1, 14] {
    for number in plane << 16..(plane + 1) << 16 {
      char = Char.of(number) else continue
      if unicode.category(char) is :unassigned | :private_use { continue }
      if sounds.consonants("d{char}d", welsh) == ["d", "d"] { found.push(char) }
    }
  }

  found
}

test "whatever keeps two letters from being a pair takes up room between them"
    with scenarios, test_tabs {
  set_time_limit(5m)
  chars = separators()
  play(() => {
    cast = monday_class()
    for some_chars in chars.chunks(20) {
      half_line = some_chars.map(char => "d{char}d").join(" ")
      _ = cast.new_round(half_line, by: :tia)
    }

    boxes = cast.bo.open_tab("/classes/{cast.id}").bounding_boxes(css(".round .verse b"))
    expect boxes.size == 2 * chars.size
    var unseen = List<Text>()
    for i, char in chars {
      (first, second) = (boxes[2 * i], boxes[2 * i + 1])
      if first.y == second.y and second.x - (first.x + first.width) < 1.0 {
        unseen.push(Int(char).hex(4))
      }
    }

    expect unseen == []
  })
}
