import ./alphabet { welsh }

fn heard(typed: Str, alphabet: Alphabet = welsh) -> Text { consonants(typed, alphabet).join(" ") }

test "a pair is one consonant, in capitals too" {
  expect heard("Gardd y Llan") == "g r dd ll n"
  expect heard("CHWECH o'r rhai phwy, ffa a thing") == "ch ch r rh ph ff th ng"
}

test "letters that are written apart aren't a pair" {
  expect heard("ar hyd") == "r h d"
  expect heard("Ban-gor") == "b n g r"
  expect heard("a'r'h") == "r h"
}

test "something that can't be seen doesn't split a pair" {
  expect heard("l{each("\u{200b}", "\u{200d}", "\u{ad}", "\u{2060}", "\u{fe0f}", "\u{0}")}l")
    == "ll"
}

test "pairs are read from left to right" {
  expect heard("lll llll ddd") == "ll l ll ll dd d"
  expect heard("fy nghath") == "f ng h th"
}

test "a vowel is still one with an accent" {
  expect heard("dŵr, tŷ, tân, gweddïo") == "d r t t n g dd"
  expect heard("a ŵy, 12!") == ""
}

test "the tutor's lists decide" {
  english = Alphabet {
    vowels: ["a", "e", "i", "o", "u"],
    pairs: [Pair { first: "s", second: "h" }, Pair { first: "q", second: "u" }],
  }

  expect heard("wish quay hall", english) == "w sh qu y h l l"
}

test "the sounds spell out all that was written" (typed: Text) {
  expect read(typed, welsh).map(sound => sound.shown).join("") == letters.tidy(typed)
}

// The model marks each pair with a capital, and then crosses out the vowels.
test "the consonants are those that a plain model finds" (picks: List<u8>) {
  keys = ["l", "d", "n", "g", "c", "h", "a", "w", " ", "-"]
  typed = picks.map(pick => Text(keys[pick % 10])).join("")
  marked = typed.replace("ll", "L").replace("dd", "D").replace("ng", "N").replace("ch", "C")
  var expected = List<Text>()
  for char in marked.chars {
    match char {
      'a' | 'w' | ' ' | '-' => continue
      'L' => expected.push("ll")
      'D' => expected.push("dd")
      'N' => expected.push("ng")
      'C' => expected.push("ch")
      else => expected.push("{char}")
    }
  }

  expect consonants(typed, welsh) == expected
}
