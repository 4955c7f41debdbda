import unicode
import ./alphabet { welsh }

fn heard(typed: Str, alphabet: Alphabet = welsh) -> Text { consonants(typed, alphabet).join(" ") }

test "a pair is one consonant, in capitals too" {
  expect heard("Gardd y Llan") == "g r dd ll n"
  expect heard("CHWECH o'r rhai phwy, ffa a thing") == "ch ch r rh ph ff th ng"
}

test "a letter with two small forms, or an accent that only its small form has, is one letter" {
  expect heard("λόγος") == heard("ΛΟΓΟΣ")
  expect letters.words("W\u{30a}n") == letters.words("\u{1e98}n")
}

test "letters that are written apart aren't a pair" {
  expect heard("ar hyd") == "r h d"
  expect heard("Ban-gor") == "b n g r"
  expect heard("a'r'h") == "r h"
}

test "something that can't be seen doesn't split a pair" {
  expect heard("l{each("\u{200b}", "\u{200d}", "\u{ad}", "\u{2060}", "\u{fe0f}", "\u{0}")}l")
    == "ll"
}

// Text that's pasted or dictated can have these, and Unicode doesn't list them as ignorable.
test "nor does the placeholder for a picture, or the marks around a gloss" {
  expect heard("l{each("\u{fffc}", "\u{fff9}", "\u{fffa}", "\u{fffb}")}l") == "ll"
}

test "pairs are read from left to right" {
  expect heard("lll llll ddd") == "ll l ll ll dd d"
  expect heard("fy nghath") == "f ng h th"
}

test "a vowel is still one with an accent" {
  expect heard("dŵr, tŷ, tân, gweddïo") == "d r t t n g dd"
  expect heard("a ŵy, 12!") == ""
}

test "the tutor's lists decide" {
  english = Alphabet {
    vowels: ["a", "e", "i", "o", "u"],
    pairs: [Pair { first: "s", second: "h" }, Pair { first: "q", second: "u" }],
  }

  expect heard("wish quay hall", english) == "w sh qu y h l l"
}

test "the sounds spell out all that was written" (typed: Text) {
  expect read(typed, welsh).map(sound => sound.shown).join("") == letters.tidy(typed)
}

// The model marks each pair with a capital, and then crosses out the vowels.
test "the consonants are those that a plain model finds" (picks: List<u8>) {
  keys = ["l", "d", "n", "g", "c", "h", "a", "w", " ", "-"]
  typed = picks.map(pick => Text(keys[pick % 10])).join("")
  marked = typed.replace("ll", "L").replace("dd", "D").replace("ng", "N").replace("ch", "C")
  var expected = List<Text>()
  for char in marked.chars {
    match char {
      'a' | 'w' | ' ' | '-' => continue
      'L' => expected.push("ll")
      'D' => expected.push("dd")
      'N' => expected.push("ng")
      'C' => expected.push("ch")
      else => expected.push("{char}")
    }
  }

  expect consonants(typed, welsh) == expected
}

// Unicode joins a few signs, such as this Arabic one for a number, to the letter that follows them.
test "a sign doesn't swallow the letter after it" { expect heard("\u{600}ll a \u{600}b") == "ll b" }

// The planes that these leave out have only ideographs, and characters that are private or unused.
test "no character on either side of a pair splits it" {
  set_time_limit(2m)
  for plane in [0, 1, 14] {
    for number in plane << 16..(plane + 1) << 16 {
      char = Char.of(number) else continue
      expect consonants("{char}dd dd{char}", welsh).count(name => name == "dd") == 2
    }
  }
}

// The sounds of some typing, and then its words.
fn reading(typed: Str) -> (Text, List<Text>) { (heard(typed), letters.words(typed)) }

test "every letter has the same sounds, and makes the same words, as its capital" {
  set_time_limit(2m)
  var unlike = List<Text>()
  for number in 0..2 << 16 {
    char = Char.of(number) else continue
    if not (unicode.is_letter(char) and unicode.is_lower(char)) { continue }

    // Where Unicode has no accented capital, the accent follows a plain one.
    parts = unicode.nfd("{char}").chars.list()
    capital = "{unicode.upper_char(parts[0])}" + parts[1..].map(mark => "{mark}").join("")
    if reading("{char}d d{char}") != reading("{capital}d d{capital}") { unlike.push("{char}") }
  }

  expect unlike.join(" ") == ""
}

// ## Typing, against a model that never reads text

type Key = a | w | d | l | s | i | space | hyphen | apostrophe | digit

table Accent | mark: Str {
  plain      | ""
  circumflex | "\u{302}"
  two_marks  | "\u{323}\u{301}"
}

table Unseen  | typed: Str {
  nothing     | ""
  zero_width  | "\u{200b}"
  joiner      | "\u{200d}"
  soft_hyphen | "\u{ad}"
  control     | "\u{7}"
}

data Keystroke { key: Key, is_capital: Bool, accent: Accent, is_composed: Bool, after: Unseen }

table Key.gap(self) -> Str? {
  :space      => " "
  :hyphen     => "-"
  :apostrophe => "’"
  :digit      => "7"
  else        => none
}

fn Keystroke.typed(self) -> Text {
  if @key.gap() is some(gap) { return gap + @after.typed }
  letter = (if @is_capital { @key.name.upper_ascii() } else { Text(@key.name) }) + @accent.mark
  (if @is_composed { unicode.nfc(letter) } else { letter }) + @after.typed
}

test "capitals, accents and what can't be seen never change a consonant, in any alphabet" (
  keystrokes: List<Keystroke>,
  vowels: List<Key>,
  pairs: List<(Key, Key)>,
) {
  keys = keystrokes.map(stroke => stroke.key)
  var expected = List<Text>(), is_in_pair = false
  for at, key in keys {
    if is_in_pair or key.gap() is not none {
      is_in_pair = false
    } else if keys.get(at + 1) is some(next) and next.gap() is none and pairs.has((key, next)) {
      expected.push(key.name + next.name)
      is_in_pair = true
    } else if not vowels.has(key) {
      expected.push(key.name)
    }
  }

  alphabet = Alphabet {
    vowels: vowels.map(key => Text(key.name)),
    pairs: pairs.map(((first, second)) => Pair { first: first.name, second: second.name }),
  }

  expect consonants(keystrokes.map(stroke => stroke.typed()).join(""), alphabet) == expected
}
