// The code that lets someone into a class. It has no vowels, so it never spells anything.

const symbols = "BCDFGHJKMNPQRSTVWXZ23456789"

// There are over 7 million million of these, which is too many to guess.
pub fn random() -> Text {
  var code = ""
  for _ in 0..9 { code.push_char(Char(symbols[Random.below(symbols.size)])) }
  normalize(code)
}

// Writes a code as it's saved, whatever capitals, spaces and hyphens it was typed with.
pub fn normalize(typed: Str) -> Text {
  var code = ""
  for char in typed.upper_ascii().chars {
    if char is not ('A'..='Z' | '0'..='9') { continue }
    if code.size % 4 == 3 { code.push('-') }
    code.push_char(char)
  }

  code
}

expect normalize(each("K7Q-M2X-9DH", " k7qm2x9dh ", "k7 qm–2x 9dh")) == "K7Q-M2X-9DH"
