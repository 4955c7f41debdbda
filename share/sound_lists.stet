// An alphabet as a tutor types it, and what can be wrong with that.
import unicode
import ./alphabet { Alphabet, Pair }
import ./letters

// These hold whatever was typed, so that a form can show it while it's being put right.
pub data SoundLists { vowels: List<Text>, pairs: List<Text> }

pub data Mistake { message: Text }

pub fn lists_of(alphabet: Alphabet) -> SoundLists {
  SoundLists { vowels: alphabet.vowels, pairs: alphabet.pairs.map(pair => pair.spelling()) }
}

// Capitals, accents and repeats are dropped, and an entry may hold several with spaces between.
pub fn SoundLists.to_alphabet(self) -> Alphabet fails Mistake {
  if is_too_long(@vowels) or is_too_long(@pairs) { fail too_many }
  var read = Alphabet { vowels: [], pairs: [] }
  for word in unicode.words(@vowels.join(" ")) {
    [vowel] = spelling(word)
      else fail Mistake { message: "A vowel is one letter, and “{word}” isn't." }
    if not read.vowels.has(vowel) { read.vowels.push(vowel) }
  }

  if read.vowels.is_empty() { fail Mistake { message: "List at least one vowel." } }
  for word in unicode.words(@pairs.join(" ")) {
    pair = to_pair(word, read.vowels)
    if not read.pairs.has(pair) { read.pairs.push(pair) }
  }

  if max(read.vowels.size, read.pairs.size) > 60 { fail too_many }
  read
}

const too_many = Mistake { message: "List up to 60 vowels and 60 pairs." }

// This is tested first, so that a huge list costs the server nothing.
fn is_too_long(entries: [Text]) -> Bool { entries.size > 60 or entries.any(it => it.size > 200) }

fn to_pair(word: Str, vowels: [Text]) -> Pair {
  [first, second] = spelling(word)
    else fail Mistake { message: "A pair is two letters, and “{word}” isn't." }
  if vowels.has(first) and vowels.has(second) {
    fail Mistake { message: "“{word}” is two vowels, so it can't count as a consonant." }
  }

  Pair { first, second }
}

// This is empty if there's anything but letters in the word.
fn spelling(word: Str) -> List<Text> {
  glyphs = letters.glyphs(word)
  if glyphs.any(glyph => glyph.letter is none) { return [] }
  glyphs.filter_map(glyph => glyph.letter)
}
