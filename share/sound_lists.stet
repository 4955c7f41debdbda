// An alphabet as a tutor types it, and what can be wrong with that.
import unicode
import ./alphabet { Alphabet, Pair }
import ./letters

pub type Entries = List<Text>
  where it.size <= 60 and it.all(entry => entry.size <= 200), "That's more than an alphabet needs."

pub data SoundLists { vowels: Entries, pairs: Entries }

pub data Mistake { message: Text }

pub fn lists_of(alphabet: Alphabet) -> SoundLists {
  SoundLists { vowels: alphabet.vowels, pairs: alphabet.pairs.map(pair => pair.spelling()) }
}

// Capitals, accents and repeats are dropped, and an entry may hold several with spaces between.
pub fn SoundLists.to_alphabet(self) -> Alphabet fails Mistake {
  var read = Alphabet { vowels: [], pairs: [] }
  for word in unicode.words(@vowels.join(" ")) {
    [vowel] = spelling(word)
      else fail Mistake { message: "A vowel is one letter, and “{word}” isn't." }
    if not read.vowels.has(vowel) { read.vowels.push(vowel) }
  }

  if read.vowels.is_empty() { fail Mistake { message: "List at least one vowel." } }
  for word in unicode.words(@pairs.join(" ")) {
    pair = to_pair(word, read.vowels)
    if not read.pairs.has(pair) { read.pairs.push(pair) }
  }

  if max(read.vowels.size, read.pairs.size) > 60 {
    fail Mistake { message: "List up to 60 vowels and 60 pairs." }
  }

  read
}

fn to_pair(word: Str, vowels: [Text]) -> Pair {
  [first, second] = spelling(word)
    else fail Mistake { message: "A pair is two letters, and “{word}” isn't." }
  if vowels.has(first) and vowels.has(second) {
    fail Mistake { message: "“{word}” is two vowels, so it can't count as a consonant." }
  }

  Pair { first, second }
}

// This is empty if there's anything but letters in the word.
fn spelling(word: Str) -> List<Text> {
  glyphs = letters.glyphs(word)
  if glyphs.any(glyph => glyph.letter is none) { return [] }
  glyphs.filter_map(glyph => glyph.letter)
}
