// Splits a piece of verse into its sounds.
part whole_pairs

import ./alphabet { Alphabet, Pair }
import ./letters { Glyph }

// A space or a mark of punctuation is a gap.
pub type Kind = consonant | vowel | gap

// `shown` is how it was written, such as "Ll", and `name` is what's compared, such as "ll". It's
// made of the glyphs from `start` up to `end`.
pub data Sound { kind: Kind, shown: Text, name: Text, start: Size, end: Size }

pub fn read(typed: Str, alphabet: Alphabet) -> List<Sound> {
  claim consonant_names(result) == consonants_in(letters.glyphs(typed), alphabet)

  split(letters.glyphs(typed), alphabet)
}

pub fn consonants(typed: Str, alphabet: Alphabet) -> List<Text> {
  claim result == consonants_in(letters.glyphs(typed), alphabet)

  read(typed, alphabet).filter(sound => sound.kind is :consonant).map(sound => sound.name)
}

pub fn split(glyphs: [Glyph], alphabet: Alphabet) -> List<Sound> {
  // Every glyph is in exactly one sound, in order.
  claim covers(result, glyphs.size)
  claim every sound in result { is_read_rightly(sound, glyphs, alphabet) }
  claim consonant_names(result) == consonants_in(glyphs, alphabet)

  // Two letters that make a pair are only ever apart if the first is the end of an earlier pair, as
  // in "lll".
  claim every sound in result {
    if is_pair_at(glyphs, sound.end - 1, alphabet) { sound.end - sound.start == 2 }
  }

  var sounds = List<Sound>(), at = 0
  while at < glyphs.size {
    invariant consonant_names(sounds) + consonants_in(glyphs[at..], alphabet)
      == consonants_in(glyphs, alphabet)

    sound = pair_at(glyphs, at, alphabet) else single_at(glyphs, at, alphabet)
    at = sound.end
    sounds.push(sound)
  }

  sounds
}

fn pair_at(glyphs: [Glyph], at: Int, alphabet: Alphabet) -> Sound? {
  require 0 <= at < glyphs.size

  (first, second) = (glyphs[at], try glyphs.get(at + 1))
  pair = Pair { first: try first.letter, second: try second.letter }
  if not alphabet.pairs.has(pair) { return none }
  shown = first.shown + second.shown
  Sound { kind: :consonant, shown, name: pair.spelling(), start: at, end: at + 2 }
}

fn single_at(glyphs: [Glyph], at: Int, alphabet: Alphabet) -> Sound {
  require 0 <= at < glyphs.size

  Glyph { shown, letter } = glyphs[at]
  kind: Kind = match letter {
    some(name) => if alphabet.vowels.has(name) { :vowel } else { :consonant }
    none => :gap
  }

  Sound { kind, shown, name: letter else "", start: at, end: at + 1 }
}

// ## What the claims mean

// From left to right, a pair is one consonant, and so is any other letter that isn't a vowel.
pub spec fn consonants_in(glyphs: [Glyph], alphabet: Alphabet) -> [Text] {
  glyph = glyphs.first() else return []
  letter = glyph.letter else return consonants_in(glyphs[1..], alphabet)
  if is_pair_at(glyphs, 0, alphabet) {
    [letter + (glyphs[1].letter else "")] + consonants_in(glyphs[2..], alphabet)
  } else if alphabet.vowels.has(letter) {
    consonants_in(glyphs[1..], alphabet)
  } else {
    [letter] + consonants_in(glyphs[1..], alphabet)
  }
}

pub spec fn consonant_names(sounds: [Sound]) -> [Text] {
  sounds.filter(sound => sound.kind is :consonant).map(sound => sound.name)
}

spec fn covers(sounds: [Sound], size: Int) -> Bool {
  (sounds.first()?.start else 0) == 0
    and (sounds.last()?.end else 0) == size
    and every i in 1..sounds.size { sounds[i].start == sounds[i - 1].end }
}

spec fn is_pair_at(glyphs: [Glyph], at: Int, alphabet: Alphabet) -> Bool {
  0 <= at < glyphs.size - 1
    and glyphs[at].letter is some(first)
    and glyphs[at + 1].letter is some(second)
    and alphabet.pairs.has(Pair { first, second })
}

// A sound that begins where a pair does is that whole pair. Any other is one glyph.
spec fn is_read_rightly(sound: Sound, glyphs: [Glyph], alphabet: Alphabet) -> Bool {
  glyph = glyphs.get(sound.start) else return false
  letter = glyph.letter else return sound.end == sound.start + 1 and sound.kind is :gap
  if is_pair_at(glyphs, sound.start, alphabet) {
    sound.end == sound.start + 2
      and sound.kind is :consonant
      and sound.name == letter + (glyphs[sound.start + 1].letter else "")
  } else {
    sound.end == sound.start + 1
      and sound.kind == (if alphabet.vowels.has(letter) { Kind.vowel } else { Kind.consonant })
      and sound.name == letter
  }
}
