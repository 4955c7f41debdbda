// An alphabet as a tutor types it, and what can be wrong with that.
import unicode
import ./alphabet { Alphabet, Pair }
import ./letters

// These hold whatever was typed, so that a form can show it while it's being put right. A group is
// one entry, with spaces between its consonants.
pub data SoundLists {
  vowels: List<Text>,
  pairs: List<Text>,
  groups: List<Text> = [],
  silent: List<Text> = [],
}

// The most vowels, pairs, grouped consonants or silent ones. The claims have their own copy of it.
const most_in_a_list = 60

// Anything longer is refused unread, since spelling it out would take a lot of memory.
const most_bytes = 200

pub data Mistake { message: Text }

pub fn lists_of(alphabet: Alphabet) -> SoundLists {
  SoundLists {
    vowels: alphabet.vowels,
    pairs: alphabet.pairs.map(pair => pair.spelling()),
    groups: alphabet.groups.map(group => group.join(" ")),
    silent: alphabet.silent,
  }
}

// Capitals, accents and repeats are dropped, and an entry may hold several with spaces between.
pub fn SoundLists.to_alphabet(self) -> Alphabet fails Mistake {
  claim if succeeds {
    can_be_groups(result.groups, result) and can_be_silent(result.silent, result)
  }

  if is_too_long(@vowels) or is_too_long(@pairs) { fail too_many }
  var read = Alphabet { vowels: [], pairs: [] }
  for word in unicode.words(@vowels.join(" ")) {
    [vowel] = spelling(word)
      else fail Mistake { message: "A vowel is one letter, and “{word}” isn't." }
    if not read.vowels.has(vowel) { read.vowels.push(vowel) }
  }

  if read.vowels.is_empty() { fail Mistake { message: "List at least one vowel." } }
  for word in unicode.words(@pairs.join(" ")) {
    pair = to_pair(word, read.vowels)
    if not read.pairs.has(pair) { read.pairs.push(pair) }
  }

  if max(read.vowels.size, read.pairs.size) > most_in_a_list { fail too_many }
  read.groups = to_groups(@groups, read)
  read.silent = to_silent(@silent, read)
  read
}

const too_many = Mistake {
  message: "List up to {most_in_a_list} vowels and {most_in_a_list} pairs.",
}

// This is tested first, so that a huge list costs the server nothing.
fn is_too_long(entries: [Text]) -> Bool {
  entries.size > most_in_a_list or entries.any(it => it.size > most_bytes)
}

fn to_pair(word: Str, vowels: [Text]) -> Pair {
  [first, second] = spelling(word)
    else fail Mistake { message: "A pair is two letters, and “{word}” isn't." }
  if vowels.has(first) and vowels.has(second) {
    fail Mistake { message: "“{word}” is two vowels, so it can't count as a consonant." }
  }

  Pair { first, second }
}

fn to_groups(entries: [Text], alphabet: Alphabet) -> List<List<Text>> {
  claim if succeeds { can_be_groups(result, alphabet) }

  // `grouped` counts the consonants so far. Summing the groups instead would leave an overflow
  // guard, which stops a release (test/shared_guards.sh).
  var groups = List<List<Text>>(), grouped = 0
  for entry in entries {
    invariant can_be_groups(groups, alphabet)
    invariant grouped == groups.sum(it => it.size)

    group = to_consonants(entry, alphabet, place: "in the group “{entry}”")
    if group.size < 2 {
      fail Mistake { message: "The group “{entry}” needs two or more consonants." }
    }

    for name in group {
      if group_with(name, groups) is some(other) {
        fail Mistake { message: "“{name}” can't be in two groups, “{other}” and “{entry}”." }
      }
    }

    if grouped > most_in_a_list - group.size { fail too_many_consonants }
    grouped += group.size
    groups.push(group)
  }

  groups
}

fn to_silent(entries: [Text], alphabet: Alphabet) -> List<Text> {
  claim if succeeds { can_be_silent(result, alphabet) }

  silent = to_consonants(entries.join(" "), alphabet, place: "silent")
  for name in silent {
    if group_with(name, alphabet.groups) is some(group) {
      fail Mistake { message: "“{name}” can't be both silent and in the group “{group}”." }
    }
  }

  silent
}

const too_many_consonants = Mistake {
  message: "List up to {most_in_a_list} consonants in the groups, and {most_in_a_list} silent ones.",
}

// `place` is where the tutor put them, as a message would say it.
fn to_consonants(typed: Str, alphabet: Alphabet, place: Str) -> List<Text> {
  claim if succeeds { result.size <= 60 and are_consonants(result, alphabet) }

  var names = List<Text>()
  for word in unicode.words(typed) {
    name = to_consonant(word, alphabet)
      else fail Mistake { message: "“{word}” isn't one consonant, so it can't be {place}." }
    if not names.has(name) { names.push(name) }
    if names.size > most_in_a_list { fail too_many_consonants }
  }

  names
}

fn to_consonant(word: Str, alphabet: Alphabet) -> Text? {
  if word.size > most_bytes { return none }
  match spelling(word) {
    [letter] if not alphabet.vowels.has(letter) => letter
    [first, second] if alphabet.pairs.has(Pair { first, second }) => first + second
    else => none
  }
}

fn group_with(name: Text, groups: [List<Text>]) -> Text? {
  groups.first_where(group => group.has(name))?.join(" ")
}

// This is empty if there's anything but letters in the word.
fn spelling(word: Str) -> List<Text> {
  glyphs = letters.glyphs(word)
  if glyphs.any(glyph => glyph.letter is none) { return [] }
  glyphs.filter_map(glyph => glyph.letter)
}

// ## What the claims mean

spec fn can_be_groups(groups: [List<Text>], alphabet: Alphabet) -> Bool {
  groups.sum(group => group.size) <= 60
    and (every group in groups { group.size >= 2 and are_consonants(group, alphabet) })
    and every j in 0..groups.size {
      every i in 0..j {
        every name in groups[j] { not groups[i].has(name) }
      }
    }
}

spec fn can_be_silent(names: [Text], alphabet: Alphabet) -> Bool {
  names.size <= 60 and are_consonants(names, alphabet) and every name in names {
    every group in alphabet.groups { not group.has(name) }
  }
}

// Each is there once, and is a pair or else one character that isn't a vowel.
spec fn are_consonants(names: [Text], alphabet: Alphabet) -> Bool {
  (every j in 0..names.size {
    every i in 0..j { names[i] != names[j] }
  })
    and every name in names {
      (name.char_count() == 1 and not alphabet.vowels.has(name))
        or any pair in alphabet.pairs { name == pair.first + pair.second }
    }
}
