// Proofs that a pair is never split in the consonants that are compared. They're about
// `consonants_in`, which `consonants` is proved to equal.
part of sounds

// Where a pair stands, it's heard whole, between the consonants before it and those after it. The
// exception is one whose first letter could end another pair, as in "lll".
pub proof fn pair_is_heard_whole(glyphs: [Glyph], at: Int, alphabet: Alphabet) {
  require is_pair_at(glyphs, at, alphabet) and not is_pair_at(glyphs, at - 1, alphabet)
  decreases at
  claim consonants_in(glyphs, alphabet)
    == consonants_in(glyphs[..at], alphabet)
      + [spelling_at(glyphs, at)]
      + consonants_in(glyphs[at + 2..], alphabet)

  if at > 0 {
    step = if is_pair_at(glyphs, 0, alphabet) { 2 } else { 1 }
    pair_is_heard_whole(glyphs[step..], at - step, alphabet)
  }
}

// A consonant is one letter, or else a pair whose letters are side by side. So neither one l, nor
// two that are apart, can answer ll.
pub proof fn pair_is_heard_only_where_written(glyphs: [Glyph], name: Text, alphabet: Alphabet) {
  require consonants_in(glyphs, alphabet).has(name)
  claim any at in 0..glyphs.size { is_written_at(glyphs, at, name, alphabet) }

  step = if is_pair_at(glyphs, 0, alphabet) { 2 } else { 1 }
  if not is_written_at(glyphs, 0, name, alphabet) {
    pair_is_heard_only_where_written(glyphs[step..], name, alphabet)
    prove every at in 0..glyphs.size - step {
      if is_written_at(glyphs[step..], at, name, alphabet) {
        is_written_at(glyphs, at + step, name, alphabet)
      }
    }
  }
}

spec fn is_written_at(glyphs: [Glyph], at: Int, name: Text, alphabet: Alphabet) -> Bool {
  if is_pair_at(glyphs, at, alphabet) {
    name == spelling_at(glyphs, at)
  } else {
    glyphs.get(at)?.letter == name
  }
}

spec fn spelling_at(glyphs: [Glyph], at: Int) -> Text {
  (glyphs.get(at)?.letter else "") + (glyphs.get(at + 1)?.letter else "")
}
