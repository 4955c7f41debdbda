// Turns what someone typed into the characters that a reader sees, and says which letter each is.
import unicode

// `letter` is in lower case and has no accent. It's none for a space, a digit or punctuation.
pub data Glyph { shown: Text, letter: Text? }

pub fn glyphs(typed: Str) -> List<Glyph> {
  // So one letter can never pass for a pair.
  claim every glyph in result {
    if glyph.letter is some(name) { name.char_count() == 1 }
  }

  var found = List<Glyph>()
  for cluster in unicode.graphemes(tidy(typed)) {
    // Unicode joins a few signs to the letter after them, which would hide it or split its pair.
    var shown = ""
    for char in cluster.chars {
      if not shown.is_empty() and is_letter(char) { found.push(glyph_of(replace(edit shown, ""))) }
      shown.push_char(char)
    }

    found.push(glyph_of(shown))
  }

  found
}

fn glyph_of(take shown: Text) -> Glyph { Glyph { letter: letter(shown), shown } }

// The words in lower case, with their accents but no punctuation.
pub fn words(typed: Str) -> List<Text> {
  kept = glyphs(typed).map(glyph => if glyph.letter is none { " " } else { glyph.shown })

  // The accents are taken off and put back, since a few letters have no accented capital.
  var spelled = ""
  for char in unicode.nfd(kept.join("")).chars { spelled.push_char(lower(char)) }
  unicode.words(unicode.nfc(spelled)).map(word => Text(word))
}

// Anything that can't be seen is dropped, or it could be slipped in to split a pair. NFKC opens the
// ligature for ff, which often comes with text that's pasted from a book.
pub fn tidy(typed: Str) -> Text {
  var visible = ""
  for char in typed.chars {
    if not is_invisible(char) { visible.push_char(char) }
  }

  unicode.words(unicode.nfkc(visible)).join(" ")
}

fn is_invisible(char: Char) -> Bool {
  // Unicode doesn't call these ignorable, but a browser draws nothing for them. They're the marks
  // around a gloss, and the placeholder for a picture.
  if char is '\u{fff9}'..='\u{fffc}' { return true }
  unicode.is_default_ignorable(char) or (unicode.category(char) is :control and not char.is_space())
}

fn letter(shown: Str) -> Text? {
  claim if result is some(name) { name.char_count() == 1 }

  for base in unicode.nfd(shown).chars {
    return if is_letter(base) { "{lower(base)}" } else { none }
  }

  none
}

// This goes by way of the capital, which small letters such as σ and ς share.
fn lower(char: Char) -> Char {
  if is_letter(char) { unicode.lower_char(unicode.upper_char(char)) } else { char }
}

// Some keyboards write an apostrophe as a "modifier letter", which has no sound.
fn is_letter(char: Char) -> Bool {
  unicode.is_letter(char) and unicode.category(char) is not :modifier_letter
}

expect words("  Dŵr-oer,  a’r TÂN! 42") == ["dŵr", "oer", "a", "r", "tân"]
expect words("dw\u{302}r a\u{2bc}r") == ["dŵr", "a", "r"]
expect words("l\u{200b}l d\u{ad}d \u{fb00} c\u{1}h") == ["ll", "dd", "ff", "ch"]
expect tidy(" Y\u{202e}  dw\u{302}r\n") == "Y dŵr"
expect glyphs("Ŵ-â").map(glyph => glyph.letter) == [some("w"), none, some("a")]
expect glyphs("").is_empty()
