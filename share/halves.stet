// What a form hears in half a line: which consonants count, and where its ending begins.
import ./alphabet { Alphabet }
import ./round_terms { Form }
import ./sounds { Sound }

// `consonants` leaves out the silent ones. Those from `ending_at` on are the ending.
pub data Half { consonants: List<Text>, ending_at: Size } where ending_at <= consonants.size

pub fn Half.new(typed: Str, alphabet: Alphabet, form: Form) -> Half {
  // The sounds are read first and then silenced, so every form has the same whole pairs.
  spec written = sounds.consonants(typed, alphabet)
  claim if form is :strict {
    result.consonants == written and result.ending_at == written.size
  } else {
    result.consonants == written.filter(name => not alphabet.silent.has(name))
      and has_ending(
        sounds.read(typed, alphabet),
        result.consonants.size - result.ending_at,
        alphabet,
      )
  }

  half_of(sounds.read(typed, alphabet), alphabet, form)
}

fn half_of(all: [Sound], alphabet: Alphabet, form: Form) -> Half {
  spec written = sounds.consonant_names(all)
  claim if form is :strict {
    result.consonants == written and result.ending_at == written.size
  }

  claim if form is not :strict {
    result.consonants == written.filter(name => not alphabet.silent.has(name))
  }

  claim if form is not :strict {
    has_ending(all, result.consonants.size - result.ending_at, alphabet)
  }

  last_vowel = all.find_last_where(sound => sound.kind is :vowel)
  cut = if form is not :strict and last_vowel is some(at) { at + 1 } else { all.size }
  (body, ending) = (heard(all[..cut], alphabet, form), heard(all[cut..], alphabet, form))
  Half { ending_at: body.size, consonants: body + ending }
}

// `size` consonants that aren't silent follow the last vowel. With no vowel, there's no ending.
spec fn has_ending(all: [Sound], size: Int, alphabet: Alphabet) -> Bool {
  if every sound in all { sound.kind is not :vowel } { return size == 0 }
  every at in 0..all.size {
    if all[at].kind is :vowel and every i in at + 1..all.size { all[i].kind is not :vowel } {
      size == sounds.consonant_names(all[at + 1..]).count(name => not alphabet.silent.has(name))
    }
  }
}

fn heard(some_sounds: [Sound], alphabet: Alphabet, form: Form) -> List<Text> {
  spec written = sounds.consonant_names(some_sounds)
  claim if form is not :strict {
    result == written.filter(name => not alphabet.silent.has(name))
      and result.size == written.count(name => not alphabet.silent.has(name))
  }

  names = some_sounds.filter(sound => sound.kind is :consonant).map(sound => sound.name)
  names.filter(name => not is_silent(name, alphabet, form))
}

pub fn is_silent(name: Text, alphabet: Alphabet, form: Form) -> Bool {
  form is not :strict and alphabet.silent.has(name)
}

// The consonants that every answer has to echo.
pub fn to_answer(half_line: Str, alphabet: Alphabet, form: Form) -> List<Text> {
  claim if Half(half_line, alphabet, form) returns whole {
    result == whole.consonants[..whole.ending_at]
  }

  claim if form is :strict { result == sounds.consonants(half_line, alphabet) }
  claim if sounds.consonants(half_line, alphabet).is_empty() { result.is_empty() }

  half = Half(half_line, alphabet, form)
  half.consonants[..half.ending_at]
}

// Says why a half line can't be set, or returns none if it can. The board and the desk each have
// their own words for one with no consonant at all.
pub fn why_refused(half_line: Str, alphabet: Alphabet, form: Form, if_no_consonant: Str) -> Text? {
  claim (result is none) == not to_answer(half_line, alphabet, form).is_empty()

  if not to_answer(half_line, alphabet, form).is_empty() { return none }
  if sounds.consonants(half_line, alphabet).is_empty() { return Text(if_no_consonant) }
  "{form.label} would leave nothing to answer, since this half line's consonants are all silent or "
    + "in its ending, after its last vowel."
}
