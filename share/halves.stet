// What a form hears in half a line: which consonants count, and where its ending begins.
import ./alphabet { Alphabet }
import ./round_terms { Form }
import ./sounds { Sound }

// `consonants` leaves out the silent ones. Those from `ending_at` on are the ending.
pub data Half { consonants: List<Text>, ending_at: Size } where ending_at <= consonants.size

pub fn Half.new(typed: Str, alphabet: Alphabet, form: Form) -> Half {
  all = sounds.read(typed, alphabet)
  last_vowel = all.find_last_where(sound => sound.kind is :vowel)
  cut = if form is :strict { all.size } else { last_vowel else all.size }
  before = heard(all[..cut], alphabet, form)
  Half { ending_at: before.size, consonants: before + heard(all[cut..], alphabet, form) }
}

fn heard(some_sounds: [Sound], alphabet: Alphabet, form: Form) -> List<Text> {
  names = some_sounds.filter(sound => sound.kind is :consonant).map(sound => sound.name)
  names.filter(name => not is_silent(name, alphabet, form))
}

pub fn is_silent(name: Text, alphabet: Alphabet, form: Form) -> Bool {
  form is not :strict and alphabet.silent.has(name)
}

// The consonants that every answer has to echo.
pub fn to_answer(half_line: Str, alphabet: Alphabet, form: Form) -> List<Text> {
  half = Half(half_line, alphabet, form)
  half.consonants[..half.ending_at]
}

// For a half line that has consonants, but none to answer.
pub fn all_free(form: Form) -> Text {
  "{form.label} would leave nothing to answer, since this half line's consonants are all silent or in its ending, after its last vowel."
}
