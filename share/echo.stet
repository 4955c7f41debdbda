// Whether an answer has the same consonants as its half line, and if not, where they part.
import ./alphabet { Alphabet }
import ./letters
import ./sounds

// What's wrong at the first unmatched sound.
pub type Fault =
  | different(wanted: Text, found: Text)
  | missing(wanted: Text)  // The answer has run out of consonants.
  | extra(found: Text)     // The half line has.

// `at` is how many consonants match before it.
pub data Mismatch { at: Size, fault: Fault }

// Returns none if the answer passes.
pub fn check(half_line: Str, answer: Str, alphabet: Alphabet) -> Mismatch? {
  spec wanted = sounds.consonants(half_line, alphabet)
  spec found = sounds.consonants(answer, alphabet)
  claim (result is none) == (wanted == found)
  claim if result is some(mismatch) { is_first(mismatch, wanted, found) }
  claim if result is some(mismatch) { points_to_first(mismatch.explain(), wanted, found) }

  compare(sounds.consonants(half_line, alphabet), sounds.consonants(answer, alphabet))
}

fn compare(wanted: [Text], found: [Text]) -> Mismatch? {
  claim (result is none) == (wanted == found)
  claim if result is some(mismatch) { is_first(mismatch, wanted, found) }

  for at, sound in wanted {
    heard = found.get(at) else return Mismatch { at, fault: :missing(sound) }
    if heard != sound { return Mismatch { at, fault: :different(sound, heard) } }
  }

  Mismatch { at: wanted.size, fault: :extra(try found.get(wanted.size)) }
}

// Everything before the mismatch agrees, and it names what each half really has there.
spec fn is_first(mismatch: Mismatch, wanted: [Text], found: [Text]) -> Bool {
  at = mismatch.at
  0 <= at <= min(wanted.size, found.size)
    and (every i in 0..at { wanted[i] == found[i] })
    and match mismatch.fault {
      :different(a, b) => wanted.get(at) == a and found.get(at) == b and a != b
      :missing(a) => wanted.get(at) == a and found.size == at
      :extra(b) => wanted.size == at and found.get(at) == b
    }
}

// The sentence counts from 1 to the first place where the halves differ, and names what's there.
pub spec fn points_to_first(sentence: Str, wanted: [Text], found: [Text]) -> Bool {
  any at in 0..=min(wanted.size, found.size) {
    (every i in 0..at { wanted[i] == found[i] })
      and wanted.get(at) != found.get(at)
      and match (wanted.get(at), found.get(at)) {
        (some(a), some(b)) =>
          sentence == "Consonant {at + 1} should be “{a}”, but the answer has “{b}”."
        (some(a), none) => sentence == "Consonant {at + 1}, “{a}”, hasn't been answered yet."
        (none, some(b)) =>
          sentence == "Consonant {at + 1}, “{b}”, is one more than the half line has."
        (none, none) => false
      }
  }
}

// The page shows this while someone types, and the server sends it when it rejects an answer.
pub fn Mismatch.explain(self) -> Text {
  number = @at + 1
  match @fault {
    :different(wanted, found) => {
      "Consonant {number} should be “{wanted}”, but the answer has “{found}”."
    }
    :missing(wanted) => "Consonant {number}, “{wanted}”, hasn't been answered yet."
    :extra(found) => "Consonant {number}, “{found}”, is one more than the half line has."
  }
}

// Answers with the same wording have the same letters and accents, broken in the same places.
pub fn wording(typed: Str) -> Text { letters.words(typed).join(" ") }

// A repeat of the half line has no unmatched sound, so it passes, and is left to the tutor.
pub fn is_repeat(half_line: Str, answer: Str) -> Bool { wording(half_line) == wording(answer) }
