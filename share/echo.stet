// Whether an answer echoes its half line in some form, and if not, where they part.
part form_rules

import ./alphabet { Alphabet }
import ./halves { Half }
import ./letters
import ./round_terms { Form }
import ./sounds

// What's wrong at the first unmatched sound.
pub type Fault =
  | different(wanted: Text, found: Text)
  | missing(wanted: Text)  // The answer has run out of consonants.
  | extra(found: Text)     // The half line has.

// `at` is how many consonants match before it.
pub data Mismatch { at: Size, fault: Fault }

// The answer passes over some consonants, and then `matched` of them echo the half line's first.
// Silent ones are in neither count. `mismatch` is none if the answer passes.
pub data Alignment { passed_over: Size, matched: Size, mismatch: Mismatch? }

// Returns none if the answer passes.
pub fn check(half_line: Str, answer: Str, alphabet: Alphabet, form: Form) -> Mismatch? {
  claim (result is none) == passes(half_line, answer, alphabet, form)
  claim if result is some(mismatch) {
    points_to_first(mismatch.explain(), half_line, answer, alphabet, form)
  }

  align(half_line, answer, alphabet, form).mismatch
}

pub fn align(half_line: Str, answer: Str, alphabet: Alphabet, form: Form) -> Alignment {
  claim (result.mismatch is none) == passes(half_line, answer, alphabet, form)
  claim is_best(
    result,
    last_start(Half(answer, alphabet, form), form),
    Half(half_line, alphabet, form),
    Half(answer, alphabet, form),
    groups_in(alphabet, form),
  )

  (wanted, found) = (Half(half_line, alphabet, form), Half(answer, alphabet, form))
  match form {
    :strict => align_from(0, wanted, found, [])
    :croes => align_from(0, wanted, found, alphabet.groups)
    :traws => align_from_best_start(wanted, found, alphabet.groups)
  }
}

// That's the earliest that passes, or else the latest of those that match the most.
fn align_from_best_start(wanted: Half, found: Half, groups: [List<Text>]) -> Alignment {
  claim is_best(result, found.consonants.size, wanted, found, groups)

  var best = align_from(0, wanted, found, groups)
  for start in 1..=found.consonants.size {
    invariant is_best(best, start - 1, wanted, found, groups)

    if best.mismatch is none { return best }
    tried = align_from(start, wanted, found, groups)
    if tried.mismatch is none or tried.matched >= best.matched { best = tried }
  }

  best
}

fn align_from(start: Size, wanted: Half, found: Half, groups: [List<Text>]) -> Alignment {
  require start <= found.consonants.size
  claim result.passed_over == start and is_aligned(result, wanted, found, groups)

  (top, bottom) = (wanted.consonants[..], found.consonants[start..])
  var at: Size = 0
  while at < min(top.size, bottom.size) and echoes(top[at], bottom[at], groups) { at += 1 }

  var aligned = Alignment { passed_over: start, matched: at, mismatch: none }
  if at < wanted.ending_at or start + at < found.ending_at {
    aligned.mismatch = Mismatch { at, fault: fault_at(at, top, bottom) }
  }

  aligned
}

fn echoes(wanted: Text, found: Text, groups: [List<Text>]) -> Bool {
  wanted == found or groups.any(group => group.has(wanted) and group.has(found))
}

fn fault_at(at: Size, wanted: [Text], found: [Text]) -> Fault {
  require at < max(wanted.size, found.size)

  if at >= found.size { return :missing(wanted[at]) }
  if at >= wanted.size { :extra(found[at]) } else { :different(wanted[at], found[at]) }
}

// What an answer that passes Croes or Traws passes as.
pub fn Alignment.passes_as(self) -> Form {
  if @passed_over == 0 { :croes } else { :traws }
}

// The page shows this while someone types, and the server sends it when it rejects an answer.
pub fn Mismatch.explain(self) -> Text {
  number = @at + 1
  match @fault {
    :different(wanted, found) => {
      "Consonant {number} should be “{wanted}”, but the answer has “{found}”."
    }
    :missing(wanted) => "Consonant {number}, “{wanted}”, hasn't been answered yet."
    :extra(found) => "Consonant {number}, “{found}”, is one more than the half line has."
  }
}

// Answers with the same wording have the same letters and accents, broken in the same places.
pub fn wording(typed: Str) -> Text { letters.words(typed).join(" ") }

// A repeat of the half line has no unmatched sound, so it passes, and is left to the tutor.
pub fn is_repeat(half_line: Str, answer: Str) -> Bool { wording(half_line) == wording(answer) }
