// What the forms ask for, as echo.stet's claims use it.
part of echo

pub spec fn passes(half_line: Str, answer: Str, alphabet: Alphabet, form: Form) -> Bool {
  (wanted, found) = (Half(half_line, alphabet, form), Half(answer, alphabet, form))
  match form {
    :strict => sounds.consonants(half_line, alphabet) == sounds.consonants(answer, alphabet)
    :croes => passes_from(0, wanted, found, alphabet.groups)
    :traws => any start in 0..=found.consonants.size {
      passes_from(start, wanted, found, alphabet.groups)
    }
  }
}

// The halves agree at least until both have reached their endings.
spec fn passes_from(start: Int, wanted: Half, found: Half, groups: [List<Text>]) -> Bool {
  agree(start, max(wanted.ending_at, found.ending_at - start), wanted, found, groups)
}

// The half line's first `count` consonants are answered by the answer's, from `start` on.
spec fn agree(start: Int, count: Int, wanted: Half, found: Half, groups: [List<Text>]) -> Bool {
  0 <= count <= wanted.consonants.size
    and 0 <= start <= found.consonants.size - count
    and every i in 0..count {
      are_alike(wanted.consonants[i], found.consonants[start + i], groups)
    }
}

spec fn are_alike(one: Text, other: Text, groups: [List<Text>]) -> Bool {
  one == other or any group in groups { group.has(one) and group.has(other) }
}

spec fn groups_in(alphabet: Alphabet, form: Form) -> [List<Text>] {
  if form is :strict { [] } else { alphabet.groups }
}

// The most consonants that an answer may pass over.
spec fn last_start(found: Half, form: Form) -> Int {
  if form is :traws { found.consonants.size } else { 0 }
}

// No start up to `last` matches more than `count` consonants, and no later one as many.
spec fn is_closest(
  start: Int,
  count: Int,
  last: Int,
  wanted: Half,
  found: Half,
  groups: [List<Text>],
) -> Bool {
  0 <= start <= last
    and agree(start, count, wanted, found, groups)
    and (every other in 0..=last { not agree(other, count + 1, wanted, found, groups) })
    and (every later in start + 1..=last { not agree(later, count, wanted, found, groups) })
}

// The match goes as far as it can from its start. If that doesn't pass, the mismatch is where it
// stops, and names what each half has there.
spec fn is_aligned(aligned: Alignment, wanted: Half, found: Half, groups: [List<Text>]) -> Bool {
  (start, count) = (aligned.passed_over, aligned.matched)
  agree(start, count, wanted, found, groups)
    and not agree(start, count + 1, wanted, found, groups)
    and (aligned.mismatch is none) == passes_from(start, wanted, found, groups)
    and if aligned.mismatch is some(mismatch) {
      (above, below) = (wanted.consonants.get(count), found.consonants.get(start + count))
      mismatch.at == count and match mismatch.fault {
        :different(a, b) => above == a and below == b
        :missing(a) => above == a and below is none
        :extra(b) => above is none and below == b
      }
    }
}

// Of the starts up to `last`, it's from the earliest that passes, or else from the closest.
spec fn is_best(
  aligned: Alignment,
  last: Int,
  wanted: Half,
  found: Half,
  groups: [List<Text>],
) -> Bool {
  start = aligned.passed_over
  start <= last
    and is_aligned(aligned, wanted, found, groups)
    and if aligned.mismatch is none {
      every earlier in 0..start { not passes_from(earlier, wanted, found, groups) }
    } else {
      (every other in 0..=last { not passes_from(other, wanted, found, groups) })
        and is_closest(start, aligned.matched, last, wanted, found, groups)
    }
}

// The sentence counts from 1 to the first place where the halves differ, and names what's there.
pub spec fn points_to_first(
  sentence: Str,
  half_line: Str,
  answer: Str,
  alphabet: Alphabet,
  form: Form,
) -> Bool {
  (wanted, found) = (Half(half_line, alphabet, form), Half(answer, alphabet, form))
  last = last_start(found, form)
  any start in 0..=last {
    any at in 0..=wanted.consonants.size {
      is_closest(start, at, last, wanted, found, groups_in(alphabet, form))
        and names(sentence, at, wanted.consonants.get(at), found.consonants.get(start + at))
    }
  }
}

spec fn names(sentence: Str, at: Int, wanted: Text?, found: Text?) -> Bool {
  match (wanted, found) {
    (some(a), some(b)) =>
      sentence == "Consonant {at + 1} should be “{a}”, but the answer has “{b}”."
    (some(a), none) => sentence == "Consonant {at + 1}, “{a}”, hasn't been answered yet."
    (none, some(b)) => sentence == "Consonant {at + 1}, “{b}”, is one more than the half line has."
    (none, none) => false
  }
}

// ## What follows from that
// A proof can't take it for granted that a text can be read, since a list has a greatest size.

pub proof fn each_form_passes_what_the_last_does(half_line: Str, answer: Str, alphabet: Alphabet) {
  require every form: Form {
    can_be_read(half_line, alphabet, form) and can_be_read(answer, alphabet, form)
  }

  claim if passes(half_line, answer, alphabet, :strict) {
    passes(half_line, answer, alphabet, :croes)
  }

  claim if passes(half_line, answer, alphabet, :croes) {
    passes(half_line, answer, alphabet, :traws)
  }

  // Croes and Traws hear the same in each half.
  prove Half(half_line, alphabet, :croes) == Half(half_line, alphabet, :traws)
  prove Half(answer, alphabet, :croes) == Half(answer, alphabet, :traws)
}

// However much a form lets off, nobody passes without echoing each consonant that the setter was
// shown.
pub proof fn no_free_pass(half_line: Str, answer: Str, alphabet: Alphabet, form: Form) {
  require can_be_read(half_line, alphabet, form), can_be_read(answer, alphabet, form)
  require passes(half_line, answer, alphabet, form)
  claim every name in halves.to_answer(half_line, alphabet, form) {
    any echo in sounds.consonants(answer, alphabet) { are_alike(name, echo, alphabet.groups) }
  }

  (wanted, found) = (Half(half_line, alphabet, form), Half(answer, alphabet, form))
  prove every echo in found.consonants { sounds.consonants(answer, alphabet).has(echo) }
  prove every i in 0..wanted.ending_at {
    any echo in found.consonants { are_alike(wanted.consonants[i], echo, alphabet.groups) }
  }
}

spec fn can_be_read(typed: Str, alphabet: Alphabet, form: Form) -> Bool {
  sounds.consonants(typed, alphabet) returns _ and Half(typed, alphabet, form) returns _
}
