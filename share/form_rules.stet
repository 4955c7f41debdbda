// What the forms ask for, as echo.stet's claims use it.
part of echo

pub spec fn passes(half_line: Str, answer: Str, alphabet: Alphabet, form: Form) -> Bool {
  (wanted, found) = (Half(half_line, alphabet, form), Half(answer, alphabet, form))
  match form {
    :strict => sounds.consonants(half_line, alphabet) == sounds.consonants(answer, alphabet)
    :croes => passes_from(0, wanted, found, alphabet.groups)
    :traws => any start in 0..=found.consonants.size {
      passes_from(start, wanted, found, alphabet.groups)
    }
  }
}

// The halves agree at least until both have reached their endings.
spec fn passes_from(start: Int, wanted: Half, found: Half, groups: [List<Text>]) -> Bool {
  agree(start, max(wanted.ending_at, found.ending_at - start), wanted, found, groups)
}

// The half line's first `count` consonants are answered by the answer's, from `start` on.
spec fn agree(start: Int, count: Int, wanted: Half, found: Half, groups: [List<Text>]) -> Bool {
  0 <= count <= wanted.consonants.size
    and 0 <= start <= found.consonants.size - count
    and every i in 0..count {
      are_alike(wanted.consonants[i], found.consonants[start + i], groups)
    }
}

spec fn are_alike(one: Text, other: Text, groups: [List<Text>]) -> Bool {
  one == other or any group in groups { group.has(one) and group.has(other) }
}

// No start up to `last_start` matches more than `count` consonants, and no later one as many.
spec fn is_closest(
  start: Int,
  count: Int,
  last_start: Int,
  wanted: Half,
  found: Half,
  groups: [List<Text>],
) -> Bool {
  0 <= start <= last_start
    and agree(start, count, wanted, found, groups)
    and (every other in 0..=last_start { not agree(other, count + 1, wanted, found, groups) })
    and (every later in start + 1..=last_start { not agree(later, count, wanted, found, groups) })
}

// The sentence counts from 1 to the first place where the halves differ, and names what's there.
pub spec fn points_to_first(
  sentence: Str,
  half_line: Str,
  answer: Str,
  alphabet: Alphabet,
  form: Form,
) -> Bool {
  (wanted, found) = (Half(half_line, alphabet, form), Half(answer, alphabet, form))
  groups: [List<Text>] = if form is :strict { [] } else { alphabet.groups }
  last_start = if form is :traws { found.consonants.size } else { 0 }
  any start in 0..=last_start {
    any at in 0..=wanted.consonants.size {
      is_closest(start, at, last_start, wanted, found, groups)
        and names(sentence, at, wanted.consonants.get(at), found.consonants.get(start + at))
    }
  }
}

spec fn names(sentence: Str, at: Int, wanted: Text?, found: Text?) -> Bool {
  match (wanted, found) {
    (some(a), some(b)) =>
      sentence == "Consonant {at + 1} should be “{a}”, but the answer has “{b}”."
    (some(a), none) => sentence == "Consonant {at + 1}, “{a}”, hasn't been answered yet."
    (none, some(b)) => sentence == "Consonant {at + 1}, “{b}”, is one more than the half line has."
    (none, none) => false
  }
}
