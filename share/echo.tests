import ./alphabet { welsh }

fn verdict(half_line: Str, answer: Str) -> Text {
  check(half_line, answer, welsh)?.explain() else "passes"
}

test "the vowels and the breaks between words are free" {
  expect verdict("Gardd y llan", "gwyrdd y llwyn") == "passes"
  expect verdict("Bore oer", "bwrw eira!") == "passes"
  expect verdict("Cân y môr", "acen Mair") == "passes"
}

test "a rejection points to the first unmatched sound, and not a later one" {
  expect verdict("Gardd y llan", "gwaed y môr")
    == "Consonant 2 should be “r”, but the answer has “d”."
  expect verdict("Cân y môr", "can rym") == "Consonant 3 should be “m”, but the answer has “r”."
}

test "half of a pair doesn't answer it, and nor do both halves apart" {
  expect verdict("allan", each("alun", "al lan", "al-lan"))
    == "Consonant 1 should be “ll”, but the answer has “l”."
  expect verdict("ad-dal", "addo'l") == "Consonant 1 should be “d”, but the answer has “dd”."
}

test "an answer that's too short or too long is told where" {
  expect verdict("Gardd y llan", "gwyrdd") == "Consonant 4, “ll”, hasn't been answered yet."
  expect verdict("Gardd y llan", each("", " ", "a"))
    == "Consonant 1, “g”, hasn't been answered yet."
  expect verdict("Bore oer", "bwrw eira mawr")
    == "Consonant 4, “m”, is one more than the half line has."
}
