import ./alphabet { welsh }

fn mistake(vowels: List<Text>, pairs: List<Text>) -> Text {
  _ = SoundLists { vowels, pairs }.to_alphabet() catch e { return e.message }
  "none"
}

test "an alphabet is read back from its own lists" { expect lists_of(welsh).to_alphabet() == welsh }

test "capitals, accents and repeats are dropped" {
  typed = SoundLists { vowels: ["A e", "â", "Ŵ"], pairs: ["LL", "ll sw"] }
  expect lists_of(typed.to_alphabet())
    == SoundLists { vowels: ["a", "e", "w"], pairs: ["ll", "sw"] }
}

test "each mistake is named" {
  expect mistake(["a"], []) == "none"
  expect mistake([" "], ["ll"]) == "List at least one vowel."
  expect mistake(["a", "ei"], []) == "A vowel is one letter, and “ei” isn't."
  expect mistake(["a", "3"], []) == "A vowel is one letter, and “3” isn't."
  expect mistake(["a"], ["ngh"]) == "A pair is two letters, and “ngh” isn't."
  expect mistake(["a"], ["l-l"]) == "A pair is two letters, and “l-l” isn't."
  expect mistake(["a", "e"], ["ae"]) == "“ae” is two vowels, so it can't count as a consonant."
}

test "one entry can't smuggle in too many" {
  pairs = ["b", "c", "d"].map(first => {
    "abcdefghijklmnopqrstuvwxyz".chars.list().map(second => "{first}{second}").join(" ")
  })

  expect mistake(["a"], pairs) == "List up to 60 vowels and 60 pairs."
}

test "a huge list is refused, even if it only repeats itself" {
  huge: List<Text> = each(List.filled(61, "a"), ["a ".repeat(101)])
  expect mistake(huge, []) == "List up to 60 vowels and 60 pairs."
  expect mistake(["a"], huge) == "List up to 60 vowels and 60 pairs."
}
