import ./alphabet { welsh }

fn mistake(vowels: List<Text>, pairs: List<Text>) -> Text {
  _ = SoundLists { vowels, pairs }.to_alphabet() catch e { return e.message }
  "none"
}

test "an alphabet is read back from its own lists" { expect lists_of(welsh).to_alphabet() == welsh }

test "capitals, accents and repeats are dropped" {
  typed = SoundLists { vowels: ["A e", "â", "Ŵ"], pairs: ["LL", "ll sw"] }
  expect lists_of(typed.to_alphabet())
    == SoundLists { vowels: ["a", "e", "w"], pairs: ["ll", "sw"] }
}

test "each mistake is named" {
  expect mistake(["a"], []) == "none"
  expect mistake([" "], ["ll"]) == "List at least one vowel."
  expect mistake(["a", "ei"], []) == "A vowel is one letter, and “ei” isn't."
  expect mistake(["a", "3"], []) == "A vowel is one letter, and “3” isn't."
  expect mistake(["a"], ["ngh"]) == "A pair is two letters, and “ngh” isn't."
  expect mistake(["a"], ["l-l"]) == "A pair is two letters, and “l-l” isn't."
  expect mistake(["a", "e"], ["ae"]) == "“ae” is two vowels, so it can't count as a consonant."
}

test "one entry can't smuggle in too many" {
  pairs = ["b", "c", "d"].map(first => {
    "abcdefghijklmnopqrstuvwxyz".chars.list().map(second => "{first}{second}").join(" ")
  })

  expect mistake(["a"], pairs) == "List up to 60 vowels and 60 pairs."
}

test "a huge list is refused, even if it only repeats itself" {
  huge: List<Text> = each(List.filled(61, "a"), ["a ".repeat(101)])
  expect mistake(huge, []) == "List up to 60 vowels and 60 pairs."
  expect mistake(["a"], huge) == "List up to 60 vowels and 60 pairs."
}

// ## Groups and silent consonants

fn with_welsh(groups: List<Text>, silent: List<Text>) -> Alphabet {
  SoundLists { ..lists_of(welsh), groups, silent }.to_alphabet()
}

fn refusal(groups: List<Text>, silent: List<Text>) -> Text {
  _ = with_welsh(groups, silent) catch e { return e.message }
  "none"
}

test "capitals, accents and repeats are dropped from a group and from the silent ones" {
  read = with_welsh(["FF  ph ff", "Ñ m n"], ["H", "ĥ th", "h"])
  expect read.groups == [["ff", "ph"], ["n", "m"]] and read.silent == ["h", "th"]
}

test "a group needs two different consonants, and no consonant has two places" {
  expect refusal([], []) == "none"
  expect refusal(["m M"], []) == "The group “m M” needs two or more consonants."
  expect refusal(["m a"], []) == "“a” isn't one consonant, so it can't be in the group “m a”."
  expect refusal([], ["l-l"]) == "“l-l” isn't one consonant, so it can't be silent."
  expect refusal(["m n", "m n"], []) == "“m” can't be in two groups, “m n” and “m n”."
  expect refusal(["m n"], ["h", "Ñ"]) == "“n” can't be both silent and in the group “m n”."
}

test "an entry is read with the vowels and pairs that are saved with it" {
  lists = SoundLists { vowels: ["a", "i"], pairs: ["si"], groups: ["s si"], silent: ["w"] }
  expect lists_of(lists.to_alphabet()) == lists
}

// These are Chinese characters, each of which is a letter of three bytes.
fn many_consonants(from: Int, count: Size) -> List<Text> {
  List.filled_by(count, i => "{Char.of(0x4e00 + from + i) else never}")
}

test "each list can have 60 consonants, however they're entered, and repeats don't count" {
  (sixty, others) = (many_consonants(0, 60), many_consonants(100, 60))
  groups = sixty.chunks(each(2, 60)).map(group => group.join(" ") + " " + group[0])
  full = with_welsh(groups, others + others)
  expect full.groups.flat_map(group => group) == sixty and full.silent == others

  too_many = "List up to 60 consonants in the groups, and 60 silent ones."
  expect refusal([groups[0] + " m"] + groups[1..], []) == too_many
  expect refusal([], others + ["m"]) == too_many
}

test "a huge word is refused without being spelled out" {
  huge = "\u{fdfa}".repeat(600_000)  // Each of these stands for 18 characters.
  expect refusal([], [huge]) == "“{huge}” isn't one consonant, so it can't be silent."
}
