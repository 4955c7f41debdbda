// What a tutor lists: the vowels, the pairs of letters that count as one consonant, the groups of
// consonants that answer each other, and the silent ones.

pub data Pair { first: Text, second: Text }

pub fn Pair.spelling(self) -> Text { @first + @second }

// Every letter that isn't a vowel is a consonant. The Strict form ignores `groups` and `silent`.
pub data Alphabet {
  vowels: List<Text>,
  pairs: List<Pair>,
  groups: List<List<Text>> = [],
  silent: List<Text> = [],
}

pub const welsh = Alphabet {
  vowels: ["a", "e", "i", "o", "u", "w", "y"],
  pairs: [
    Pair { first: "c", second: "h" },
    Pair { first: "d", second: "d" },
    Pair { first: "f", second: "f" },
    Pair { first: "n", second: "g" },
    Pair { first: "l", second: "l" },
    Pair { first: "p", second: "h" },
    Pair { first: "r", second: "h" },
    Pair { first: "t", second: "h" },
  ],
  groups: [["ff", "ph"], ["r", "rh"]],
  silent: ["h"],
}
