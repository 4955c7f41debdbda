// What a tutor lists: the vowels, and the pairs of letters that count as one consonant.

pub data Pair { first: Text, second: Text }

pub fn Pair.spelling(self) -> Text { @first + @second }

// Every letter that isn't a vowel is a consonant.
pub data Alphabet { vowels: List<Text>, pairs: List<Pair> }

pub const welsh = Alphabet {
  vowels: ["a", "e", "i", "o", "u", "w", "y"],
  pairs: [
    Pair { first: "c", second: "h" },
    Pair { first: "d", second: "d" },
    Pair { first: "f", second: "f" },
    Pair { first: "n", second: "g" },
    Pair { first: "l", second: "l" },
    Pair { first: "p", second: "h" },
    Pair { first: "r", second: "h" },
    Pair { first: "t", second: "h" },
  ],
}
