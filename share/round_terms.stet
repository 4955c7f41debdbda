// What people write and choose in a round.

// A half line or an answer. A blank one is refused for its lack of consonants.
pub type Verse = Text where it.char_count() <= 80, "Keep it to 80 characters."

// The rule that a round's answers have to follow. Each passes all that the one before it does.
pub table Form | label: Str {
  strict       | "Strict"
  croes        | "Croes"
  traws        | "Traws"
}

// How long a round is open.
pub table Span | label: Str   | length: Duration {
  ten_minutes  | "10 minutes" | 10m
  hour         | "An hour"    | 1h
  day          | "A day"      | 24h
  three_days   | "Three days" | 72h
  week         | "A week"     | 168h
}

pub type Note = Text where it.char_count() <= 400, "Keep a remark to 400 characters."

// What the tutor says of an answer.
pub data Remark { key answer: Verse, note: Note }
