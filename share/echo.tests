import ./alphabet { welsh }

fn verdict(half_line: Str, answer: Str, form: Form = :strict) -> Text {
  check(half_line, answer, welsh, form)?.explain() else "passes"
}

test "the vowels and the breaks between words are free" {
  expect verdict("Gardd y llan", "gwyrdd y llwyn") == "passes"
  expect verdict("Bore oer", "bwrw eira!") == "passes"
  expect verdict("Cân y môr", "acen Mair") == "passes"
}

test "a rejection points to the first unmatched sound, and not a later one" {
  expect verdict("Gardd y llan", "gwaed y môr")
    == "Consonant 2 should be “r”, but the answer has “d”."
  expect verdict("Cân y môr", "can rym") == "Consonant 3 should be “m”, but the answer has “r”."
}

test "half of a pair doesn't answer it, and nor do both halves apart" {
  expect verdict("allan", each("alun", "al lan", "al-lan"))
    == "Consonant 1 should be “ll”, but the answer has “l”."
  expect verdict("ad-dal", "addo'l") == "Consonant 1 should be “d”, but the answer has “dd”."
}

test "an answer that's too short or too long is told where" {
  expect verdict("Gardd y llan", "gwyrdd") == "Consonant 4, “ll”, hasn't been answered yet."
  expect verdict("Gardd y llan", each("", " ", "a"))
    == "Consonant 1, “g”, hasn't been answered yet."
  expect verdict("Bore oer", "bwrw eira mawr")
    == "Consonant 4, “m”, is one more than the half line has."
}

// ## Croes and Traws

// How many consonants the answer passes over, and how many it then matches.
fn ties(half_line: Str, answer: Str, form: Form) -> (Int, Int) {
  aligned = align(half_line, answer, welsh, form)
  (aligned.passed_over, aligned.matched)
}

test "the endings are free in Croes, and so in Traws" {
  form = each(Form.croes, Form.traws)
  for (half_line, answer) in [
    ("Teg edrych", "tuag adref"),
    ("Y llwybrau gynt", "lle bu'r gân"),
    ("Dwyn ei geiniog", "dan gwynaw"),
  ] {
    expect verdict(half_line, answer, form) == "passes"
    expect align(half_line, answer, welsh, form).passes_as() is :croes
  }

  expect ties("Teg edrych", "tuag adref", form) == (0, 4)
  expect ties("Y llwybrau gynt", "lle bu'r gân", form) == (0, 5)
  expect verdict("Teg edrych", "tuag adref")
    == "Consonant 5 should be “ch”, but the answer has “f”."
}

test "whatever comes before either half's ending has to match" {
  expect verdict("Teg edrych", "tuag", :croes) == "Consonant 3, “d”, hasn't been answered yet."
  expect verdict("Teg edrych", "tuag adrefi", :croes)
    == "Consonant 5 should be “ch”, but the answer has “f”."
  expect verdict("Teg edrych", "tuag adrychau mân", :croes)
    == "Consonant 6, “m”, is one more than the half line has."
}

test "a half with no vowel has no ending" {
  expect verdict("Pst", "pas", :croes) == "Consonant 3, “t”, hasn't been answered yet."
  expect verdict("Pa", "pst", :croes) == "Consonant 2, “s”, is one more than the half line has."
}

test "a group's consonants answer each other, and silent ones are left out, but not in Strict" {
  expect verdict("Darn o'r haul", "draw yn rheoli", :croes) == "passes"
  expect ties("Darn o'r haul", "draw yn rheoli", :croes) == (0, 5)
  expect verdict("Darn o'r haul", "draw yn rheoli")
    == "Consonant 4 should be “r”, but the answer has “rh”."
  expect verdict("Ei phen", "a'i ffon", :croes) == "passes"
  expect verdict("Ei phen", "a'i rhan", :croes)
    == "Consonant 1 should be “ph”, but the answer has “rh”."
  expect verdict("Hen dy", "yn dy") == "Consonant 1 should be “h”, but the answer has “n”."
}

test "a pair is never split for the sake of a silent h, or made by leaving one out" {
  expect verdict("Ei phen", "ap Huw", :croes)
    == "Consonant 1 should be “ph”, but the answer has “p”."
  expect verdict("Y tân", "a thôn", :croes) == "Consonant 1 should be “t”, but the answer has “th”."
  expect verdict("Y llan", each("ail lôn", "alhlan"), :croes)
    == "Consonant 1 should be “ll”, but the answer has “l”."
  expect verdict("Y lôn", "y llan", :traws) == "Consonant 1, “l”, hasn't been answered yet."
}

test "Traws passes over as few consonants as it can" {
  expect verdict("Hen derfyn", each("nad yw'n darfod", "yn darfod"), :traws) == "passes"
  expect ties("Hen derfyn", "nad yw'n darfod", :traws) == (2, 4)
  expect ties("Hen derfyn", each("yn darfod", "hyn darfod"), :traws) == (0, 4)
  expect ties("Y tŷ", "at tt", :traws) == (0, 1)
  expect verdict("Hen derfyn", "nad yw'n darfod", :croes)
    == "Consonant 3 should be “r”, but the answer has “n”."
}

test "Traws rejects from the start that matches the most, and the latest of those" {
  for (answer, reason) in [
    ("nad yw'n dawel", "Consonant 3 should be “r”, but the answer has “l”."),
    ("nad yw'n dy", "Consonant 3, “r”, hasn't been answered yet."),
    ("nad yw'n darfod eto", "Consonant 5 should be “n”, but the answer has “d”."),
    ("mae", "Consonant 1, “n”, hasn't been answered yet."),
    ("", "Consonant 1, “n”, hasn't been answered yet."),
  ] {
    expect verdict("Hen derfyn", answer, :traws) == reason
  }
}

// ## Against a model that's written from NOTES.md, and never reads text

// Each is typed as a word of its own. There are few, so that drawn halves often agree.
type Token = a | r | rh | n | h
type Tokens = List<Token> where it.size <= 7

// Each consonant that the form hears, and whether it's in the ending.
fn model_half(tokens: [Token], form: Form) -> List<(Token, Bool)> {
  var heard = List<(Token, Bool)>()
  for i, token in tokens {
    if token is :a or (token is :h and form is not :strict) { continue }
    heard.push((token, form is not :strict and tokens.has(:a) and not tokens[i..].has(:a)))
  }

  heard
}

// Returns how many consonants are passed over, how many match, and the verdict.
fn model(half_line: [Token], answer: [Token], form: Form) -> (Int, Int, Text) {
  whole = model_half(answer, form)
  var tries = List<(Int, Int, Text)>()
  for start in 0..=(if form is :traws { whole.size } else { 0 }) {
    var top = model_half(half_line, form), bottom: List<(Token, Bool)> = whole[start..], number = 1
    while top.first()?.0 is some(above) and bottom.first()?.0 is some(below) {
      is_grouped = form is not :strict and above is :r | :rh and below is :r | :rh
      if above != below and not is_grouped { break }
      (_, _) = (top.remove(0), bottom.remove(0))
      number += 1
    }

    if (top + bottom).all(left => left.1) { return (start, number - 1, "passes") }
    tries.push(
      (
        start,
        number - 1,
        if bottom.is_empty() {
          "Consonant {number}, “{top[0].0.name}”, hasn't been answered yet."
        } else if top.is_empty() {
          "Consonant {number}, “{bottom[0].0.name}”, is one more than the half line has."
        } else {
          "Consonant {number} should be “{top[0].0.name}”, but the answer has “{bottom[0].0.name}”."
        },
      )
    )
  }

  tries.max_by(it => (it.1, it.0)) else never
}

fn expect_model(half_line: [Token], answer: [Token]) {
  (top, bottom) = (half_line.map(it => it.name).join(" "), answer.map(it => it.name).join(" "))
  for form in Form.all {
    (passed_over, matched) = ties(top, bottom, form)
    expect (passed_over, matched, verdict(top, bottom, form)) == model(half_line, answer, form)
  }
}

test "drawn halves are lined up and judged as the model says" (half_line: Tokens, answer: Tokens) {
  expect_model(half_line, answer)
  expect_model(half_line, answer + half_line)
}

fn all_halves(most: Int) -> List<List<Token>> {
  if most == 0 { return [[]] }
  [List<Token>()] + all_halves(most - 1).flat_map(rest => Token.all.map(first => [first] + rest))
}

test "so is every short half line with every short answer" {
  set_time_limit(2m)
  answers = all_halves(4)
  for half_line in all_halves(3) {
    for answer in answers { expect_model(half_line, answer) }
  }
}
