// The practice desk, which needs no account.
import test_tabs { BrowserTab, css, open_tab }
import server/scenarios
import ../share/alphabet { welsh }
import ../share/echo
import ../share/round_terms { Form }
import ./main { play }

with scenarios, test_tabs

test "the desk puts each consonant over its echo, and keeps pairs whole" {
  play(() => {
    tab = open_tab("/")
    tab.click("Try one yourself, with no account")
    tab.click("Try Gardd y llan")
    tab.type("Answer", "Agor dydd")
    expect tab.texts(css("b.top")) == ["G", "r", "dd", "ll", "n"]
    expect tab.texts(css("b.bottom")) == ["g", "r", "d", "dd", ""]
    expect tab.texts(css(".opening .bottom")) == ["A"]
    expect tab.texts(css(".matched b")) == ["G", "g", "r", "r"]
    expect tab.texts(css(".unmatched b")) == ["dd", "d"]
    expect tab.is_visible("Consonant 3 should be “dd”, but the answer has “d”.")
  })
}

test "the desk follows an answer as it grows, passes and runs over" {
  play(() => {
    tab = open_tab("/practice")
    tab.type("Answer", "bwrw")
    expect tab.texts(css(".awaited .tie")) == ["3"] and tab.count(css(".unmatched")) == 0
    tab.type("Answer", "bwrw eira")
    expect tab.count(css(".matched")) == 3 and tab.is_visible("Every consonant is answered.")
    tab.type("Answer", "bwrw eira mawr")
    expect tab.texts(css(".unmatched b")) == ["", "m"]
    tab.type("Half line", "a wy")
    expect tab.is_visible("Write a half line that has a consonant in it.")
  })
}

// ## Croes and Traws

fn desk(form: Str, half_line: Str, answer: Str) -> BrowserTab {
  tab = open_tab("/practice")
  tab.type("Form", form)
  tab.type("Half line", half_line)
  tab.type("Answer", answer)
  tab
}

test "Croes ties what matched, and leaves the endings free where they stand" {
  play(() => {
    tab = desk("croes", "Teg edrych", "tuag adref")
    expect tab.texts(css(".matched b")) == ["T", "t", "g", "g", "d", "d", "r", "r"]
    expect tab.count(css(".tie")) == 4 and tab.is_visible("This passes as Croes.")
    expect tab.texts(css(".column:last-child i")) == ["ych", "ef"]
    expect tab.texts(css(".line-up .ending")) == ["ch", "f"]
    expect tab.texts(css(".legend span")) == ["free in the ending"]

    tab.type("Answer", "tuag adrych")
    expect tab.count(css(".matched")) == 5 and tab.count(css(".free")) == 0
    tab.type("Answer", "tuag")
    expect tab.texts(css(".awaited b")) == ["d", ""] and tab.texts(css(".line-up .free")) == ["ch"]
    tab.type("Answer", "tuag adrefi")
    expect tab.texts(css(".unmatched b")) == ["ch", "f"] and tab.count(css(".free")) == 0

    tab.type("Answer", "tuag adref")
    tab.type("Form", "strict")
    expect tab.is_visible("Consonant 5 should be “ch”, but the answer has “f”.")
  })
}

test "a silent consonant is shown, and has no tie or number" {
  play(() => {
    tab = desk("croes", "Darn o'r haul", "draw yn rheoli")
    expect tab.texts(css(".matched b.top")) == ["D", "r", "n", "r", "l"]
    expect tab.texts(css(".matched b.bottom")) == ["d", "r", "n", "rh", "l"]
    expect tab.texts(css(".line-up .silent")) == ["h"] and tab.count(css(".line-up .free")) == 1
    expect tab.attribute(css(".line-up"), "aria-label") == "D r n r h (silent) l, over d r n rh l"

    tab.type("Answer", "draw yn rhedeg")
    expect tab.texts(css(".unmatched .tie")) == ["5"]
    expect tab.is_visible("Consonant 5 should be “l”, but the answer has “d”.")
  })
}

test "Traws shows what's passed over, and says which form an answer passes as" {
  play(() => {
    tab = desk("traws", "Hen derfyn", "nad yw'n darfod")
    expect tab.texts(css(".opening i")) == ["He", "nad yw'"]
    expect tab.texts(css(".line-up .passed_over")) == ["n", "d"]
    expect tab.texts(css(".matched b.bottom")) == ["n", "d", "r", "f"]
    expect tab.texts(css(".legend span")) == ["silent", "passed over", "free in the ending"]
    expect tab.texts(css(".outcome p")) == ["This passes as Traws."]

    tab.type("Answer", "hyn darfod")
    expect tab.texts(css(".outcome p")) == ["This passes as Croes."]
    tab.type("Answer", "hen derfyn!")
    expect tab.texts(css(".outcome p"))
      == ["This passes as Croes.", "This passes, but it only repeats the half line."]
  })
}

test "the desk says why a half line has nothing to answer" {
  play(() => {
    tab = desk("croes", "Haf", "haf")
    expect tab.has_text(css(".desk"), "Croes would leave nothing to answer")
    expect tab.count(css(".line-up")) == 0

    tab.type("Answer", "")
    tab.type("Form", "traws")
    tab.type("Half line", "a wy")
    expect tab.is_visible("Write a half line that has a consonant in it.")
    expect tab.count(css(".line-up")) == 0
    tab.type("Half line", "Oer")
    expect tab.is_visible(
      "Traws would leave nothing to answer, since this half line's consonants are all silent or in its ending, after its last vowel."
    )
    expect tab.count(css(".line-up")) == 0

    tab.type("Form", "strict")
    expect tab.texts(css(".line-up b.top")) == ["r"]
    expect tab.is_visible("Consonant 1, “r”, hasn't been answered yet.")
  })
}

test "every line-up spells out both halves, and ties as many consonants as matched" {
  words = ["", "h", "rhan", "ar", "nn", "ha"]
  play(() => {
    for form in Form.all {
      tab = desk(form.name, "Hwyr nos hir", "")
      for answer in words.flat_map(first => words.map(second => "{first}{second}sar")) {
        tab.type("Answer", answer)
        expect tab.texts(css(".line-up .top")).join("").replace(" ", "") == "Hwyrnoshir"
        expect tab.texts(css(".line-up .bottom")).join("") == answer
        expect tab.count(css(".matched")) == echo.align("Hwyr nos hir", answer, welsh, form).matched
      }
    }
  })
}
