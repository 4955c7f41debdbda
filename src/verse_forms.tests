// Rounds that are set in Croes or Traws.
import test_tabs { css }
import server/scenarios { kill, start }
import ../share/round_terms { Form, Verse }
import ../share/sound_lists { SoundLists }
import ./closing
import ./helpers { announce, answer, monday_class, reply }
import ./judging
import ./main { play }
import ./rounds

with scenarios

test "the server judges by the round's form, and the page says the same" with test_tabs {
  cases: List<(Form, Verse, Verse, Text)> = [
    (:croes, "Teg edrych", "tuag adref", "passes"),
    (:croes, "Y llwybrau gynt", "lle bu'r gân", "passes"),
    (:croes, "Dwyn ei geiniog", "dan gwynaw", "passes"),
    (:strict, "Teg edrych", "tuag adref", "Consonant 5 should be “ch”, but the answer has “f”."),
    (:croes, "Teg edrych", "tuag", "Consonant 3, “d”, hasn't been answered yet."),
    (:croes, "Darn o'r haul", "draw yn rheoli", "passes"),
    (
      :strict,
      "Darn o'r haul",
      "draw yn rheoli",
      "Consonant 4 should be “r”, but the answer has “rh”.",
    ),
    (:croes, "Ei phen", "a'i ffon", "passes"),
    (:croes, "Ei phen", "ap Huw", "Consonant 1 should be “ph”, but the answer has “p”."),
    (:croes, "Hen derfyn", "nad yw'n darfod", "Consonant 3 should be “r”, but the answer has “n”."),
    (:traws, "Hen derfyn", "yn darfod", "passes"),
    (:traws, "Hen derfyn", "nad yw'n dawel", "Consonant 3 should be “r”, but the answer has “l”."),
    (:traws, "Hen derfyn", "nad yw'n dy", "Consonant 3, “r”, hasn't been answered yet."),
    (
      :traws,
      "Hen derfyn",
      "nad yw'n darfod eto",
      "Consonant 5 should be “n”, but the answer has “d”.",
    ),
    (:traws, "Hen derfyn", "mae", "Consonant 1, “n”, hasn't been answered yet."),
  ]

  play(() => {
    cast = monday_class()
    tab = cast.bo.open_tab("/")
    for (form, half_line, text, verdict) in cases {
      id = cast.new_round(half_line, form, by: :tia)
      expect reply(cast.ann, id, text) == verdict
      tab.visit("/rounds/{id}")
      tab.type("Your answer", text)
      passes = verdict == "passes"
      expect tab.texts(css(".outcome p"))
        == [if passes { "This passes as Croes." } else { verdict }]
      expect tab.is_enabled("Send my answer") == passes
    }
  })
}

test "the setter previews and chooses the form, which is Strict until they do" with test_tabs {
  play(() => {
    cast = monday_class()
    tab = cast.ann.open_tab("/classes/{cast.id}")
    tab.type("Half line", "Teg edrych")
    expect tab.texts(css("form .pairs span")) == ["t", "g", "d", "r", "ch"]
    tab.click("Set it")
    tab.type("Half line", "Teg edrych")
    tab.type("Form", "croes")
    expect tab.texts(css("form .pairs span")) == ["t", "g", "d", "r"]
    tab.click("Set it")
    tab.type("Half line", "Hen derfyn")
    tab.type("Form", "traws")
    expect tab.texts(css("form .pairs span")) == ["n", "d", "r", "f"]
    tab.click("Set it")
    _ = cast.ann.send(Server.rounds.set(cast.id, "Bore oer", :week))

    rival = cast.bo.open_tab("/classes/{cast.id}")
    expect rival.texts(css(".round .form-tag")) == ["Strict", "Croes", "Traws", "Strict"]
  })
}

test "Croes and Traws refuse a half line with nothing to answer, and say why" with test_tabs {
  form = each(Form.croes, Form.traws)
  reason = "{form.label} would leave nothing to answer, since this half line's consonants are all "
    + "silent or in its ending, after its last vowel."
  play(() => {
    cast = monday_class()
    tab = cast.ann.open_tab("/classes/{cast.id}")
    tab.type("Form", form.name)
    tab.type("Half line", "Haf")
    tab.click("Set it")
    expect tab.is_visible(reason) and tab.value("Half line") == "Haf"
    expect cast.new_round("Oer", form, by: :tia) fails e and e.message == reason
    expect cast.new_round("a wy", form, by: :tia) fails e
      and e.message == "A half line needs at least one consonant to answer."
    expect cast.tia.send(Server.rounds.board(cast.id)).open.is_empty()

    for half_line in ["Haf", "Oer", "Y tŷ", "Pst"] { _ = cast.new_round(half_line, by: :tia) }
    for half_line in ["Y tŷ", "Pst"] { _ = cast.new_round(half_line, form, by: :tia) }
  })
}

test "a round's page names and explains its form, and shows the lists if they apply"
    with test_tabs {
  play(() => {
    cast = monday_class()
    tab = cast.tia.open_tab("/rounds/{cast.new_round("Hen derfyn", by: :tia)}")
    expect tab.texts(css(".form-rule"))
      == ["Strict An answer has the half line's consonants, in the same order, and no others."]
    expect tab.count(css(".groups, .silent-ones")) == 0
    expect tab.texts(css(".card .pairs span")) == ["h", "n", "d", "r", "f", "n"]

    for (form, words) in [(Form.croes, "has the half line's"), (Form.traws, "may open with any")] {
      tab.visit("/rounds/{cast.new_round("Hen derfyn", form, by: :tia)}")
      expect tab.has_text(css(".form-rule"), "{form.label} An answer {words} consonants")
      expect tab.texts(css(".groups span, .silent-ones span")) == ["ff ph", "r rh", "h"]
      expect tab.texts(css(".card .pairs span")) == ["n", "d", "r", "f"]
    }
  })
}

test "a round keeps the lists that it was set with, through a restart too" with test_tabs {
  play(() => {
    cast = monday_class()
    first = cast.new_round("Tonnau", :croes, by: :tia)
    was = cast.lists()
    cast.set_lists(SoundLists { ..was, pairs: was.pairs + ["nn"], groups: was.groups + ["n nn"] })
    second = cast.new_round("Tonnau", :croes, by: :tia)
    for _ in 0..2 {
      expect reply(cast.ann, second, "tanau") == "passes"
      expect reply(cast.ann, first, "tanau") == "Consonant 3, “n”, hasn't been answered yet."
      kill()
      start([])
    }

    expect cast.bo.open_tab("/rounds/{first}").texts(css(".groups span")) == ["ff ph", "r rh"]
    expect cast.bo.open_tab("/rounds/{second}").texts(css(".groups span"))
      == ["ff ph", "r rh", "n nn"]
  })
}

test "in a Traws round, the tutor's list and the results mark each answer's form" with test_tabs {
  play(() => {
    cast = monday_class()
    id = cast.new_round("Hen derfyn", :traws, by: :tia)
    (ann, bo) = (cast.ann.open_tab("/rounds/{id}"), cast.bo.open_tab("/rounds/{id}"))
    bo.type("Your answer", "yn darfod")
    expect bo.is_visible("This passes as Croes.")
    bo.click("Send my answer")
    ann.type("Your answer", "nad yw'n darfod")
    expect ann.is_visible("This passes as Traws.")
    ann.click("Send my answer")
    cast.tia.send(Server.closing.close(id))
    ann.reload()
    expect ann.texts(css(".line-up .passed_over")) == ["n", "d"]

    tia = cast.tia.open_tab("/rounds/{id}")
    marked = css(".entry :is(.verse, .form-tag, .author)")
    expect tia.texts(marked) == ["nad yw'n darfod", "Traws", "yn darfod", "Croes"]
    expect tia.count(css(".matched")) == 8
    tia.click(css(".entry:first-of-type input"))
    announce(tia)
    expect tia.texts(marked) == ["nad yw'n darfod", "Traws", "ann", "yn darfod", "Croes", "bo"]
    expect tia.texts(css(".gold .line-up .passed_over")) == ["n", "d"]
  })
}

test "the anthology names the round's form and not its winner's, and only Traws marks answers"
    with test_tabs {
  play(() => {
    cast = monday_class()
    tab = cast.tia.open_tab("/")
    for form in Form.all {
      id = cast.new_round("Bore oer", form, by: :tia)
      answer(cast.ann, id, "bwrw eira")
      cast.tia.send(Server.closing.close(id))
      marks: List<Text> = if form is :traws { ["Croes"] } else { [] }
      tab.visit("/rounds/{id}")
      expect tab.texts(css(".entry .form-tag")) == marks
      cast.tia.send(Server.judging.pick(id, "bwrw eira", []))
      tab.reload()
      expect tab.is_visible("The winner") and tab.texts(css(".entry .form-tag")) == marks
      scenarios.wait(1s)
    }

    tab.visit("/classes/{cast.id}/anthology")
    expect tab.texts(css(".anthology .form-tag")) == ["Traws", "Croes", "Strict"]
  })
}
