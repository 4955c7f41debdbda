// What a player is shown of an answer that never went, once he can no longer send it.
import test_tabs { BrowserTab, css }
import server/scenarios { wait }
import ./closing
import ./helpers { answer, is_on_device, monday_class, speaks_of_saving }
import ./judging
import ./main { play }
import ./rounds

with scenarios, test_tabs

// It's there once, with a line that says it hasn't been saved, and no way to send it.
fn expect_quoted(tab: BrowserTab, text: Str) {
  expect tab.screen().split_text(text).list().size == 2
  expect tab.screen().contains("hasn't been saved") and tab.count(css("form")) == 0
}

test "an answer that never went is quoted until he discards it" {
  play(() => {
    cast = monday_class()
    id = cast.new_round("Cân y môr", by: :tia)
    (ann, bo) = (cast.ann.open_tab("/rounds/{id}"), cast.bo.open_tab("/rounds/{id}"))
    ann.type("Your answer", "cwyn y mor")
    ann.click("Send my answer")
    bo.type("Your answer", "cwyn y mur")
    bo.click("Classes")
    cast.tia.send(Server.closing.close(id))

    bo.click(css(".class-card"))
    bo.click(css("a.round"))
    expect bo.is_visible("1 answer")
    expect_quoted(bo, "cwyn y mur")
    bo.reload()
    expect_quoted(bo, "cwyn y mur")
    cast.tia.send(Server.judging.pick(id, "cwyn y mor", []))
    wait(2s)
    expect bo.texts(css(".author")) == ["ann"] and not speaks_of_saving(ann)
    expect_quoted(bo, "cwyn y mur")

    bo.click("Discard")
    expect not bo.screen().contains("cwyn y mur") and not is_on_device(bo, "cwyn y mur")
    bo.reload()
    expect not speaks_of_saving(bo)
  })
}

test "an edit that never went is quoted once, beside the answer that did" {
  play(() => {
    cast = monday_class()
    id = cast.new_round("Cân y môr", by: :tia)
    answer(cast.bo, id, "cwyn y mor")
    tab = cast.bo.open_tab("/rounds/{id}")
    tab.type("Your answer", "cwyn y mur")
    cast.tia.send(Server.closing.close(id))
    for _ in 0..2 {
      wait(2s)
      expect tab.is_visible("You answered cwyn y mor")
      expect_quoted(tab, "cwyn y mur")
      tab.reload()
    }
  })
}

test "a round that closes quotes its own unsent answer, and leaves another round's in its field" {
  play(() => {
    cast = monday_class()
    (sea, garden) = (cast.new_round("Cân y môr"), cast.new_round("Gardd y llan"))
    tab = cast.bo.open_tab("/rounds/{sea}")
    tab.type("Your answer", "cwyn y mur")
    tab.visit("/rounds/{garden}")
    tab.type("Your answer", "gwyrdd y llyn")
    cast.tia.send(Server.closing.close(sea))

    tab.visit("/rounds/{sea}")
    expect_quoted(tab, "cwyn y mur")
    expect not tab.screen().contains("gwyrdd")
    tab.click("Discard")
    expect not speaks_of_saving(tab) and not is_on_device(tab, "cwyn y mur")
    tab.visit("/rounds/{garden}")
    expect tab.value("Your answer") == "gwyrdd y llyn"
    expect tab.is_visible("You typed this earlier, and it hasn't been saved.")
  })
}

test "a removed player isn't shown his unsent answer, and has it again once he's let back in" {
  play(() => {
    cast = monday_class()
    id = cast.new_round()
    tab = cast.bo.open_tab("/rounds/{id}")
    tab.type("Your answer", "gwyrdd y llyn")
    tab.click("Classes")
    cast.remove("bo")
    tab.visit("/rounds/{id}")
    wait(5s)
    expect tab.is_visible("The tutor has removed you from that class.")
    expect not tab.screen().contains("gwyrdd")

    cast.tia.open_tab("/classes/{cast.id}/players").click("Let bo back in")
    tab.reload()
    expect tab.value("Your answer") == "gwyrdd y llyn"
    expect tab.is_visible("You typed this earlier, and it hasn't been saved.")
  })
}

// ## Whatever became of the text, and however the round ended

// With `abandoned` the send never arrives, and with `unheard` its reply doesn't. The tab is then
// closed for longer than the server remembers a call.
type Fate = left | emptied | sent_from_phone | abandoned | unheard
type Ending = unanswered | timed_out | judging | decided | called_off | taken_back

test "the page quotes just the text that isn't his answer, and only to him" {
  set_time_limit(5m)
  (fate, ending) = (each(Fate.all), each(Ending.all))
  is_answered = fate is :emptied | :sent_from_phone | :unheard
  if is_answered and ending is :unanswered | :taken_back { return }
  play(() => {
    cast = monday_class()
    id = cast.new_round("Cân y môr", by: :tia)
    if fate is :emptied { answer(cast.bo, id, "cwyn y mor") }
    var tab = cast.bo.open_tab("/rounds/{id}")
    tab.type("Your answer", "cwyn y mur")
    match fate {
      :left => {}
      :emptied => tab.type("Your answer", "")
      :sent_from_phone => {
        tab.click("Classes")
        answer(cast.bo, id, "cwyn y mur")
      }
      :abandoned | :unheard => {
        tab.set_network(if fate is :unheard { :lost_reply(1) } else { :offline })
        tab.click("Send my answer")
        tab.close()
      }
    }

    if ending is :judging | :decided | :called_off { answer(cast.ann, id, "can y mer") }
    match ending {
      :timed_out => wait(25h)
      :unanswered | :judging | :decided => cast.tia.send(Server.closing.close(id))
      :called_off => cast.tia.send(Server.closing.call_off(id))
      :taken_back => cast.tia.send(Server.rounds.take_back(id))
    }

    if ending is :decided { cast.tia.send(Server.judging.pick(id, "can y mer", [])) }
    if fate is :sent_from_phone { tab.visit("/rounds/{id}") }
    if fate is :abandoned | :unheard {
      wait(72h)
      tab = test_tabs.open_blank_tab(browser: "bo")
      tab.set_network(:ok)
      tab.visit("/rounds/{id}")
    }

    for _ in 0..2 {
      wait(15s)
      if is_answered { expect not speaks_of_saving(tab) } else { expect_quoted(tab, "cwyn y mur") }
      tab.reload()
    }

    if not is_answered {
      expect not cast.cy.open_tab("/rounds/{id}").screen().contains("cwyn y mur")
      tab.click("Discard")
      expect not speaks_of_saving(tab) and not is_on_device(tab, "cwyn y mur")
    }
  })
}
