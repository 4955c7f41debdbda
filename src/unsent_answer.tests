// What a player is shown of an answer that never went, once its round is no longer open.
import test_tabs { BrowserTab, css }
import server/scenarios { wait }
import ./answers { answer }
import ./classes { monday_class }
import ./main { play }
import ./sign_out { is_on_device, sea_round, speaks_of_saving }
import ./closing
import ./judging

with scenarios, test_tabs

// It's there once, with a line that says it hasn't been saved, and no way to send it.
fn expect_quoted(tab: BrowserTab, text: Str) {
  expect tab.screen().split_text(text).list().size == 2
  expect tab.screen().contains("hasn't been saved") and tab.count(css("form")) == 0
}

test "an answer that never went is quoted until he discards it" {
  play(() => {
    cast = monday_class()
    id = sea_round(cast)
    (ann, bo) = (cast.ann.open_tab("/rounds/{id}"), cast.bo.open_tab("/rounds/{id}"))
    ann.type("Your answer", "cwyn y mor")
    ann.click("Send my answer")
    bo.type("Your answer", "cwyn y mur")
    bo.click("Classes")
    cast.tia.send(Server.closing.close(id))

    bo.click(css(".class-card"))
    bo.click(css("a.round"))
    expect bo.is_visible("1 answer")
    expect_quoted(bo, "cwyn y mur")
    bo.reload()
    expect_quoted(bo, "cwyn y mur")
    cast.tia.send(Server.judging.pick(id, "cwyn y mor", []))
    wait(2s)
    expect bo.texts(css(".author")) == ["ann"] and not speaks_of_saving(ann)
    expect_quoted(bo, "cwyn y mur")

    bo.click("Discard")
    expect not bo.screen().contains("cwyn y mur") and not is_on_device(bo, "cwyn y mur")
    bo.reload()
    expect not speaks_of_saving(bo)
  })
}

test "an edit that never went is quoted once, beside the answer that did" {
  play(() => {
    cast = monday_class()
    id = sea_round(cast)
    answer(cast.bo, id, "cwyn y mor")
    tab = cast.bo.open_tab("/rounds/{id}")
    tab.type("Your answer", "cwyn y mur")
    cast.tia.send(Server.closing.close(id))
    for _ in 0..2 {
      wait(2s)
      expect tab.is_visible("You answered cwyn y mor")
      expect_quoted(tab, "cwyn y mur")
      tab.reload()
    }
  })
}
