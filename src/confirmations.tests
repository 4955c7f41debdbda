// The questions that the page asks before a step that can't be undone.
import test_tabs { BrowserTab, css }
import server/scenarios
import ./helpers { answer, monday_class }
import ./main { play }
import ./rounds

with scenarios, test_tabs

fn think_better_of(tab: BrowserTab, button: Str) {
  tab.click(button)
  tab.click("Cancel")
  scenarios.wait(2s)
  expect tab.count(css("dialog")) == 0
}

test "whoever cancels changes nothing" {
  play(() => {
    cast = monday_class()
    (id, code) = (cast.new_round(), cast.code())
    think_better_of(cast.ann.open_tab("/rounds/{id}"), "Take back the half line")
    answer(cast.bo, id, "gwyrdd y llyn")
    (bo, tia) = (cast.bo.open_tab("/rounds/{id}"), cast.tia.open_tab("/rounds/{id}"))
    think_better_of(bo, "Withdraw")
    think_better_of(tia, "Close the round now")
    think_better_of(tia, "Call off the round")
    tia.visit("/classes/{cast.id}/players")
    think_better_of(tia, "Remove bo")
    think_better_of(tia, "Make a new code")

    round = cast.bo.send(Server.rounds.one(id))
    expect round.card.stage is :open and round.own_answer == "gwyrdd y llyn"
    expect bo.texts(css(".seal q")) == ["gwyrdd y llyn"] and cast.code() == code
  })
}
