// What becomes of the text in a rival's field, as their answer is sent and withdrawn.
import test_tabs { BrowserTab, css }
import server/scenarios { TestClient, wait }
import ./answers { answer, saved_answer }
import ./classes { monday_class }
import ./main { play }
import ./rounds { garden_round }

with scenarios, test_tabs

fn withdraw(tab: BrowserTab) {
  tab.click("Withdraw")
  tab.click("Withdraw it")
}

fn is_warned(tab: BrowserTab) -> Bool {
  tab.screen().contains("changed") or tab.count(css(".field-error, .form-error")) > 0
}

// Bo sends one answer, types another in its place, and withdraws the first.
fn withdrawn_with_edit(bo: TestClient, round_id: Str, is_reloaded: Bool) -> BrowserTab {
  tab = bo.open_tab("/rounds/{round_id}")
  tab.type("Your answer", "gwyrdd y llwyn")
  tab.click("Send my answer")
  tab.type("Your answer", "gwyrdd y llyn")
  withdraw(tab)
  if is_reloaded { tab.reload() }
  tab
}

test "an edit stays in the field after a withdrawal, and one press sends it" {
  is_reloaded = each(false, true)
  play(() => {
    cast = monday_class()
    id = garden_round(cast)
    tab = withdrawn_with_edit(cast.bo, id, is_reloaded)
    expect tab.value("Your answer") == "gwyrdd y llyn" and tab.is_visible("0 answers so far")
    expect not is_warned(tab)
    tab.click("Send my answer")
    expect saved_answer(cast.bo, id) == "gwyrdd y llyn" and tab.is_visible("1 answer so far")
    expect not is_warned(tab)
  })
}

test "it doesn't replace an answer that came from his phone meanwhile, until he chooses to" {
  (is_reloaded, is_page_behind) = (each(false, true), each(false, true))
  play(() => {
    cast = monday_class()
    id = garden_round(cast)
    tab = withdrawn_with_edit(cast.bo, id, is_reloaded)
    if is_page_behind { tab.set_network(:offline) }
    answer(cast.bo, id, "gordd y llyn")
    wait(2s)
    tab.set_network(:ok)
    tab.click(css("form .primary"))
    expect saved_answer(cast.bo, id) == "gordd y llyn"
    expect is_warned(tab) and tab.texts(css(".seal q")) == ["gordd y llyn"]
    tab.click("Keep mine")
    tab.click("Change my answer")
    expect saved_answer(cast.bo, id) == "gwyrdd y llyn"
  })
}
