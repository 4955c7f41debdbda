// What becomes of the text in a rival's field, as their answer is sent and withdrawn.
import calls { Seen }
import test_tabs { BrowserTab, css }
import server/scenarios { TestClient, wait }
import ./answers
import ./helpers { answer, answering, monday_class, saved_answer }
import ./main { play }

with scenarios, test_tabs

fn withdraw(tab: BrowserTab) {
  tab.click("Withdraw")
  tab.click("Withdraw it")
}

fn is_warned(tab: BrowserTab) -> Bool {
  tab.screen().contains("changed") or tab.count(css(".field-error, .form-error")) > 0
}

// Bo sends one answer, types another in its place, and withdraws the first.
fn withdrawn_with_edit(bo: TestClient, round_id: Str, is_reloaded: Bool) -> BrowserTab {
  tab = bo.open_tab("/rounds/{round_id}")
  tab.type("Your answer", "gwyrdd y llwyn")
  tab.click("Send my answer")
  tab.type("Your answer", "gwyrdd y llyn")
  withdraw(tab)
  if is_reloaded { tab.reload() }
  tab
}

test "an edit stays in the field after a withdrawal, and one press sends it" {
  is_reloaded = each(false, true)
  play(() => {
    cast = monday_class()
    id = cast.new_round()
    tab = withdrawn_with_edit(cast.bo, id, is_reloaded)
    expect tab.value("Your answer") == "gwyrdd y llyn" and tab.is_visible("0 answers so far")
    expect not is_warned(tab)
    tab.click("Send my answer")
    expect saved_answer(cast.bo, id) == "gwyrdd y llyn" and tab.is_visible("1 answer so far")
    expect not is_warned(tab)
  })
}

test "it doesn't replace an answer that came from his phone meanwhile, until he chooses to" {
  (is_reloaded, is_page_behind) = (each(false, true), each(false, true))
  play(() => {
    cast = monday_class()
    id = cast.new_round()
    tab = withdrawn_with_edit(cast.bo, id, is_reloaded)
    if is_page_behind { tab.set_network(:offline) }
    answer(cast.bo, id, "gordd y llyn")
    wait(2s)
    tab.set_network(:ok)
    tab.click(css("form .primary"))
    expect saved_answer(cast.bo, id) == "gordd y llyn"
    expect is_warned(tab) and tab.texts(css(".seal q")) == ["gordd y llyn"]
    tab.click("Keep mine")
    tab.click("Change my answer")
    expect saved_answer(cast.bo, id) == "gwyrdd y llyn"
  })
}

// ## Any mix of the page and the phone, against a model

table Line | text: Str {
  grove    | "gwyrdd y llwyn"
  lake     | "gwyrdd y llyn"
  mallet   | "gordd y llyn"
  gardens  | "gerddi llawn"
  praise   | "geirdda llon"
}

type Step = type(Line) | send | withdraw | reload | phone_sends(Line) | phone_withdraws
type Steps = List<Step> where it.size <= 8

// The form knows an answer only by its words. So it needn't ask about one from the phone that has
// been in the field or been saved before, or take typing that one again for an edit.
type Source = this_page | unseen | seen

data Model {
  saved: Text = "",
  source: Source = :this_page,
  field: Text = "",
  ever_saved: Set<Text> = Set(),
}

fn Model.save(edit self, answer: Str, is_from_phone: Bool = false) {
  if @field == @saved { @field = answer }
  is_seen = answer == @field or @ever_saved.has(answer)
  @saved = answer
  @source = if not is_from_phone { :this_page } else if is_seen { :seen } else { :unseen }
  @ever_saved.add(answer)
}

test "an edit is never lost, and sending it asks just when it would replace an unseen answer" (
  steps: Steps,
) {
  set_time_limit(2m)
  play(() => {
    cast = monday_class()
    (bo, id) = (cast.bo, cast.new_round())
    tab = bo.open_tab("/rounds/{id}")
    var model = Model {}
    opening: List<Step> = [:type(:grove), :send, :type(:lake)]
    for step in opening + steps + [:send] {
      match step {
        :type(line) => {
          tab.type("Your answer", line.text)
          model.field = line.text
          if model.field == model.saved and model.source is :unseen { model.source = :seen }
        }
        :send if model.field != model.saved => {
          tab.click(css("form .primary"))
          expect model.source is :seen or is_warned(tab) == (model.source is :unseen)
          if is_warned(tab) {
            expect saved_answer(bo, id) == model.saved
            tab.click("Keep mine")
            tab.click("Change my answer")
          }

          model.save(copy model.field)
        }
        :withdraw if not model.saved.is_empty() => {
          withdraw(tab)
          if is_warned(tab) { withdraw(tab) }  // The test below says when it has to ask.
          model.save("")
        }
        :reload => {
          tab.reload()
          if model.ever_saved.has(model.field) and tab.value("Your answer") == model.saved {
            model.field = copy model.saved
          }
        }
        :phone_sends(line) if line.text != model.saved => {
          _ = bo.send(answering(id, Text(line.text), was: Text(model.saved)))
          model.save(line.text, is_from_phone: true)
        }
        :phone_withdraws => {
          bo.send(Server.answers.withdraw(id, Seen.of(Text(model.saved))))
          model.save("")
        }
        else => {}
      }

      wait(2s)
      expect (saved_answer(bo, id) else "") == model.saved
      expect tab.value("Your answer") == model.field
    }
  })
}

// ## When they cross

test "the edit is sent once, by Enter or a double click, however slow the network is" {
  (is_by_key, is_slow) = (each(true, false), each(false, true))
  play(() => {
    cast = monday_class()
    id = cast.new_round()
    tab = withdrawn_with_edit(cast.bo, id, is_reloaded: each(false, true))
    if is_slow { tab.set_network(:late_request(2s)) }
    if is_by_key {
      tab.press_in("Your answer", "enter")
    } else {
      tab.double_click("Send my answer")
    }

    tab.set_network(:ok)
    wait(10s)
    tab.type("Your answer", "gordd y llyn")
    expect saved_answer(cast.bo, id) == "gwyrdd y llyn" and not is_warned(tab)
    tab.click("Change my answer")
    expect saved_answer(cast.bo, id) == "gordd y llyn" and not is_warned(tab)
  })
}

test "an answer from his phone isn't replaced if it crosses the withdrawal or the edit" {
  crosses_withdrawal = each(true, false)
  play(() => {
    cast = monday_class()
    id = cast.new_round()
    answer(cast.bo, id, "gwyrdd y llwyn")
    tab = cast.bo.open_tab("/rounds/{id}")
    tab.type("Your answer", "gwyrdd y llyn")
    if crosses_withdrawal { tab.set_network(:lost_reply(1)) }
    withdraw(tab)
    if not crosses_withdrawal {
      tab.set_network(:late_request(5s))
      tab.click("Send my answer")
    }

    answer(cast.bo, id, "gordd y llyn")
    tab.set_network(:ok)
    wait(15s)
    if crosses_withdrawal { tab.click("Change my answer") }
    expect saved_answer(cast.bo, id) == "gordd y llyn" and tab.is_visible("Keep mine")
    expect tab.value("Your answer") == "gwyrdd y llyn"
  })
}

test "an answer from his phone isn't withdrawn until the page has told him of it" {
  is_page_behind = each(false, true)
  play(() => {
    cast = monday_class()
    id = cast.new_round()
    answer(cast.bo, id, "gwyrdd y llwyn")
    tab = cast.bo.open_tab("/rounds/{id}")
    tab.type("Your answer", "gwyrdd y llyn")
    tab.click("Withdraw")
    if is_page_behind { tab.set_network(:offline) }
    _ = cast.bo.send(answering(id, "gordd y llyn", was: "gwyrdd y llwyn"))
    wait(2s)
    tab.set_network(:ok)
    tab.click("Withdraw it")
    expect saved_answer(cast.bo, id) == "gordd y llyn" and is_warned(tab)
  })
}
