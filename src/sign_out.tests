// What a sign-out leaves on the device, which a rival may use next.
import test_tabs { BrowserTab, css }
import server/scenarios { becomes_true, kill, start, wait }
import ./helpers {
  Cast, announce, answer, choose, closed_round, id_of, is_on_device, monday_class, sign_in_by_form,
  signed_in, speaks_of_saving,
}
import ./main { play }
import ./people

with scenarios, test_tabs

test "an answer whose send is stuck goes at a sign-out, with the one that it was to replace" {
  set_time_limit(2m)
  (is_first, is_server_down, has_second_tab) =
    (each(false, true), each(false, true), each(false, true))
  play(() => {
    cast = monday_class()
    id = cast.new_round("Cân y môr", by: :tia)
    if not is_first { answer(cast.bo, id, "cwyn y mor") }
    tab = cast.bo.open_tab("/rounds/{id}")
    tab.type("Your answer", "cwyn y mur")
    if has_second_tab { _ = cast.bo.open_tab("/rounds/{id}") }
    wait(2s)
    expect is_on_device(tab, "cwyn y mur")

    if is_server_down { kill() } else { tab.set_network(:offline) }
    tab.click(css("form .primary"))
    wait(1s)
    tab.click("Sign out")
    if is_server_down {
      // A scene's tab ends on the browser's own error page, whose storage can't be read.
      wait(1m)
      start([])
      tab.reload()
    } else {
      expect becomes_true(1m, () => tab.screen().contains("You're signed out on this device"))
      expect not is_on_device(tab, "cwyn")
      tab.set_network(:ok)
    }

    wait(30s)
    sign_in_by_form(tab, "bo", "a-password")
    expect not speaks_of_saving(tab)
    tab.visit("/rounds/{id}")
    expect tab.texts(css(".seal q")) == (if is_first { List<Text>() } else { ["cwyn y mor"] })
    expect tab.value("Your answer") == (if is_first { "" } else { "cwyn y mor" })
    expect not speaks_of_saving(tab) and not is_on_device(tab, "cwyn")
  })
}

test "an answer that had reached the server still counts after a sign-out" {
  play(() => {
    cast = monday_class()
    id = cast.new_round("Cân y môr", by: :tia)
    tab = cast.bo.open_tab("/rounds/{id}")
    tab.type("Your answer", "cwyn y mur")
    tab.set_network(:lost_reply(100), only: "answers/send")
    tab.click("Send my answer")
    wait(1s)
    tab.click("Sign out")
    wait(1m)
    tab.set_network(:ok)
    sign_in_by_form(tab, "bo", "a-password")
    expect not is_on_device(tab, "cwyn")
    tab.visit("/rounds/{id}")
    expect tab.texts(css(".seal q")) == ["cwyn y mur"]
  })
}

// ## Any typing, however far it had got

table Typing | field: Str                | text: Str {
  answer     | "Your answer"             | "cwyn y mur"
  remark     | "Remark on gwyrdd y llyn" | "Da iawn"
  sound      | "Silent consonants"       | "ñ"
  half_line  | "Half line"               | "Bore oer"
}

type Progress = typed | left_screen | sent_offline | send_failed | sent_and_lost | sent_slowly

// Returns whoever typed it, and their tab.
fn begin(cast: Cast, typing: Typing) -> (Str, BrowserTab) {
  (name, tab): (Str, BrowserTab) = match typing {
    :answer => ("bo", cast.bo.open_tab("/rounds/{cast.new_round("Cân y môr", by: :tia)}"))
    :remark => ("tia", cast.tia.open_tab("/rounds/{closed_round(cast)}"))
    :sound => ("tia", cast.tia.open_tab("/classes/{cast.id}/sounds"))
    :half_line => ("bo", cast.bo.open_tab("/classes/{cast.id}"))
  }

  tab.type(typing.field, typing.text)
  if typing is :sound { tab.press("enter") }
  if typing is :remark { choose(tab, "gwyrdd y llyn") }
  wait(2s)
  expect tab.screen().contains(typing.text)
  (name, tab)
}

fn submit(tab: BrowserTab, typing: Typing) {
  match typing {
    :answer => tab.click("Send my answer")
    :remark => announce(tab)
    :sound => tab.click("Save the sounds")
    :half_line => tab.click("Set it")
  }
}

test "after a sign-out in any tab, nothing that was typed is on the device" {
  set_time_limit(5m)
  (typing, progress, is_from_other_tab) = (each(Typing.all), each(Progress.all), each(false, true))
  play(() => {
    (name, tab) = begin(monday_class(), typing)
    address = tab.address()
    other = test_tabs.open_tab("/", browser: name)
    match progress {
      :typed => {}
      :left_screen => tab.click("Classes")
      :sent_offline | :send_failed => tab.set_network(:offline)
      :sent_and_lost => tab.set_network(:lost_request(100))
      :sent_slowly => tab.set_network(:late_reply(10s))
    }

    if progress is not (:typed | :left_screen) { submit(tab, typing) }
    wait(if progress is :send_failed { 45s } else { 1s })
    (if is_from_other_tab { other } else { tab }).click("Sign out")
    wait(1m)
    expect not is_on_device(tab, typing.text) and not is_on_device(other, typing.text)

    tab.set_network(:ok)
    wait(30s)
    sign_in_by_form(tab, name, "a-password")
    expect not is_on_device(tab, typing.text)
    tab.visit(address)
    is_saved = progress is :sent_slowly and typing is not :sound  // A saved sound loses its accent.
    expect tab.screen().contains(typing.text) == is_saved
    if not is_saved { expect tab.value(typing.field) == "" }
  })
}

test "whoever signs in where a session has ended is shown no typing, and drafts are erased" {
  set_time_limit(2m)
  (typing, is_reloaded) = (each(Typing.all), each(false, true))
  play(() => {
    ((name, tab), admin) = (begin(monday_class(), typing), signed_in("admin"))
    address = tab.address()
    for is_disabled in [true, false] {
      admin.send(Server.people.set_disabled(id_of(admin, name), is_disabled))
    }

    wait(1m)
    if is_reloaded { tab.reload() }
    expect not tab.screen().contains(typing.text)
    sign_in_by_form(tab, "cy", "a-password")
    tab.visit(address)
    expect not tab.screen().contains(typing.text) and not is_on_device(tab, typing.text)

    tab.click("Sign out")
    sign_in_by_form(tab, name, "a-password")
    expect not is_on_device(tab, typing.text)
  })
}
