// What a sign-out leaves on the device, which a rival may use next.
import test_tabs { BrowserTab, TabStorageArea, css }
import server/scenarios { becomes_true, kill, start, wait }
import ./account { sign_in_by_form }
import ./answers { answer, saved_answer }
import ./classes { Cast, monday_class }
import ./main { play }
import ./rounds

with scenarios, test_tabs

// This looks in the areas that everyone shares, and in those of whoever the tab was loaded for.
pub fn is_on_device(tab: BrowserTab, text: Str) -> Bool {
  TabStorageArea.all.any(area => {
    tab.stored_keys(area).any(key => "{key} {tab.stored(area, key) else ""}".contains(text))
  })
}

// Every line about unsaved text has this word.
pub fn speaks_of_saving(tab: BrowserTab) -> Bool { tab.screen().contains("saved") }

pub fn sea_round(cast: Cast) -> Text {
  cast.tia.send(Server.rounds.set(cast.id, "Cân y môr", :day))
}

test "an answer whose send is stuck goes at a sign-out, with the one that it was to replace" {
  set_time_limit(2m)
  (is_first, is_server_down, has_second_tab) =
    (each(false, true), each(false, true), each(false, true))
  play(() => {
    cast = monday_class()
    id = sea_round(cast)
    if not is_first { answer(cast.bo, id, "cwyn y mor") }
    tab = cast.bo.open_tab("/rounds/{id}")
    tab.type("Your answer", "cwyn y mur")
    if has_second_tab { _ = cast.bo.open_tab("/rounds/{id}") }
    wait(2s)
    expect is_on_device(tab, "cwyn y mur")

    if is_server_down { kill() } else { tab.set_network(:offline) }
    tab.click(css("form .primary"))
    wait(1s)
    tab.click("Sign out")
    expect becomes_true(1m, () => tab.screen().contains("You're signed out on this device"))
    expect not is_on_device(tab, "cwyn")

    if is_server_down { start([]) } else { tab.set_network(:ok) }
    wait(30s)
    sign_in_by_form(tab, "bo", "a-password")
    expect not speaks_of_saving(tab)
    tab.visit("/rounds/{id}")
    expect tab.texts(css(".seal q")) == (if is_first { List<Text>() } else { ["cwyn y mor"] })
    expect tab.value("Your answer") == (if is_first { "" } else { "cwyn y mor" })
    expect not speaks_of_saving(tab) and not is_on_device(tab, "cwyn")
  })
}

test "an answer that had reached the server still counts after a sign-out" {
  play(() => {
    cast = monday_class()
    id = sea_round(cast)
    tab = cast.bo.open_tab("/rounds/{id}")
    tab.type("Your answer", "cwyn y mur")
    tab.set_network(:lost_reply(100), only: "answers/send")
    tab.click("Send my answer")
    wait(1s)
    tab.click("Sign out")
    wait(1m)
    tab.set_network(:ok)
    sign_in_by_form(tab, "bo", "a-password")
    expect not is_on_device(tab, "cwyn")
    tab.visit("/rounds/{id}")
    expect tab.texts(css(".seal q")) == ["cwyn y mur"]
  })
}
