// What becomes of the remarks that a tutor hasn't announced.
import test_tabs { BrowserTab, css }
import server/scenarios { wait }
import ./classes { Cast, monday_class }
import ./judging { closed_round }
import ./main { play }
import ./sign_out { is_on_device, speaks_of_saving }
import ./closing

with scenarios, test_tabs

const first = "Remark on gwyrdd y llwyn"
const second = "Remark on gwyrdd y llyn"

fn remarked(cast: Cast, round_id: Str) -> BrowserTab {
  tab = cast.tia.open_tab("/rounds/{round_id}")
  tab.type(second, "Da iawn")
  wait(2s)
  tab
}

fn announce(tab: BrowserTab, winner: Str) {
  tab.click(css("input[aria-label='{winner}']"))
  tab.click("Announce the winner")
  tab.click("Announce it")
}

test "a remark waits under its answer until she announces the winner" {
  days = each(8, 29)  // Her session ends on the 30th.
  play(() => {
    cast = monday_class()
    id = closed_round(cast)
    remarked(cast, id).close()
    wait(24h * days)
    tab = cast.tia.open_tab("/rounds/{id}")
    expect tab.value(first) == "" and tab.value(second) == "Da iawn"
    expect tab.is_visible("You typed this earlier, and it hasn't been saved.")

    announce(tab, "gwyrdd y llwyn")
    expect cast.bo.open_tab("/rounds/{id}").texts(css(".entry:not(.gold) .remark")) == ["Da iawn"]
    expect not speaks_of_saving(tab) and not is_on_device(tab, "Da iawn")
    tab.reload()
    expect not speaks_of_saving(tab) and tab.texts(css(".remark")) == ["Da iawn"]
  })
}

test "a remark that she discards is gone from the device" {
  play(() => {
    cast = monday_class()
    tab = remarked(cast, closed_round(cast))
    tab.reload()
    tab.click("Discard")
    expect tab.value(second) == "" and not is_on_device(tab, "Da iawn")
    tab.reload()
    expect tab.value(second) == "" and not speaks_of_saving(tab)
  })
}

test "once she has called the round off from her phone, no remark or answer is shown" {
  play(() => {
    cast = monday_class()
    id = closed_round(cast)
    tab = remarked(cast, id)
    cast.tia.send(Server.closing.call_off(id))
    for _ in 0..2 {
      wait(2s)
      expect tab.is_visible("The tutor called this round off, so its answers stay hidden.")
      expect not tab.screen().contains("Da iawn") and not tab.screen().contains("gwyrdd")
      tab.reload()
    }
  })
}
