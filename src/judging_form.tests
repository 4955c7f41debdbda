// What becomes of the remarks that a tutor hasn't announced.
import test_tabs { BrowserTab, css }
import server/scenarios { wait }
import ../share/round_terms { Verse }
import ./closing
import ./helpers {
  Cast, announce, choose, closed_round, is_on_device, monday_class, speaks_of_saving,
}
import ./judging
import ./main { play }
import ./rounds

with scenarios, test_tabs

const first = "Remark on gwyrdd y llwyn"
const second = "Remark on gwyrdd y llyn"

fn remarked(cast: Cast, round_id: Str) -> BrowserTab {
  tab = cast.tia.open_tab("/rounds/{round_id}")
  tab.type(second, "Da iawn")
  wait(2s)
  tab
}

test "a remark waits under its answer until she announces the winner" {
  days = each(8, 29)  // Her session ends on the 30th.
  play(() => {
    cast = monday_class()
    id = closed_round(cast)
    remarked(cast, id).close()
    wait(24h * days)
    tab = cast.tia.open_tab("/rounds/{id}")
    expect tab.value(first) == "" and tab.value(second) == "Da iawn"
    expect tab.is_visible("You typed this earlier, and it hasn't been saved.")

    choose(tab, "gwyrdd y llwyn")
    announce(tab)
    expect cast.bo.open_tab("/rounds/{id}").texts(css(".entry:not(.gold) .remark")) == ["Da iawn"]
    expect not speaks_of_saving(tab) and not is_on_device(tab, "Da iawn")
    tab.reload()
    expect not speaks_of_saving(tab) and tab.texts(css(".remark")) == ["Da iawn"]
  })
}

test "a remark that she discards is gone from the device" {
  play(() => {
    cast = monday_class()
    tab = remarked(cast, closed_round(cast))
    tab.reload()
    tab.click("Discard")
    expect tab.value(second) == "" and not is_on_device(tab, "Da iawn")
    tab.reload()
    expect tab.value(second) == "" and not speaks_of_saving(tab)
  })
}

test "once she has called the round off from her phone, no remark or answer is shown" {
  play(() => {
    cast = monday_class()
    id = closed_round(cast)
    tab = remarked(cast, id)
    cast.tia.send(Server.closing.call_off(id))
    for _ in 0..2 {
      wait(2s)
      expect tab.is_visible("The tutor called this round off, so its answers stay hidden.")
      expect not tab.screen().contains("Da iawn") and not tab.screen().contains("gwyrdd")
      tab.reload()
    }
  })
}

test "nor is it quoted by a tab that was hidden, or whose announcement came too late" {
  is_announcing = each(false, true)
  play(() => {
    cast = monday_class()
    id = closed_round(cast)
    tab = remarked(cast, id)
    if is_announcing {
      tab.set_network(:late_request(1s))
      choose(tab, "gwyrdd y llwyn")
      announce(tab)
    } else {
      tab.hide()
    }

    cast.tia.send(Server.closing.call_off(id))
    other = cast.tia.open_tab("/rounds/{id}")
    wait(10s)
    tab.set_network(:ok)
    tab.show()
    wait(1m)
    for screen in [tab.screen(), other.screen()] {
      expect screen.contains("The tutor called this round off")
      expect not screen.contains("Da iawn") and not screen.contains("gwyrdd")
    }

    expect not is_on_device(tab, "Da iawn")
  })
}

test "a round that ends takes its own remarks, and not another round's or her unsaved sounds" {
  play(() => {
    cast = monday_class()
    (ended, waiting) = (closed_round(cast), closed_round(cast))
    tab = remarked(cast, ended)
    tab.visit("/rounds/{waiting}")
    tab.type(first, "Bron iawn")
    tab.visit("/classes/{cast.id}/sounds")
    tab.type("Pairs that count as one consonant", "si")
    tab.press("enter")
    cast.tia.send(Server.closing.call_off(ended))
    expect is_on_device(tab, "Da iawn")

    tab.visit("/rounds/{ended}")
    wait(5s)
    expect not is_on_device(tab, "Da iawn")
    tab.visit("/rounds/{waiting}")
    expect tab.value(first) == "Bron iawn" and tab.value(second) == ""
    tab.visit("/classes/{cast.id}/sounds")
    expect tab.is_visible("Remove: si") and not cast.lists().pairs.has("si")
  })
}

test "an answer keeps its remark, and can win, however it was spaced" {
  play(() => {
    cast = monday_class()
    odd: Verse = " \"gwyrdd\"\r\n y\tllyn "
    id = closed_round(cast, by_bo: odd)
    tab = cast.tia.open_tab("/rounds/{id}")
    tab.type(css(".entry + .entry textarea"), "Da iawn")
    tab.click(css(".entry + .entry input"))
    wait(2s)
    tab.reload()
    announce(tab)
    winners = cast.ann.send(Server.rounds.one(id)).card.winners
    expect winners.map(it => (it.text, it.remark)) == [(odd, some("Da iawn"))]
  })
}

// ## Any steps, against a model

type Place = upper | lower

type Step =
  | remark(Place)
  | clear(Place)
  | choose(Place)
  | reload
  | visit_classes
  | close_for_days
  | back_out

type Steps = List<Step> where it.size <= 6
type Ending = announced | decided_on_phone | called_off_on_phone

table Place.answer(self) -> Str {
  :upper => "gwyrdd y llwyn"
  :lower => "gwyrdd y llyn"
}

test "each remark, and her choice, stays with its answer until the round ends, and no longer" (
  steps: Steps,
  ending: Ending,
  is_away_at_end: Bool,
) {
  set_time_limit(2m)
  play(() => {
    cast = monday_class()
    id = closed_round(cast)
    var tab = cast.tia.open_tab("/rounds/{id}")
    var notes = [Text(), Text()], chosen: Place? = none
    opening: List<Step> = [:remark(:lower), :close_for_days]
    for count, step in opening + steps {
      match step {
        :remark(place) | :clear(place) => {
          notes[Int(place)] = if step is :remark(_) { "Da iawn {count}" } else { "" }
          tab.type("Remark on {place.answer()}", notes[Int(place)])
        }
        :choose(place) => {
          choose(tab, place.answer())
          chosen = place
        }
        :reload => tab.reload()
        :visit_classes => {
          tab.click("Classes")
          tab.visit("/rounds/{id}")
        }
        :close_for_days => {
          tab.close()
          wait(96h)
          tab = cast.tia.open_tab("/rounds/{id}")
        }
        :back_out if chosen is not none => {
          tab.click("Announce the winner")
          tab.click("Cancel")
        }
        else => {}
      }

      wait(2s)
      for place in Place.all {
        expect tab.value("Remark on {place.answer()}") == notes[Int(place)]
        expect tab.is_checked(css("input[aria-label='{place.answer()}']")) == (chosen == place)
      }
    }

    if ending is :announced {
      choose(tab, "gwyrdd y llwyn")
      announce(tab)
    }

    if is_away_at_end { tab.click("Classes") }
    if ending is :decided_on_phone { cast.tia.send(Server.judging.pick(id, "gwyrdd y llwyn", [])) }
    if ending is :called_off_on_phone { cast.tia.send(Server.closing.call_off(id)) }
    if is_away_at_end { tab.visit("/rounds/{id}") }
    for _ in 0..2 {
      wait(2s)
      shown = notes.filter(note => not note.is_empty() and tab.screen().contains(note))
      expect shown == notes.filter(note => not note.is_empty() and ending is :announced)
      expect tab.screen().contains("gwyrdd") == (ending is not :called_off_on_phone)
      expect not speaks_of_saving(tab) and not is_on_device(tab, "gwyrdd")
      tab.reload()
    }
  })
}
