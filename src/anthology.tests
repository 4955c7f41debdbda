import test_tabs { css }
import server/scenarios { wait }
import ../share/round_terms { Remark, Verse }
import ./closing
import ./helpers { announce, answer, close_and_pick, closed_round, monday_class }
import ./judging
import ./main { play }
import ./rounds

with scenarios

test "the anthology has each decided line with its winner, the latest first" with test_tabs {
  play(() => {
    cast = monday_class()
    tab = cast.cy.open_tab("/classes/{cast.id}/anthology")
    expect tab.is_visible("Each half line will be kept here with its winning answer.")
    (first, second, _) =
      (closed_round(cast), closed_round(cast, by_bo: "gwyrdd y llwyn"), closed_round(cast))
    cast.tia.send(Server.closing.call_off(closed_round(cast)))
    cast.tia.send(Server.judging.pick(second, "gwyrdd y llwyn", []))
    wait(1s)
    remarks = [
      Remark { answer: "gwyrdd y llwyn", note: "Close." },
      Remark { answer: "gwyrdd y llyn", note: "Clear." },
    ]
    cast.tia.send(Server.judging.pick(first, "gwyrdd y llyn", remarks))
    tab.reload()
    expect tab.texts(css(".anthology .verse"))
      == ["Gardd y llan | gwyrdd y llyn", "Gardd y llan | gwyrdd y llwyn"]
    expect tab.texts(css(".anthology small")) == [
      "Set by ann, answered by bo · Mar 1, 2027",
      "Set by ann, answered by bo and cy · Mar 1, 2027",
    ]
    expect tab.texts(css(".remark")) == ["Clear."]
  })
}

test "of joint winners' answers, the anthology has the one that the tutor read" with test_tabs {
  play(() => {
    cast = monday_class()
    id = closed_round(cast, by_bo: "~gwyrdd 666 y llyn", by_cy: "Gwyrdd y llyn")
    expect cast.tia.send(Server.rounds.one(id)).entries.map(it => it.text) == ["Gwyrdd y llyn"]
    cast.tia.send(Server.judging.pick(id, "Gwyrdd y llyn", []))
    tab = cast.ann.open_tab("/classes/{cast.id}/anthology")
    expect tab.texts(css(".anthology .verse")) == ["Gardd y llan | Gwyrdd y llyn"]
  })
}

const spellings: List<Verse> = [
  "gwyrdd y llyn", "Gwyrdd-y-llyn!", "~gwyrdd 6 y llyn", "gwyrdd y llwyn",
]

test "whoever sent what, the anthology prints just what the tutor read and chose" with test_tabs {
  (by_bo, by_cy) = (spellings[each(0..spellings.size)], spellings[each(0..spellings.size)])
  play(() => {
    cast = monday_class()
    tab = cast.tia.open_tab("/rounds/{closed_round(cast, by_bo, by_cy)}")
    chosen = tab.texts(css(".entry .verse")).last() else never
    tab.click(css(".entry:last-of-type input"))
    announce(tab)
    tab.visit("/classes/{cast.id}/anthology")
    expect tab.texts(css(".anthology .verse")) == ["Gardd y llan | {chosen}"]
  })
}

test "the second page starts where the first one ends" with test_tabs {
  play(() => {
    cast = monday_class()
    for number in 1..=22 {
      id = cast.new_round("Bore oer {number}")
      answer(cast.bo, id, "bwrw eira")
      close_and_pick(cast.tia, id, "bwrw eira")
      wait(1s)
    }

    tab = cast.cy.open_tab("/classes/{cast.id}/anthology")
    expect tab.texts(css(".anthology .verse")).last() == "Bore oer 3 | bwrw eira"
    tab.click("Older lines")
    expect tab.texts(css(".anthology .verse"))
      == ["Bore oer 2 | bwrw eira", "Bore oer 1 | bwrw eira"]
    expect not tab.is_visible("Older lines")
  })
}
