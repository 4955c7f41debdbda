import test_tabs { css }
import server/scenarios { becomes_true }
import ./helpers { answer, closed_round, invited, joined, monday_class, signed_in, sixty_pairs }
import ./judging
import ./main { play }
import ./people
import ./players
import ./roles { Role }
import ./rounds

with scenarios

test "a tutor opens a class, which nobody else is in" with test_tabs {
  play(() => {
    tab = invited("tia", :tutor).0.open_tab("/")
    tab.type("Class name", "Monday night")
    tab.click("Open the class")
    expect tab.is_visible("Players appear here as they join.")
    tab.click("Classes")
    expect tab.texts(css(".class-card h2")) == ["Monday night"]
    expect tab.is_visible("You're the tutor · 0 players")
    expect joined("ann").open_tab("/").is_visible("You aren't in a class yet.")
  })
}

test "a player can't open a class" with test_tabs {
  play(() => {
    ann = joined("ann")
    expect not ann.open_tab("/").is_visible("Open the class")
    expect ann.send(Server.classes.open("Mine")) fails e and e.kind is :forbidden
  })
}

test "a stranger can't tell that a class exists, even if they're an admin" {
  play(() => {
    cast = monday_class()
    for stranger in [joined("mal"), signed_in("admin")] {
      expect stranger.send(Server.classes.info(cast.id)) fails e and e.kind is :not_found
      expect stranger.send(Server.players.register(cast.id)) fails e and e.kind is :not_found
    }
  })
}

test "a pair that the tutor adds is one consonant on a player's desk" with test_tabs {
  play(() => {
    cast = monday_class()
    (tia, ann) = (cast.tia.open_tab("/classes/{cast.id}"), cast.ann.open_tab("/classes/{cast.id}"))
    ann.click("Sounds")
    ann.type("Half line", "siop")
    expect ann.texts(css("b.top")) == ["s", "p"] and not ann.is_visible("Save the sounds")

    tia.click("Sounds")
    tia.type("Pairs that count as one consonant", "SI")
    tia.press("enter")
    tia.click("Save the sounds")
    expect becomes_true(5s, () => ann.texts(css("b.top")) == ["si", "p"])
    expect ann.texts(css(".pairs span")) == ["ch", "dd", "ff", "ng", "ll", "ph", "rh", "th", "si"]
    expect ann.texts(css(".vowels span")) == ["a", "e", "i", "o", "u", "w", "y"]
  })
}

test "a mistake in the sounds is explained, and nothing is saved" with test_tabs {
  play(() => {
    cast = monday_class()
    tab = cast.tia.open_tab("/classes/{cast.id}/sounds")
    tab.type("Pairs that count as one consonant", "ngh")
    tab.press("enter")
    tab.click("Save the sounds")
    expect tab.is_visible("A pair is two letters, and “ngh” isn't.")
    expect cast.tia.send(Server.classes.info(cast.id)).alphabet == welsh
  })
}

test "a tutor who pastes too many pairs is told the limit, and can still see them" with test_tabs {
  pasted = sixty_pairs().join(each(", ", "  "))
  play(() => {
    cast = monday_class()
    tab = cast.tia.open_tab("/classes/{cast.id}/sounds")
    tab.paste("Pairs that count as one consonant", pasted)
    tab.press("enter")
    tab.click("Save the sounds")
    expect tab.is_visible("List up to 60 vowels and 60 pairs.")
    expect tab.has_text(css("form"), "bq")
  })
}

test "sounds that the tutor hasn't saved yet outlast a reload, and a look at the rounds"
    with test_tabs {
  is_reloaded = each(true, false)
  play(() => {
    cast = monday_class()
    tab = cast.tia.open_tab("/classes/{cast.id}/sounds")
    tab.type("Pairs that count as one consonant", "si")
    tab.press("enter")
    tab.click("Remove: ng")
    scenarios.wait(2s)
    if is_reloaded {
      tab.reload()
    } else {
      tab.click("Rounds")
      tab.click("Sounds")
    }

    tab.click("Save the sounds")
    expect lists_of(cast.tia.send(Server.classes.info(cast.id)).alphabet).pairs
      == ["ch", "dd", "ff", "ll", "ph", "rh", "th", "si"]
  })
}

test "only the tutor changes the sounds, and not from a screen that's out of date" {
  play(() => {
    cast = monday_class()
    change = Edit.of(lists_of(welsh), SoundLists { vowels: ["a"], pairs: [] })
    expect cast.ann.send(Server.classes.set_sounds(cast.id, change)) fails e
      and e.kind is :forbidden
    cast.set_pairs(["ll"])
    expect cast.tia.send(Server.classes.set_sounds(cast.id, change)) fails e
      and e.code == "changed_elsewhere"
  })
}

test "a new class has the Welsh groups and silent h, which its tutor can change and fill in again"
    with test_tabs {
  play(() => {
    cast = monday_class()
    address: Text = "/classes/{cast.id}/sounds"
    (tia, ann) = (cast.tia.open_tab(address), cast.ann.open_tab(address))
    expect ann.texts(css(".groups span")) == ["ff ph", "r rh"]
    expect ann.texts(css(".silent-ones span")) == ["h"]

    tia.click("Remove: r rh")
    tia.type("Groups of consonants that answer each other", "D t d")
    tia.press("enter")
    tia.type("Silent consonants", "Ñ")
    tia.press("enter")
    tia.click("Save the sounds")
    expect becomes_true(5s, () => ann.texts(css(".groups span")) == ["ff ph", "d t"])
    expect ann.texts(css(".silent-ones span")) == ["h", "n"]
    ann.type("Form", "croes")
    ann.type("Half line", "Dan y to")
    ann.type("Answer", "taid i")
    expect ann.is_visible("This passes as Croes.")

    tia.click("Fill in the Welsh ones")
    tia.click("Save the sounds")
    expect cast.lists().groups == ["ff ph", "r rh"] and cast.lists().silent == ["h"]
  })
}

test "a wrong group or silent consonant is named, and nothing is saved" {
  was = lists_of(welsh)
  refused: List<(SoundLists, Text)> = [
    (
      SoundLists { ..was, groups: was.groups + ["n nn"] },
      "“nn” isn't one consonant, so it can't be in the group “n nn”.",
    ),
    (
      SoundLists { ..was, groups: was.groups + ["m"] },
      "The group “m” needs two or more consonants.",
    ),
    (
      SoundLists { ..was, groups: was.groups + ["f ff"] },
      "“ff” can't be in two groups, “ff ph” and “f ff”.",
    ),
    (SoundLists { ..was, silent: ["h", "w"] }, "“w” isn't one consonant, so it can't be silent."),
    (SoundLists { ..was, silent: ["h", "r"] }, "“r” can't be both silent and in the group “r rh”."),
    (
      SoundLists { ..was, pairs: was.pairs.filter(pair => pair != "ph") },
      "“ph” isn't one consonant, so it can't be in the group “ff ph”.",
    ),
  ]

  play(() => {
    cast = monday_class()
    for (lists, reason) in refused {
      expect cast.set_lists(lists) fails e and e.message == reason
      expect cast.lists() == was
    }

    change = Edit.of(was, SoundLists { ..was, groups: ["d t"], silent: [] })
    expect cast.ann.send(Server.classes.set_sounds(cast.id, change)) fails e
      and e.kind is :forbidden
    expect cast.lists() == was
  })
}

test "the first screen counts the rounds that are waiting for each person" with test_tabs {
  play(() => {
    cast = monday_class()
    (answered, _, _) = (cast.new_round(), cast.new_round(), cast.new_round())
    answer(cast.bo, answered, "gwyrdd y llyn")
    _ = closed_round(cast)
    expect cast.bo.open_tab("/").texts(css(".badge")) == ["2 to answer"]
    expect cast.cy.open_tab("/").texts(css(".badge")) == ["3 to answer"]
    expect cast.tia.open_tab("/").texts(css(".badge")) == ["1 to judge"]
    expect cast.ann.open_tab("/").count(css(".badge")) == 0
  })
}

test "a tutor changes their own name and the class's, and a player can't rename it" with test_tabs {
  play(() => {
    cast = monday_class()
    tab = cast.tia.open_tab("/classes/{cast.id}")
    tab.click("Rename")
    tab.type("Class name", "Nos Lun")
    tab.click("Save")
    tab.click("Your account")
    tab.type("The name that your classes see", "Tia Huws")
    tab.click("Change name")

    ann = cast.ann.open_tab("/classes/{cast.id}")
    expect ann.texts(css("h1")) == ["Nos Lun"] and ann.is_visible("With Tia Huws · 3 players")
    expect not ann.is_visible("Rename")
    expect cast.ann.send(Server.classes.rename(cast.id, Edit.of("Nos Lun", "Mine"))) fails e
      and e.kind is :forbidden
  })
}

test "in someone else's class, a tutor or an admin is a player like any other" {
  play(() => {
    cast = monday_class()
    tom = invited("tom", each(Role.tutor, Role.admin)).0
    _ = tom.send(Server.players.join(cast.code()))
    (open, closed) = (cast.new_round(), closed_round(cast))
    answer(tom, open, "gwyrdd y llyn")
    expect tom.send(Server.rounds.one(open)).allowed == [:answer]
    expect tom.send(Server.rounds.one(closed)).entries.is_empty()
    expect tom.send(Server.judging.pick(closed, "gwyrdd y llyn", [])) fails e
      and e.kind is :forbidden
    expect tom.send(Server.players.register(cast.id)) fails e and e.kind is :forbidden
  })
}

test "a tutor who is made a player again keeps their class, but can't open another" {
  play(() => {
    (tia, tia_id) = invited("tia", :tutor)
    id = tia.send(Server.classes.open("Monday night"))
    signed_in("admin").send(Server.people.set_role(tia_id, :player))
    expect tia.send(Server.classes.rename(id, Edit.of("Monday night", "Nos Lun"))) == "Nos Lun"
    expect tia.send(Server.classes.open("Tuesday")) fails e and e.kind is :forbidden
  })
}
