import test_tabs { BrowserTab, css, open_tab }
import server/scenarios { becomes_true, checkpoint }
import ./classes
import ./helpers { joined, mailed_code, monday_class }
import ./main { play }

with scenarios

fn join_by_form(tab: BrowserTab, name: Str) {
  tab.click("Create an account")
  tab.type("Email", "{name}@example.com")
  tab.type("Name", name)
  tab.type("Password", "a-password")
  since = checkpoint()
  tab.click("Join")
  tab.type("Code", mailed_code(name, since))
  tab.click("Join")
}

test "a player joins with the code, however they type it" with test_tabs {
  play(() => {
    (cast, tab) = (monday_class(), joined("al").open_tab("/"))
    register = cast.tia.open_tab("/classes/{cast.id}/players")
    tab.type("Code from your tutor", "BBB-BBB-BBB")
    tab.click("Join the class")
    expect tab.is_visible("No class has that code. Ask your tutor for it.")
    tab.type(
      "Code from your tutor",
      register.texts(css(".code"))[0].lower_ascii().replace("-", " "),
    )
    tab.click("Join the class")
    expect tab.is_visible("With tia · 4 players") and not tab.is_visible("Players")
    expect becomes_true(5s, () => register.texts(css(".player")) == ["al", "ann", "bo", "cy"])
  })
}

test "a link leads a newcomer through making an account and into the class" with test_tabs {
  play(() => {
    cast = monday_class()
    register = cast.tia.open_tab("/classes/{cast.id}/players")
    register.click("Copy a link to join")
    expect register.copied() is some(link)
      and link.starts_with("http")
      and link.ends_with("/join/{cast.code()}")
    tab = open_tab("/join/{cast.code()}")
    join_by_form(tab, "di")
    expect tab.is_visible("tia invites you to join this class.")
    tab.click("Join the class")
    expect tab.address() == "/classes/{cast.id}"
  })
}

test "joining again changes nothing, and nor does the tutor's joining" {
  play(() => {
    cast = monday_class()
    for person in [copy cast.ann, copy cast.tia] {
      expect person.send(Server.players.join(cast.code())) == cast.id
      expect person.send(Server.classes.mine()).map(card => card.info.player_count) == [3]
    }
  })
}

test "a removed player stays out until the tutor lets them back in" with test_tabs {
  play(() => {
    cast = monday_class()
    tab = cast.tia.open_tab("/classes/{cast.id}/players")
    tab.click("Remove ann")
    tab.click("Remove")
    expect tab.is_visible("You're the tutor · 2 players")
    expect cast.ann.send(Server.classes.mine()).is_empty()
    expect cast.ann.send(Server.classes.info(cast.id)) fails e and e.kind is :forbidden
    expect cast.ann.send(Server.players.join(cast.code())) fails e
      and e.message == "The tutor has removed you from that class."
    tab.click("Let ann back in")
    expect cast.ann.send(Server.classes.mine()).size == 1
  })
}

test "a new code ends the old one" with test_tabs {
  play(() => {
    (cast, di) = (monday_class(), joined("di"))
    (old_code, tab) = (cast.code(), cast.tia.open_tab("/classes/{cast.id}/players"))
    tab.click("Make a new code")
    tab.click("Replace it")
    expect di.send(Server.players.join(old_code)) fails e and e.kind is :invalid
    expect di.send(Server.players.join(tab.texts(css(".code"))[0])) == cast.id
  })
}

test "a player can't see the code, renew it or remove a rival" {
  play(() => {
    cast = monday_class()
    bo_id = copy cast.tia.send(Server.players.register(cast.id)).players[1].id
    expect cast.ann.send(Server.players.register(cast.id)) fails e and e.kind is :forbidden
    expect cast.ann.send(Server.players.renew_code(cast.id)) fails e and e.kind is :forbidden
    expect cast.ann.send(Server.players.set_removed(cast.id, bo_id, true)) fails e
      and e.kind is :forbidden
  })
}
