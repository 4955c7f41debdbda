import test_tabs { css }
import server/scenarios { TestClient }
import ./account { joined }
import ./main { play }
import ./people { invited }
import ./players

with scenarios

// Most scenes begin with this class, whose tutor is Tia and whose players are Ann, Bo and Cy.
pub data Cast { id: Text, tia: TestClient, ann: TestClient, bo: TestClient, cy: TestClient }

pub fn monday_class() -> Cast {
  (tia, _) = invited("tia", :tutor)
  id = tia.send(Server.classes.open("Monday night"))
  code = tia.send(Server.players.register(id)).code
  Cast { id, tia, ann: enrolled("ann", code), bo: enrolled("bo", code), cy: enrolled("cy", code) }
}

pub fn enrolled(name: Str, code: Str) -> TestClient {
  player = joined(name)
  _ = player.send(Server.players.join(code))
  player
}

pub fn Cast.code(self) -> Text { @tia.send(Server.players.register(@id)).code }

pub fn Cast.remove(self, name: Str) {
  listed = @tia.send(Server.players.register(@id)).players
  player = listed.first_where(it => it.name == name) else panic("not listed")
  @tia.send(Server.players.set_removed(@id, player.id, true))
}

test "a tutor opens a class, which nobody else is in" with test_tabs {
  play(() => {
    tab = invited("tia", :tutor).0.open_tab("/")
    tab.type("Class name", "Monday night")
    tab.click("Open the class")
    expect tab.is_visible("Players appear here as they join.")
    tab.click("Classes")
    expect tab.texts(css(".class-card h2")) == ["Monday night"]
    expect tab.is_visible("You're the tutor · 0 players")
    expect joined("ann").open_tab("/").is_visible("You aren't in a class yet.")
  })
}

test "a player can't open a class" with test_tabs {
  play(() => {
    ann = joined("ann")
    expect not ann.open_tab("/").is_visible("Open the class")
    expect ann.send(Server.classes.open("Mine")) fails e and e.kind is :forbidden
  })
}

test "a stranger can't tell that a class exists, even if they're an admin" {
  play(() => {
    cast = monday_class()
    for stranger in [joined("mal"), account.signed_in("admin")] {
      expect stranger.send(Server.classes.info(cast.id)) fails e and e.kind is :not_found
      expect stranger.send(Server.players.register(cast.id)) fails e and e.kind is :not_found
    }
  })
}
