import test_tabs { css }
import server/scenarios
import ./account { joined }
import ./main { play }
import ./people { invited }

with scenarios

test "a tutor opens a class, which nobody else is in" with test_tabs {
  play(() => {
    tab = invited("tia", :tutor).0.open_tab("/")
    tab.type("Class name", "Monday night")
    tab.click("Open the class")
    expect tab.texts(css(".class-card h2")) == ["Monday night"]
    expect joined("ann").send(Server.classes.mine()).is_empty()
  })
}

test "a player can't open a class" with test_tabs {
  play(() => {
    ann = joined("ann")
    expect not ann.open_tab("/").is_visible("Open the class")
    expect ann.send(Server.classes.open("Mine")) fails e and e.kind is :forbidden
  })
}
