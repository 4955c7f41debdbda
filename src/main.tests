// Scenes run the real main on a simulated network, disk and clock.
import test_tabs { css, open_tab }
import server/scenarios
import ./account { joined }  // so that stet eval has it

// Starts the server and runs a scene. Put any settings that the server needs here, as in "LIMIT=5".
pub fn play(scene: fn()) {
  settings: [Str] = [
    "ADMIN_EMAIL=admin@example.com",
    "ADMIN_PASSWORD=a-password",
    "SMTP={scenarios.mail_relay_address("smtp")}",
    "MAIL_FROM=app@example.com",
    "SITE_URL=https://app.example",
  ]

  scenarios.run(main, settings: settings, scene)
}

// ## The practice desk, which needs no account

test "the desk puts each consonant over its echo, and keeps pairs whole" with scenarios, test_tabs {
  play(() => {
    tab = open_tab("/")
    tab.click("Try one yourself, with no account")
    tab.click("Try Gardd y llan")
    tab.type("Answer", "Agor dydd")
    expect tab.texts(css("b.top")) == ["G", "r", "dd", "ll", "n"]
    expect tab.texts(css("b.bottom")) == ["g", "r", "d", "dd", ""]
    expect tab.texts(css(".opening .bottom")) == ["A"]
    expect tab.texts(css(".matched b")) == ["G", "g", "r", "r"]
    expect tab.texts(css(".unmatched b")) == ["dd", "d"]
    expect tab.is_visible("Consonant 3 should be “dd”, but the answer has “d”.")
  })
}

test "the desk follows an answer as it grows, passes and runs over" with scenarios, test_tabs {
  play(() => {
    tab = open_tab("/practice")
    tab.type("Answer", "bwrw")
    expect tab.texts(css(".awaited .tie")) == ["3"] and tab.count(css(".unmatched")) == 0
    tab.type("Answer", "bwrw eira")
    expect tab.count(css(".matched")) == 3 and tab.is_visible("Every consonant is answered.")
    tab.type("Answer", "bwrw eira mawr")
    expect tab.texts(css(".unmatched b")) == ["", "m"]
    tab.type("Half line", "a wy")
    expect tab.is_visible("Write a half line that has a consonant in it.")
  })
}
