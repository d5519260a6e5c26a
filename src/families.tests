import test_tabs { css, open_blank_tab }
import server/scenarios
import ./account { join_by_form, joined }
import ./helpers/moves { founder }
import ./main { play }

test "a newcomer starts a family, in their device's time zone" with scenarios, test_tabs {
  play(() => {
    tab = open_blank_tab()
    tab.set_time_zone("Australia/Perth")
    tab.visit("/")
    join_by_form(tab, "Mom")
    expect tab.value("Time zone at home") == "Australia/Perth"
    tab.type("Family name", "The Kellys")
    tab.click("Start a family")
    expect tab.texts(css("h1")) == ["The Kellys"]
  })
}

test "a family needs a real time zone, and nobody starts a second" with scenarios {
  play(() => {
    expect joined("Dad").send(Server.families.start("Us", "Mars/Olympus")) fails e
      and e.message == "Choose a time zone from the list."
    expect founder("Mom").send(Server.families.start("Again", "UTC")) fails e
      and e.message == "You're already in a family."
  })
}
