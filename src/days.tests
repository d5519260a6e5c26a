// A scene starts on Monday, March 1, 2027, just after 09:00 UTC.
import tasks
import test_tabs { BrowserTab, css }
import server/scenarios { TestClient, wait }
import ./helpers/moves { admitted, founder, go_to_work, march, set_feat }
import ./helpers/setups { Kellys, kellys_playing }
import ./main { play }

fn marked_dates(member: TestClient) -> List<Date> {
  member.send(Server.days.mine()).marked.map(it => it.date)
}

test "a roster repeats its stretch, with the days at home between" with scenarios {
  play(() => {
    dad = founder("Dad")
    roster = Roster { days_home: 3, swings: 3 }
    expect dad.send(Server.days.mark_stretch(march(2), march(3), :work, roster)) == 6
    expect marked_dates(dad) == [2, 3, 7, 8, 12, 13].map(march)
    _ = dad.send(Server.days.mark_stretch(march(3), march(12), none, none))
    expect marked_dates(dad) == [2, 13].map(march)
  })
}

test "today can be changed, but not yesterday" with scenarios {
  play(() => {
    dad = founder("Dad")
    dad.send(Server.days.mark_day(march(1), :work))
    wait(24h)
    expect dad.send(Server.days.mark_day(march(1), each<Reason?>(none, :exam))) fails e
      and e.message == "A day that has passed can't be changed."
    expect go_to_work(dad, 0, 5) fails e and e.message == "A day that has passed can't be changed."
    expect dad.send(Server.days.mine()).marked == [MarkedDay { date: march(1), reason: :work }]
  })
}

test "a day passes at midnight at home, and not in UTC" with scenarios {
  play(() => {
    // Perth is 8 hours ahead of UTC, and Honolulu is 10 behind.
    (perth, honolulu) = (founder("Dad", "Australia/Perth"), founder("Kai", "Pacific/Honolulu"))
    honolulu.send(Server.days.mark_day(march(0), :work))
    wait(6h + 55m)
    perth.send(Server.days.mark_day(march(1), :work))
    wait(10m)
    expect perth.send(Server.days.mark_day(march(1), none)) fails e and e.kind is :invalid
  })
}

test "a stretch that's backward or runs past a year marks nothing" with scenarios {
  play(() => {
    dad = founder("Dad")
    expect go_to_work(dad, 5, 4) fails e and e.message == "The last day comes before the first."
    too_long =
      Server.days.mark_stretch(march(1), march(14), :work, Roster { days_home: 7, swings: 18 })
    far_off =
      Server.days.mark_stretch(march(1), Date { year: 9999, month: 12, day: 31 }, :work, none)
    expect dad.send(each(too_long, far_off)) fails e
      and e.message == "Days can only be marked up to a year ahead."
    expect marked_dates(dad).is_empty()
    go_to_work(dad, 367, 367)
  })
}

test "days that are marked at once, from several devices, are all kept" with scenarios {
  play(() => {
    simulate(only: [], () => {
      dad = founder("Dad")
      kit = admitted(dad, "Kit")
      _ = tasks.map_index(4, i => {
        (if i == 3 { kit } else { dad }).post_call(Server.days.mark_day(march(2 + i), :work))
      })

      expect marked_dates(dad) == [2, 3, 4].map(march) and marked_dates(kit) == [march(5)]
    })
  })
}

// ## Through the page

fn days_drawn_as(tab: BrowserTab, reason: Str) -> List<Text> {
  tab.texts(css(".day.marked-{reason}"))
}

test "a tap marks a day, another clears it, and a past day is locked" with scenarios, test_tabs {
  play(() => {
    kit = founder("Kit")
    wait(24h)
    tab = kit.open_tab("/days")
    tab.click("Mar 4: Free")
    tab.click("Mar 5: Free")
    tab.click("Exam")
    tab.click("Mar 2: Free")
    tab.click("Mar 5: Work")
    tab.click("Mar 2: Exam")
    tab.reload()
    expect days_drawn_as(tab, "work") == ["4"] and days_drawn_as(tab, "exam") == ["5"]
    expect tab.is_disabled("Mar 1: Free") and not tab.is_disabled("Mar 2: Free")
  })
}

test "a miner enters a roster, and the family sees it" with scenarios, test_tabs {
  play(() => {
    dad = founder("Dad")
    tab = dad.open_tab("/days")
    tab.type("First day", "2027-03-27")
    tab.type("Last day", "2027-03-29")
    tab.click("Repeat as a roster")
    tab.type("Swings in all", "2")
    tab.click("Save these days")
    expect tab.is_visible("Marked 6 days.") and days_drawn_as(tab, "work") == ["27", "28", "29"]
    tab.click("Next month")
    expect tab.texts(css("#month")) == ["April 2027"]
      and days_drawn_as(tab, "work") == ["6", "7", "8"]
    expect tab.count(css(".month > span")) == 7 + 3  // April begins on a Thursday.

    kit = admitted(dad, "Kit").open_tab("/days")
    expect days_drawn_as(kit, "work").is_empty() and kit.count(css(".cell.marked-work")) == 2
    expect kit.texts(css(".date.monday")) == ["M 1", "M 8", "M 15", "M 22"]
    for day in ["Dad, Fri, Mar 26: Free", "Dad, Sat, Mar 27: Work", "Kit, Sat, Mar 27: Free"] {
      expect kit.count(css(".cell[title='{day}']")) == 1
    }
  })
}

test "a roster has at most 52 swings, and 365 days off between them" with scenarios, test_tabs {
  play(() => {
    dad = founder("Dad")
    tab = dad.open_tab("/days")
    for field in ["First day", "Last day"] { tab.type(field, "2027-03-08") }
    tab.click("Repeat as a roster")
    for (days_off, swings, why) in [
      (6, 53, "Enter a number from 1 to 52."),
      (366, 1, "Enter from 1 to 365 days."),
    ] {
      save_roster(tab, days_off, swings)
      expect tab.texts(css("form .field-error, form .form-error")) == [why]
      expect marked_dates(dad).is_empty()
    }

    save_roster(tab, 6, 52)
    expect tab.is_visible("Marked 52 days.") and marked_dates(dad).size == 52
    expect marked_dates(dad).last() == Date { year: 2028, month: 2, day: 28 }
  })
}

fn save_roster(tab: BrowserTab, days_off: Int, swings: Int) {
  tab.type("Days off between", "{days_off}")
  tab.type("Swings in all", "{swings}")
  tab.click("Save these days")
}

test "a stretch is marked and cleared without a roster" with scenarios, test_tabs {
  play(() => {
    tab = founder("Kit").open_tab("/days")
    for (last, reason) in [("2027-03-10", "exam"), ("2027-03-08", "")] {
      tab.type("First day", "2027-03-08")
      tab.type("Last day", last)
      tab.type("Mark as", reason)
      tab.click("Save these days")
    }

    expect tab.is_visible("Cleared 1 day.") and days_drawn_as(tab, "exam") == ["9", "10"]
  })
}

test "a tap that arrives after midnight is refused, and the day goes back"
    with scenarios, test_tabs {
  play(() => {
    dad = founder("Dad")
    wait(14h + 59m)
    tab = dad.open_tab("/days")
    wait(50s)
    tab.set_network(:offline)
    tab.click("Mar 1: Free")
    expect days_drawn_as(tab, "work") == ["1"]
    wait(15s)
    tab.set_network(:ok)
    wait(20s)
    expect days_drawn_as(tab, "work").is_empty()
    expect tab.has_text(css("body"), "A day that has passed can't be changed.")
  })
}

test "my own deadline is flagged on my calendar, and moves as I mark days"
    with scenarios, test_tabs {
  play(() => {
    Kellys { mom, dad, kit } = kellys_playing()
    go_to_work(dad, 2, 15)
    set_feat(mom)
    tab = kit.open_tab("/days")
    expect tab.texts(css(".day:has(.danger)")) == ["4"]
    tab.click("Mar 3: Free")
    expect tab.texts(css(".day:has(.danger)")) == ["5"] and tab.is_visible("Mar 5: Deadline")
  })
}
