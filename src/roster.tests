// Days are those of March, and run on past the 31st, so 42 is April 11.
import tasks
import test_server
import test_tabs { BrowserTab, css }
import server/scenarios { TestClient, becomes_true, kill, start, wait }
import ./days { Direction }
import ./helpers/moves { go_to_work, march, move_roster, set_feat, skip_days }
import ./helpers/readings { deadlines, strikes }
import ./helpers/setups { Kellys, kellys_playing }
import ./main { play }

// It's March 1 and Mom's turn. Dad works March 8 to 21, and March 29 to April 11.
fn with_two_swings() -> Kellys {
  family = kellys_playing()
  go_to_work(family.dad, 8, 21)
  go_to_work(family.dad, 29, 42)
  family
}

// The first and last day of each unbroken stretch that's marked for that reason.
fn stretches(member: TestClient, reason: Reason = :work) -> List<(Int, Int)> {
  var found = List<(Int, Int)>()
  for marked in member.send(Server.days.mine()).marked {
    if marked.reason != reason { continue }
    day = marked.date.day_number() - march(0).day_number()
    if found.last()?.1 == day - 1 { found[found.size - 1].1 = day } else { found.push((day, day)) }
  }

  found
}

test "a roster moves later, and back again" with scenarios {
  play(() => {
    Kellys { dad, .. } = with_two_swings()
    expect move_roster(dad, 8, 2) == 28 and stretches(dad) == [(10, 23), (31, 44)]
    expect move_roster(dad, 10, -2) == 28 and stretches(dad) == [(8, 21), (29, 42)]
  })
}

test "a swing moves earlier, even onto the one before, which stays" with scenarios {
  play(() => {
    Kellys { dad, .. } = with_two_swings()
    if each(true, false) {
      expect move_roster(dad, 25, -3) == 14 and stretches(dad) == [(8, 21), (26, 39)]
    } else {
      expect move_roster(dad, 25, -10) == 14 and stretches(dad) == [(8, 32)]
    }
  })
}

test "a move later lengthens a swing just if From and the day before are both Work" with scenarios {
  play(() => {
    Kellys { dad, .. } = with_two_swings()
    expect move_roster(dad, 15, 1) == 21 and stretches(dad) == [(8, 22), (30, 43)]
    expect move_roster(dad, 23, 2) == 14 and stretches(dad) == [(8, 22), (32, 45)]
    dad.send(Server.days.mark_day(march(14), :exam))
    expect move_roster(dad, 15, 1) == 22 and stretches(dad) == [(8, 13), (16, 23), (33, 46)]
  })
}

test "a swing that's moved later from inside grows longer, so it costs no strike" with scenarios {
  play(() => {
    Kellys { mom, dad, .. } = with_two_swings()
    skip_days(9)
    expect move_roster(dad, 10, 4) == 26 and stretches(dad) == [(8, 25), (33, 46)]
    set_feat(mom)
    expect deadlines(mom)[0] == "2027-03-28"
    skip_days(4)
    expect strikes(mom)[1] == 0
    expect move_roster(dad, 18, -4) == 22 and stretches(dad) == [(8, 21), (29, 42)]
  })
}

test "a swing that has begun grows from a day inside it, but doesn't move from its first"
    with scenarios {
  play(() => {
    Kellys { dad, .. } = with_two_swings()
    skip_days(9)
    expect move_roster(dad, 8, 4) fails e
      and e.message == "That would change a day that has passed."
    expect stretches(dad) == [(8, 21), (29, 42)]
    expect move_roster(dad, 9, 4) == 27 and stretches(dad) == [(8, 25), (33, 46)]
  })
}

test "an Exam or Other day in the gap stays, and the rest of the gap is Work" with scenarios {
  play(() => {
    Kellys { dad, .. } = with_two_swings()
    reason: Reason = each(:exam, :other)
    dad.send(Server.days.mark_day(march(22), reason))
    expect move_roster(dad, 20, 4) == 16 and stretches(dad) == [(8, 21), (23, 25), (33, 46)]
    expect stretches(dad, reason: reason) == [(22, 22)]
  })
}

test "Exam and Other days stay, and keep their reason when a Work day lands on them"
    with scenarios {
  play(() => {
    Kellys { dad, .. } = with_two_swings()
    dad.send(Server.days.mark_day(march(22), :exam))
    dad.send(Server.days.mark_day(march(24), :other))
    expect move_roster(dad, 8, 2) == 28 and stretches(dad) == [(10, 21), (23, 23), (31, 44)]
    expect stretches(dad, reason: :exam) == [(22, 22)]
    expect stretches(dad, reason: :other) == [(24, 24)]

    expect move_roster(dad, 10, -2) == 27 and stretches(dad) == [(8, 19), (21, 21), (29, 42)]
    expect stretches(dad, reason: :exam) == [(22, 22)]
    expect stretches(dad, reason: :other) == [(24, 24)]
  })
}

test "the server only takes a move of 1 to 28 days" with scenarios {
  play(() => {
    Kellys { dad, .. } = with_two_swings()
    for (days, status) in [(0, 400), (29, 400), (-2, 400), (28, 200)] {
      body = "\{\"first\": \"2027-03-08\", \"days\": {days}, \"direction\": \"later\"}"
      expect dad.post("/_calls/days/move_roster", body).status() == status
    }

    expect stretches(dad) == [(36, 49), (57, 70)]
  })
}

test "a move is refused if there's no Work day from that date" with scenarios {
  play(() => {
    Kellys { mom, dad, .. } = with_two_swings()
    dad.send(Server.days.mark_day(march(50), :exam))
    for (member, first) in [(dad, 43), (mom, 8)] {
      expect move_roster(member, first, 2) fails e
        and e.message == "You have no work days on or after that date."
    }

    expect stretches(dad) == [(8, 21), (29, 42)] and stretches(mom).is_empty()
    expect move_roster(dad, 42, 2) == 1
  })
}

test "a Work day may land 366 days ahead, and no further" with scenarios {
  play(() => {
    Kellys { dad, .. } = with_two_swings()
    expect "{march(366)}" == "2028-02-29"
    go_to_work(dad, 366, 366)
    expect move_roster(dad, 8, 2) fails e
      and e.message == "That would move a work day more than a year ahead."
    expect stretches(dad) == [(8, 21), (29, 42), (366, 366)]
    expect move_roster(dad, 8, 1) == 29 and stretches(dad) == [(9, 22), (30, 43), (367, 367)]
  })
}

test "a move that would mark or clear a day that has passed moves nothing" with scenarios {
  play(() => {
    Kellys { dad, .. } = with_two_swings()
    skip_days(9)
    (first, shift) = each((8, 2), (10, -3), (29, -22))
    expect move_roster(dad, first, shift) fails e
      and e.message == "That would change a day that has passed."
    expect stretches(dad) == [(8, 21), (29, 42)]
  })
}

test "a gap that would fill a free day that has passed is refused too" with scenarios {
  play(() => {
    dad = kellys_playing().dad
    go_to_work(dad, 1, 3)
    skip_days(4)
    expect move_roster(dad, 2, 7) fails e
      and e.message == "That would change a day that has passed."
    expect stretches(dad) == [(1, 3)]
  })
}

test "a move may reach into the past, if it leaves those days as they were" with scenarios {
  play(() => {
    Kellys { dad, .. } = with_two_swings()
    expect move_roster(dad, -100, -7) == 28 and stretches(dad) == [(1, 14), (22, 35)]
    skip_days(9)
    expect move_roster(dad, 10, -2) == 19 and stretches(dad) == [(1, 12), (20, 33)]
    expect move_roster(dad, 10, 1) == 17 and stretches(dad) == [(1, 13), (21, 34)]
  })
}

test "moves and taps that are made at once, from several devices, are all kept" with scenarios {
  play(() => {
    simulate(only: [], () => {
      Kellys { dad, kit, .. } = with_two_swings()
      go_to_work(kit, 8, 8)
      _ = tasks.map_index(4, i => match i {
        0 => dad.post_call(Server.days.move_roster(march(1), 2, :later))
        1 => dad.post_call(Server.days.move_roster(march(1), 3, :earlier))
        2 => dad.post_call(Server.days.mark_day(march(60), :exam))
        else => kit.post_call(Server.days.move_roster(march(1), 5, :later))
      })

      expect stretches(dad) == [(7, 20), (28, 41)] and stretches(dad, reason: :exam) == [(60, 60)]
      expect stretches(kit) == [(13, 13)]
    })
  })
}

// ## Through the page

fn press_move(tab: BrowserTab, first: Int, days: Int, direction: Direction = :later) {
  tab.type("From", "{march(first)}")
  tab.type("Days to move", "{days}")
  tab.type("Which way", direction.name)
  tab.click("Move my work days")
}

fn drawn_work_days(tab: BrowserTab) -> List<Int> {
  tab.texts(css(".day.marked-work")).filter_map(it => it.to_int())
}

fn outlook_has(tab: BrowserTab, day: Str) -> Bool { tab.count(css(".cell[title='{day}']")) == 1 }

test "a miner moves his roster, and the family sees it" with scenarios, test_tabs {
  play(() => {
    Kellys { mom, dad, .. } = with_two_swings()
    (moms, dads) = (mom.open_tab("/days"), dad.open_tab("/days"))
    press_move(dads, 8, 2)
    expect dads.is_visible("Moved 28 work days.")
    expect drawn_work_days(dads) == List.filled_by(14, i => 10 + i) + [31]
    expect becomes_true(5s, () => outlook_has(moms, "Dad, Mon, Mar 8: Free"))
    expect outlook_has(moms, "Dad, Tue, Mar 9: Free")
      and outlook_has(moms, "Dad, Tue, Mar 23: Work")

    wait(1s)
    dads.click("Move my work days")
    expect dads.value("From") == "" and stretches(dad) == [(10, 23), (31, 44)]

    press_move(dads, 10, 2, direction: :earlier)
    expect drawn_work_days(dads) == List.filled_by(14, i => 8 + i) + [29, 30, 31]
    wait(1s)
    press_move(dads, 42, 28)
    expect dads.is_visible("Moved 1 work day.") and stretches(dad) == [(8, 21), (29, 70)]
    expect dads.has_text(css("form small"), "If you're really home for that gap, clear it")
  })
}

test "the form says why nothing moved, and keeps what was typed" with scenarios, test_tabs {
  play(() => {
    Kellys { dad, .. } = with_two_swings()
    tab = dad.open_tab("/days")
    for (first, days, why) in [
      (8, 0, "Enter from 1 to 28 days."),
      (8, 29, "Enter from 1 to 28 days."),
      (43, 2, "You have no work days on or after that date."),
    ] {
      press_move(tab, first, days)
      expect tab.texts(css("form .field-error, form .form-error")) == [why]
      expect tab.value("Days to move") == "{days}"
    }

    go_to_work(dad, 366, 366)
    wait(1s)
    press_move(tab, 8, 2)
    expect tab.texts(css("form .form-error"))
      == ["That would move a work day more than a year ahead."]
    wait(1s)
    press_move(tab, 8, 8, direction: :earlier)
    expect tab.texts(css("form .form-error")) == ["That would change a day that has passed."]
    expect stretches(dad) == [(8, 21), (29, 42), (366, 366)]
  })
}

test "my deadline and the scoreboard follow my move, and nobody else's days do"
    with scenarios, test_tabs {
  play(() => {
    Kellys { mom, dad, kit } = with_two_swings()
    go_to_work(kit, 8, 8)
    skip_days(5)
    set_feat(mom)
    expect deadlines(mom) == ["2027-03-23", "2027-03-10"]

    tab = dad.open_tab("/days")
    press_move(tab, 8, 2)
    expect deadlines(mom) == ["2027-03-09", "2027-03-10"] and tab.is_visible("Mar 9: Deadline")
    expect stretches(kit) == [(8, 8)]

    press_move(tab, 10, 4, direction: :earlier)
    expect mom.open_tab("/").texts(css("#scoreboard small")) == ["At work, free Mar 20"]
  })
}

test "one press moves a roster once, whatever the network does" with scenarios, test_tabs {
  play(() => {
    Kellys { dad, .. } = with_two_swings()
    tab = dad.open_tab("/days")
    tab.set_network(
      each(:lost_reply(1), :lost_request(1), :late_reply(5s), :late_request(5s), :repeat(5s))
    )
    press_move(tab, 8, 2)
    expect becomes_true(10s, () => tab.is_visible("Moved 28 work days."))
    wait(45s)
    expect stretches(dad) == [(10, 23), (31, 44)]
  })
}

test "a move whose reply is lost is made once, through a restart and a long outage"
    with scenarios, test_tabs {
  play(() => {
    Kellys { dad, .. } = with_two_swings()
    tab = dad.open_tab("/days")
    tab.set_network(:lost_reply(1))
    press_move(tab, 8, 2)
    kill()
    wait(each(1s, 2m))
    start([])
    expect becomes_true(1m, () => tab.is_visible("Moved 28 work days."))
    wait(45s)
    expect stretches(dad) == [(10, 23), (31, 44)]
  })
}

test "pressing again, when the page can't tell if it moved, doesn't move it twice"
    with scenarios, test_tabs {
  play(() => {
    Kellys { dad, .. } = with_two_swings()
    tab = dad.open_tab("/days")
    tab.set_network(:lost_reply(test_server.every_time))
    press_move(tab, 8, 2)
    wait(2m)
    tab.set_network(:ok)
    tab.click("Move my work days")
    wait(45s)
    expect stretches(dad) == [(10, 23), (31, 44)]
  })
}

test "a reload after a lost reply shows the move, and doesn't offer it again"
    with scenarios, test_tabs {
  play(() => {
    tab = with_two_swings().dad.open_tab("/days")
    tab.set_network(:lost_reply(1))
    press_move(tab, 8, 2)
    tab.reload()
    wait(15s)
    expect drawn_work_days(tab) == List.filled_by(14, i => 10 + i) + [31]
    expect tab.value("From") == "" and not tab.has_text(css("body"), "may not have been saved")
  })
}

test "a move that was refused isn't made by a copy of it that arrives late"
    with scenarios, test_tabs {
  play(() => {
    Kellys { dad, .. } = with_two_swings()
    tab = dad.open_tab("/days")
    tab.set_network(each(:repeat(20s), :late_request(20s)))
    press_move(tab, 43, 2)
    expect becomes_true(5s, () => tab.is_visible("You have no work days on or after that date."))
    go_to_work(dad, 50, 50)
    wait(45s)
    expect stretches(dad) == [(8, 21), (29, 42), (50, 50)]
  })
}
