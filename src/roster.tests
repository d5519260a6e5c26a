// Days are those of March, and run on past the 31st, so 42 is April 11.
import tasks
import server/scenarios { TestClient }
import ./answers { skip_days }
import ./days { Direction, go_to_work, march }
import ./games { Kellys, board_for, kellys_playing }
import ./main { play }

// It's March 1 and Mom's turn. Dad works March 8 to 21, and March 29 to April 11.
pub fn with_two_swings() -> Kellys {
  family = kellys_playing()
  go_to_work(family.dad, 8, 21)
  go_to_work(family.dad, 29, 42)
  family
}

pub fn move_roster(member: TestClient, first: Int, shift: Int) -> Int {
  direction: Direction = if shift < 0 { :earlier } else { :later }
  member.send(Server.days.move_roster(march(first), shift.abs(), direction))
}

// The first and last day of each unbroken stretch that's marked for that reason.
pub fn stretches(member: TestClient, reason: Reason = :work) -> List<(Int, Int)> {
  var found = List<(Int, Int)>()
  for marked in member.send(Server.days.mine()).marked {
    if marked.reason != reason { continue }
    day = marked.date.day_number() - march(0).day_number()
    if found.last()?.1 == day - 1 { found[found.size - 1].1 = day } else { found.push((day, day)) }
  }

  found
}

test "a roster moves later, and back again" with scenarios {
  play(() => {
    Kellys { dad, .. } = with_two_swings()
    expect move_roster(dad, 8, 2) == 28 and stretches(dad) == [(10, 23), (31, 44)]
    expect move_roster(dad, 10, -2) == 28 and stretches(dad) == [(8, 21), (29, 42)]
  })
}

test "a swing moves earlier, even onto the one before, which stays" with scenarios {
  play(() => {
    Kellys { dad, .. } = with_two_swings()
    if each(true, false) {
      expect move_roster(dad, 25, -3) == 14 and stretches(dad) == [(8, 21), (26, 39)]
    } else {
      expect move_roster(dad, 25, -10) == 14 and stretches(dad) == [(8, 32)]
    }
  })
}

test "a move from the middle of a swing splits it" with scenarios {
  play(() => {
    Kellys { dad, .. } = with_two_swings()
    expect move_roster(dad, 15, 1) == 21 and stretches(dad) == [(8, 14), (16, 22), (30, 43)]
  })
}

test "Exam and Other days stay, and keep their reason when a Work day lands on them"
    with scenarios {
  play(() => {
    Kellys { dad, .. } = with_two_swings()
    dad.send(Server.days.mark_day(march(22), :exam))
    dad.send(Server.days.mark_day(march(24), :other))
    expect move_roster(dad, 8, 2) == 28 and stretches(dad) == [(10, 21), (23, 23), (31, 44)]
    expect stretches(dad, reason: :exam) == [(22, 22)]
    expect stretches(dad, reason: :other) == [(24, 24)]

    expect move_roster(dad, 10, -2) == 27 and stretches(dad) == [(8, 19), (21, 21), (29, 42)]
    expect stretches(dad, reason: :exam) == [(22, 22)]
    expect stretches(dad, reason: :other) == [(24, 24)]
  })
}

test "the server only takes a move of 1 to 28 days" with scenarios {
  play(() => {
    Kellys { dad, .. } = with_two_swings()
    for (days, status) in [(0, 400), (29, 400), (-2, 400), (28, 200)] {
      body = "\{\"first\": \"2027-03-08\", \"days\": {days}, \"direction\": \"later\"}"
      expect dad.post("/_calls/days/move_roster", body).status() == status
    }

    expect stretches(dad) == [(36, 49), (57, 70)]
  })
}

test "a move is refused if there's no Work day from that date" with scenarios {
  play(() => {
    Kellys { mom, dad, .. } = with_two_swings()
    dad.send(Server.days.mark_day(march(50), :exam))
    for (member, first) in [(dad, 43), (mom, 8)] {
      expect move_roster(member, first, 2) fails e
        and e.message == "You have no work days on or after that date."
    }

    expect stretches(dad) == [(8, 21), (29, 42)] and stretches(mom).is_empty()
    expect move_roster(dad, 42, 2) == 1
  })
}

test "a Work day may land 366 days ahead, and no further" with scenarios {
  play(() => {
    Kellys { dad, .. } = with_two_swings()
    expect "{march(366)}" == "2028-02-29"
    go_to_work(dad, 366, 366)
    expect move_roster(dad, 8, 2) fails e
      and e.message == "That would move a work day more than a year ahead."
    expect stretches(dad) == [(8, 21), (29, 42), (366, 366)]
    expect move_roster(dad, 8, 1) == 29 and stretches(dad) == [(9, 22), (30, 43), (367, 367)]
  })
}

test "a move that would mark or clear a day that has passed moves nothing" with scenarios {
  play(() => {
    Kellys { dad, .. } = with_two_swings()
    skip_days(9)
    (first, shift) = each((9, 2), (10, -3), (29, -22))
    expect move_roster(dad, first, shift) fails e
      and e.message == "That would change a day that has passed."
    expect stretches(dad) == [(8, 21), (29, 42)]
  })
}

test "a move may reach into the past, if it leaves those days as they were" with scenarios {
  play(() => {
    Kellys { dad, .. } = with_two_swings()
    expect move_roster(dad, -100, -7) == 28 and stretches(dad) == [(1, 14), (22, 35)]
    skip_days(9)
    expect move_roster(dad, 10, -2) == 19 and stretches(dad) == [(1, 12), (20, 33)]
    expect move_roster(dad, 10, 1) == 17 and stretches(dad) == [(1, 9), (11, 13), (21, 34)]
  })
}

test "moves and taps that are made at once, from several devices, are all kept" with scenarios {
  play(() => {
    simulate(only: [], () => {
      Kellys { dad, kit, .. } = with_two_swings()
      go_to_work(kit, 8, 8)
      _ = tasks.map_index(4, i => match i {
        0 => dad.post_call(Server.days.move_roster(march(1), 2, :later))
        1 => dad.post_call(Server.days.move_roster(march(1), 3, :earlier))
        2 => dad.post_call(Server.days.mark_day(march(60), :exam))
        else => kit.post_call(Server.days.move_roster(march(1), 5, :later))
      })

      expect stretches(dad) == [(7, 20), (28, 41)] and stretches(dad, reason: :exam) == [(60, 60)]
      expect stretches(kit) == [(13, 13)]
    })
  })
}
