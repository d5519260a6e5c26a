// A scene starts on Monday, March 1, 2027, just after 09:00 UTC.
import tasks
import server/scenarios { TestClient, wait }
import ./families { founder }
import ./household { admitted }
import ./main { play }

// Days past the 31st run on into April, and 0 is the last of February.
pub fn march(day: Int) -> Date {
  date_of(Date { year: 2027, month: 3, day: 1 }.day_number() + day - 1)
}

pub fn go_to_work(member: TestClient, first: Int, last: Int) {
  _ = member.send(Server.days.mark_stretch(march(first), march(last), :work, none))
}

fn marked_dates(member: TestClient) -> List<Date> {
  member.send(Server.days.mine()).marked.map(it => it.date)
}

test "a roster repeats its stretch, with the days at home between" with scenarios {
  play(() => {
    dad = founder("Dad")
    roster = Roster { days_home: 3, swings: 3 }
    expect dad.send(Server.days.mark_stretch(march(2), march(3), :work, roster)) == 6
    expect marked_dates(dad) == [2, 3, 7, 8, 12, 13].map(march)
    _ = dad.send(Server.days.mark_stretch(march(3), march(12), none, none))
    expect marked_dates(dad) == [2, 13].map(march)
  })
}

test "today can be changed, but not yesterday" with scenarios {
  play(() => {
    dad = founder("Dad")
    dad.send(Server.days.mark_day(march(1), :work))
    wait(24h)
    expect dad.send(Server.days.mark_day(march(1), each<Reason?>(none, :exam))) fails e
      and e.message == "A day that has passed can't be changed."
    expect go_to_work(dad, 0, 5) fails e and e.message == "A day that has passed can't be changed."
    expect dad.send(Server.days.mine()).marked == [MarkedDay { date: march(1), reason: :work }]
  })
}

test "a day passes at midnight at home, and not in UTC" with scenarios {
  play(() => {
    // Perth is 8 hours ahead of UTC, and Honolulu is 10 behind.
    (perth, honolulu) = (founder("Dad", "Australia/Perth"), founder("Kai", "Pacific/Honolulu"))
    honolulu.send(Server.days.mark_day(march(0), :work))
    wait(6h + 55m)
    perth.send(Server.days.mark_day(march(1), :work))
    wait(10m)
    expect perth.send(Server.days.mark_day(march(1), none)) fails e and e.kind is :invalid
  })
}

test "a stretch that's backward or runs past a year marks nothing" with scenarios {
  play(() => {
    dad = founder("Dad")
    expect go_to_work(dad, 5, 4) fails e and e.message == "The last day comes before the first."
    too_long =
      Server.days.mark_stretch(march(1), march(14), :work, Roster { days_home: 7, swings: 18 })
    far_off =
      Server.days.mark_stretch(march(1), Date { year: 9999, month: 12, day: 31 }, :work, none)
    expect dad.send(each(too_long, far_off)) fails e
      and e.message == "Days can only be marked up to a year ahead."
    expect marked_dates(dad).is_empty()
    go_to_work(dad, 367, 367)
  })
}

test "days that are marked at once, from several devices, are all kept" with scenarios {
  play(() => {
    simulate(only: [], () => {
      dad = founder("Dad")
      kit = admitted(dad, "Kit")
      _ = tasks.map_index(4, i => {
        (if i == 3 { kit } else { dad }).post_call(Server.days.mark_day(march(2 + i), :work))
      })

      expect marked_dates(dad) == [2, 3, 4].map(march) and marked_dates(kit) == [march(5)]
    })
  })
}
