// Moves someone's Work days together, as when a mine changes its flights.
import ../share/game_terms { Reason, max_days_ahead }
import ./calendar { Calendar, Day }

pub type MoveRefusal = nothing_to_move | too_far_ahead | changes_the_past

// Moves each Work day on or after `first` by `shift` days, which is negative for earlier. Returns
// how many it moved, counting any that landed on a day that was marked. A move later from
// inside a swing lengthens it, so the gap that opens is Work too.
pub fn move_work_days(edit calendar: Calendar, first: Day, shift: Int, today: Day) -> Int {
  claim succeeds == is_fair_move(old calendar, first, shift, today)
  claim if fails { identical(calendar, old calendar) }
  claim if succeeds {
    every day: Day {
      calendar.marks.get(day) == mark_after_move(old calendar, first, shift, day)
    }
  }

  claim if succeeds {
    result == (old calendar).marks.keys().count(day => leaves(old calendar, first, day))
  }

  // Whatever the rule above says, nobody loses or gains an Exam or Other day, or rewrites the past.
  claim only_work_differs(old calendar, calendar)
  claim every day: Day {
    day >= today or calendar.marks.get(day) == (old calendar).marks.get(day)
  }

  // Nor does anyone whose flight home has slipped get a free day while they're still at work.
  claim if succeeds { stays_away(old calendar, calendar, first, shift) }

  leaving = calendar.marks.keys().filter(day => day >= first and calendar.marks.get(day) == :work)
  if leaving.is_empty() { fail MoveRefusal.nothing_to_move }

  landing = leaving.map(day => day + shift)
  prove every day: Day { leaving.has(day) == leaves(calendar, first, day) }
  prove every day: Day { landing.has(day) == leaving.has(day - shift) }
  if landing.any(day => day - today > max_days_ahead) { fail MoveRefusal.too_far_ahead }

  var moved = copy calendar
  moved.mark(leaving, none)
  moved.mark(landing.filter(day => not moved.marks.has(day)), :work)
  if shift > 0 and calendar.marks.get(first) == :work and calendar.marks.get(first - 1) == :work {
    fill_with_work(edit moved, first, first + shift)
  }

  prove every day: Day {
    moved.marks.get(day) == mark_after_move(calendar, first, shift, day)
  }

  if not moved.has_same_past(calendar, today) { fail MoveRefusal.changes_the_past }

  calendar = moved
  leaving.size
}

// Marks the free days from `first` up to, but not including, `end` as Work.
fn fill_with_work(edit calendar: Calendar, first: Day, end: Day) {
  claim every day: Day {
    calendar.marks.get(day)
      == if first <= day < end and not (old calendar).marks.has(day) {
        some(:work)
      } else {
        (old calendar).marks.get(day)
      }
  }

  for day in first..end {
    if not calendar.marks.has(day) { calendar.marks[day] = :work }
  }
}

// ## Proofs

pub spec fn only_work_differs(one: Calendar, other: Calendar) -> Bool {
  every day: Day {
    (this, that) = (one.marks.get(day), other.marks.get(day))
    if this is some(:exam | :other) or that is some(:exam | :other) { this == that }
  }
}

// Someone who works on `first` and the day before has no free day until `shift` days after it.
pub spec fn stays_away(before: Calendar, after: Calendar, first: Day, shift: Int) -> Bool {
  if before.marks.get(first - 1) == :work and before.marks.get(first) == :work {
    every day: Day {
      if first <= day < first + shift { after.marks.has(day) }
    }
  }
}

spec fn leaves(calendar: Calendar, first: Day, day: Day) -> Bool {
  day >= first and calendar.marks.get(day) == :work
}

spec fn mark_after_move(calendar: Calendar, first: Day, shift: Int, day: Day) -> Reason? {
  if calendar.marks.has(day) and not leaves(calendar, first, day) { return calendar.marks.get(day) }
  is_in_gap = leaves(calendar, first, first)
    and calendar.marks.get(first - 1) == :work
    and first <= day < first + shift
  if is_in_gap or leaves(calendar, first, day - shift) { :work } else { none }
}

spec fn is_fair_move(calendar: Calendar, first: Day, shift: Int, today: Day) -> Bool {
  (any day: Day { leaves(calendar, first, day) })
    and (every day: Day {
      if leaves(calendar, first, day) { day + shift <= today + 366 }
    })
    and every day: Day {
      if day < today {
        mark_after_move(calendar, first, shift, day) == calendar.marks.get(day)
      }
    }
}
