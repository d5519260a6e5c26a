// Moves someone's Work days together, as when a mine changes its flights.
import ../share/game_terms { Reason, max_days_ahead }
import ./calendar { Calendar, Day }

pub type MoveRefusal = nothing_to_move | too_far_ahead | changes_the_past

// Moves each Work day on or after `first` by `shift` days, which is negative for earlier. Returns
// how many it moved, counting any that landed on a day that was marked. A move later from
// inside a swing lengthens it, so the gap that opens is Work too.
pub fn move_work_days(edit days: Calendar, first: Day, shift: Int, today: Day) -> Int {
  claim succeeds == is_fair_move(old days, first, shift, today)
  claim if fails { identical(days, old days) }
  claim if succeeds {
    every day: Day {
      days.marks.get(day) == mark_after_move(old days, first, shift, day)
    }
  }

  claim if succeeds {
    result == (old days).marks.keys().count(day => leaves(old days, first, day))
  }

  // Whatever the rule above says, nobody loses or gains an Exam or Other day, or rewrites the past.
  claim only_work_differs(old days, days)
  claim every day: Day {
    day >= today or days.marks.get(day) == (old days).marks.get(day)
  }

  // Nor does anyone whose flight home has slipped get a free day while they're still at work.
  claim if succeeds { stays_away(old days, days, first, shift) }

  leaving = days.marks.keys().filter(day => day >= first and days.marks.get(day) == :work)
  if leaving.is_empty() { fail MoveRefusal.nothing_to_move }

  landing = leaving.map(day => day + shift)
  prove every day: Day { leaving.has(day) == leaves(days, first, day) }
  prove every day: Day { landing.has(day) == leaving.has(day - shift) }
  if landing.any(day => day - today > max_days_ahead) { fail MoveRefusal.too_far_ahead }

  var moved = copy days
  moved.mark(leaving, none)
  moved.mark(landing.filter(day => not moved.marks.has(day)), :work)
  if shift > 0 and days.marks.get(first) == :work and days.marks.get(first - 1) == :work {
    fill_with_work(edit moved, first, first + shift)
  }

  prove every day: Day {
    moved.marks.get(day) == mark_after_move(days, first, shift, day)
  }

  if not moved.has_same_past(days, today) { fail MoveRefusal.changes_the_past }

  days = moved
  leaving.size
}

// Marks the free days from `first` up to, but not including, `end` as Work.
fn fill_with_work(edit days: Calendar, first: Day, end: Day) {
  claim every day: Day {
    days.marks.get(day)
      == if first <= day < end and not (old days).marks.has(day) {
        some(:work)
      } else {
        (old days).marks.get(day)
      }
  }

  for day in first..end {
    if not days.marks.has(day) { days.marks[day] = :work }
  }
}

// ## Proofs

pub spec fn only_work_differs(one: Calendar, other: Calendar) -> Bool {
  every day: Day {
    (this, that) = (one.marks.get(day), other.marks.get(day))
    if this is some(:exam | :other) or that is some(:exam | :other) { this == that }
  }
}

// Someone who works on `first` and the day before has no free day until `delay` days after it.
pub spec fn stays_away(before: Calendar, after: Calendar, first: Day, delay: Int) -> Bool {
  if before.marks.get(first - 1) == :work and before.marks.get(first) == :work {
    every day: Day {
      if first <= day < first + delay { after.marks.has(day) }
    }
  }
}

spec fn leaves(days: Calendar, first: Day, day: Day) -> Bool {
  day >= first and days.marks.get(day) == :work
}

spec fn mark_after_move(days: Calendar, first: Day, shift: Int, day: Day) -> Reason? {
  if days.marks.has(day) and not leaves(days, first, day) { return days.marks.get(day) }
  is_in_gap = leaves(days, first, first)
    and days.marks.get(first - 1) == :work
    and first <= day < first + shift
  if is_in_gap or leaves(days, first, day - shift) { :work } else { none }
}

spec fn is_fair_move(days: Calendar, first: Day, shift: Int, today: Day) -> Bool {
  (any day: Day { leaves(days, first, day) })
    and (every day: Day {
      if leaves(days, first, day) { day + shift <= today + 366 }
    })
    and every day: Day {
      if day < today {
        mark_after_move(days, first, shift, day) == days.marks.get(day)
      }
    }
}
