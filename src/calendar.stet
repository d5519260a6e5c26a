// One person's marked days, and the deadlines that follow from them.
import time
import ../share/game_terms { Reason, free_days_to_answer }

// A day at home, counted from January 1, 1970.
pub type Day = Int

pub fn date_of(day: Day) -> time.Date { time.Date.from_day_number(day) }

pub data Calendar { marks: Map<Day, Reason> = Map() }

// The last day to answer a feat that started running on `start`. Counting starts the day after.
pub fn Calendar.deadline(self, start: Day) -> Day {
  claim free_days(self, start, result) == 3 and not @marks.has(result)
  claim result > start

  var day = start, counted = 0
  while counted < free_days_to_answer {
    invariant day >= start and counted == free_days(self, start, day) and counted <= 3
    invariant counted < 3 or not @marks.has(day)

    day += 1
    if not @marks.has(day) { counted += 1 }
  }

  day
}

pub fn Calendar.first_free_day(self, earliest: Day) -> Day {
  var day = earliest
  while @marks.has(day) { day += 1 }
  day
}

// Marks each of `days`, or clears them if `reason` is none.
pub fn Calendar.mark(edit self, days: [Day], reason: Reason?) {
  claim every day: Day {
    @marks.get(day) == if days.has(day) { reason } else { (old @marks).get(day) }
  }

  for day in days {
    if reason is some(why) { @marks[day] = why } else { _ = @marks.swap_remove(day) }
  }
}

pub fn Calendar.has_same_past(self, other: Calendar, today: Day) -> Bool {
  claim result == every day: Day { day >= today or @marks.get(day) == other.marks.get(day) }

  @marks.all((day, reason) => day >= today or other.marks.get(day) == reason)
    and other.marks.all((day, reason) => day >= today or @marks.get(day) == reason)
}

// ## Proofs

// How many unmarked days there are after `after`, up to and including `through`.
pub spec fn free_days(calendar: Calendar, after: Day, through: Day) -> Int {
  claim result >= 0
  decreases max(0, through - after)

  if through <= after { return 0 }
  free_days(calendar, after, through - 1) + if calendar.marks.has(through) { 0 } else { 1 }
}

// Nobody is late until three whole free days have gone by, and then they are.
pub proof fn late_after_three_free_days(calendar: Calendar, start: Day, today: Day) {
  claim (calendar.deadline(start) < today) == (free_days(calendar, start, today - 1) >= 3)

  deadline = calendar.deadline(start)
  if deadline < today {
    count_never_falls(calendar, start, deadline, today - 1)
  } else {
    count_never_falls(calendar, start, today - 1, deadline - 1)
  }
}

// Changing today or later days never makes someone late on the spot, and never undoes being late.
pub proof fn lateness_is_settled(before: Calendar, after: Calendar, start: Day, today: Day) {
  require before.has_same_past(after, today)
  claim (before.deadline(start) < today) == (after.deadline(start) < today)

  late_after_three_free_days(before, start, today)
  late_after_three_free_days(after, start, today)
  same_past_counts_alike(before, after, start, today - 1)
}

// A deadline that has passed stays on its day.
pub proof fn passed_deadline_stays(before: Calendar, after: Calendar, start: Day, today: Day) {
  require after.has_same_past(before, today)
  claim if before.deadline(start) < today { after.deadline(start) == before.deadline(start) }

  deadline = before.deadline(start)
  if deadline < today {
    lateness_is_settled(before, after, start, deadline)
    lateness_is_settled(before, after, start, deadline + 1)
  }
}

pub proof fn count_never_falls(calendar: Calendar, after: Day, earlier: Day, later: Day) {
  require earlier <= later
  claim free_days(calendar, after, earlier) <= free_days(calendar, after, later)
  decreases later - earlier

  if earlier < later { count_never_falls(calendar, after, earlier, later - 1) }
}

pub proof fn same_past_counts_alike(one: Calendar, other: Calendar, after: Day, through: Day) {
  require every day: Day { day > through or one.marks.has(day) == other.marks.has(day) }
  claim free_days(one, after, through) == free_days(other, after, through)
  decreases max(0, through - after)

  if through > after { same_past_counts_alike(one, other, after, through - 1) }
}
