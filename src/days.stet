// Marking your own days, and seeing when everyone is free. No mutation here says whose days to
// change, since they're always the caller's.
import calls
import time { Date }
import server/backend { Now, User }
import server/private_rows { Private }
import ../share/game_terms { Reason, max_days_ahead, max_days_moved }
import ./access { Viewer }
import ./account
import ./calendar { Calendar, Day, date_of }
import ./roster { MoveRefusal, move_work_days }
import ./rules/unsealing { calendar_in }
import ./state { State }

pub data MarkedDay { date: Date, reason: Reason }
pub data MyDays { today: Date, marked: List<MarkedDay> }

export query mine(user: User, db: State, now: Now) -> MyDays {
  viewer = access.viewer_for(db, user, now)
  marks = access.calendar_of(db, viewer, viewer.id).marks
  marked = marks.map((day, reason) => MarkedDay { date: date_of(day), reason })
  MyDays { today: date_of(viewer.today), marked: marked.sorted_by(it => it.date) }
}

const days_in_outlook = 28

// `reasons` has an item for each of the outlook's dates, which is none if they're free then.
pub data PersonsDays { key id: Text, name: Text, reasons: List<Reason?> }
pub data Outlook { dates: List<Date>, people: List<PersonsDays> }

export query outlook(user: User, db: State, now: Now) -> Outlook {
  viewer = access.viewer_for(db, user, now)
  days = List.filled_by(days_in_outlook, offset => viewer.today + offset)
  people = access.members(db, viewer).keys().map(id => {
    marks = access.calendar_of(db, viewer, id).marks
    PersonsDays { id, name: account.name_of(db, id), reasons: days.map(day => marks.get(day)) }
  })

  Outlook { dates: days.map(date_of), people: people.sorted_by(person => person.name[..]) }
}

// With no reason, this clears the day.
export mutation mark_day(user: User, edit db: State, now: Now, date: Date, reason: Reason?) {
  mark(edit db, access.viewer_for(db, user, now), [date.day_number()], reason)
}

pub type DaysHome = Int where 1 <= it <= 365, "Enter from 1 to 365 days."
pub type Swings = Int where 1 <= it <= 52, "Enter a number from 1 to 52."

// A stretch that comes `swings` times in all, with `days_home` between one and the next.
pub data Roster { days_home: DaysHome, swings: Swings }

// Returns how many days it marked, or cleared if there's no reason.
export mutation mark_stretch(
  user: User,
  edit db: State,
  now: Now,
  first: Date,
  last: Date,
  reason: Reason?,
  roster: Roster?,
) -> Int {
  viewer = access.viewer_for(db, user, now)
  if last < first {
    fail calls.invalid("The last day comes before the first.", field: "last")
  }

  check_can_change(first.day_number(), viewer.today)
  check_can_change(last.day_number(), viewer.today)

  days = days_of_stretch(first.day_number(), last.day_number(), roster)
  mark(edit db, viewer, days, reason)
  days.size
}

fn days_of_stretch(first: Day, last: Day, roster: Roster?) -> List<Day> {
  cycle = last - first + 1 + (roster?.days_home else 0)
  var days = List<Day>()
  for swing in 0..(roster?.swings else 1) {
    for day in first..=last { days.push(day + swing * cycle) }
  }

  days
}

pub type DaysMoved = Int where 1 <= it <= max_days_moved, "Enter from 1 to 28 days."
pub type Direction = earlier | later

// Moves the Work days on or after `first`, and returns how many there were.
export mutation move_roster(
  user: User,
  edit db: State,
  now: Now,
  first: Date,
  days: DaysMoved,
  direction: Direction,
) -> Int {
  // No Exam or Other day that's saved, of anyone's, is changed, and no day becomes one.
  claim every key: (Text, Text) {
    roster.only_work_differs(
      calendar_in((old db).calendars.row(key)),
      calendar_in(db.calendars.row(key)),
    )
  }

  // Nor is any day that has passed.
  claim every key: (Text, Text) {
    every day: Day {
      if db.families.row(key.0) is some(home) and day < home.today(now) {
        calendar_in(db.calendars.row(key)).marks.get(day)
          == calendar_in((old db).calendars.row(key)).marks.get(day)
      }
    }
  }

  // What's saved leaves no free day in the gap that a move later opens inside a swing.
  claim if succeeds and direction is :later and db.memberships.row(user.id) is some(member) {
    roster.stays_away(
      calendar_in((old db).calendars.row((member.family_id, user.id))),
      calendar_in(db.calendars.row((member.family_id, user.id))),
      first.day_number(),
      days,
    )
  }

  viewer = access.viewer_for(db, user, now)
  shift = if direction is :later { days } else { -days }
  var own = access.calendar_of(db, viewer, viewer.id)
  count = move_work_days(edit own, first.day_number(), shift, viewer.today) catch refusal {
    fail calls.invalid(why_nothing_moved(refusal))
  }

  db.calendars.put((viewer.family_id, viewer.id), Private(viewer.family_id, own))
  count
}

table why_nothing_moved(refusal: MoveRefusal) -> Str {
  :nothing_to_move  => "You have no work days on or after that date."
  :too_far_ahead    => "That would move a work day more than a year ahead."
  :changes_the_past => "That would change a day that has passed."
}

fn mark(edit db: State, viewer: Viewer, days: [Day], reason: Reason?) {
  for day in days { check_can_change(day, viewer.today) }

  var own = access.calendar_of(db, viewer, viewer.id)
  own.mark(days, reason)
  db.calendars.put((viewer.family_id, viewer.id), Private(viewer.family_id, own))
}

fn check_can_change(day: Day, today: Day) {
  if day < today {
    fail calls.invalid("A day that has passed can't be changed.")
  }

  if day - today > max_days_ahead {
    fail calls.invalid("Days can only be marked up to a year ahead.")
  }
}
