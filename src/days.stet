// Marking your own days, and seeing when everyone is free. No mutation here says whose days to
// change, since they're always the caller's.
import calls
import time { Date }
import server/backend { Now, User }
import ../share/game_terms { Reason, max_days_ahead, max_days_moved }
import ./access { Viewer }
import ./account
import ./calendar { Calendar, Day, date_of }
import ./roster { MoveRefusal, move_work_days }
import ./rules/unsealing { calendar_in }
import ./saved_games { sealed }
import ./state { State }

fn own_calendar(db: State, viewer: Viewer) -> Calendar { access.calendar_of(db, viewer, viewer.id) }

fn save_own_calendar(edit db: State, viewer: Viewer, take calendar: Calendar) {
  db.calendars.put((viewer.family_id, viewer.id), sealed(viewer.family_id, calendar))
}

// ## Seeing days

pub data MarkedDay { date: Date, reason: Reason }
pub data MyDays { today: Date, marked: List<MarkedDay> }

export query mine(user: User, db: State, now: Now) -> MyDays {
  viewer = access.viewer_for(db, user, now)
  marks = own_calendar(db, viewer).marks
  marked = marks.map((day, reason) => MarkedDay { date: date_of(day), reason })
  MyDays { today: date_of(viewer.today), marked: marked.sorted_by(it => it.date) }
}

const days_in_outlook = 28

// `reasons` has an item for each of the outlook's dates, which is none if they're free then.
pub data PersonsDays { key id: Text, name: Text, reasons: List<Reason?> }
pub data Outlook { dates: List<Date>, people: List<PersonsDays> }

export query outlook(user: User, db: State, now: Now) -> Outlook {
  viewer = access.viewer_for(db, user, now)
  coming = List.filled_by(days_in_outlook, offset => viewer.today + offset)
  people = access.members(db, viewer).keys().map(id => {
    marks = access.calendar_of(db, viewer, id).marks
    PersonsDays { id, name: account.name_of(db, id), reasons: coming.map(day => marks.get(day)) }
  })

  Outlook { dates: coming.map(date_of), people: people.sorted_by(person => person.name[..]) }
}

// ## Marking days

// With no reason, this clears the day.
export mutation mark_day(user: User, edit db: State, now: Now, date: Date, reason: Reason?) {
  mark(edit db, access.viewer_for(db, user, now), [date.day_number()], reason)
}

pub type DaysHome = Int where 1 <= it <= 365, "Enter from 1 to 365 days."
pub type Swings = Int where 1 <= it <= 52, "Enter a number from 1 to 52."

// A stretch that comes `swings` times in all, with `days_home` between one and the next.
pub data Roster { days_home: DaysHome, swings: Swings }

// Returns how many days it marked, or cleared if there's no reason.
export mutation mark_stretch(
  user: User,
  edit db: State,
  now: Now,
  first: Date,
  last: Date,
  reason: Reason?,
  roster: Roster?,
) -> Int {
  viewer = access.viewer_for(db, user, now)
  if last < first {
    fail calls.invalid("The last day comes before the first.", field: "last")
  }

  check_can_change(first.day_number(), viewer.today)
  check_can_change(last.day_number(), viewer.today)

  chosen = days_of_stretch(first.day_number(), last.day_number(), roster)
  mark(edit db, viewer, chosen, reason)
  chosen.size
}

fn days_of_stretch(first: Day, last: Day, roster: Roster?) -> List<Day> {
  cycle = last - first + 1 + (roster?.days_home else 0)
  var chosen = List<Day>()
  for swing in 0..(roster?.swings else 1) {
    for day in first..=last { chosen.push(day + swing * cycle) }
  }

  chosen
}

fn mark(edit db: State, viewer: Viewer, chosen: [Day], reason: Reason?) {
  for day in chosen { check_can_change(day, viewer.today) }

  var calendar = own_calendar(db, viewer)
  calendar.mark(chosen, reason)
  save_own_calendar(edit db, viewer, calendar)
}

fn check_can_change(day: Day, today: Day) {
  if day < today {
    fail calls.invalid("A day that has passed can't be changed.")
  }

  if day - today > max_days_ahead {
    fail calls.invalid("Days can only be marked up to a year ahead.")
  }
}

// ## Moving a roster

pub type DaysMoved = Int where 1 <= it <= max_days_moved, "Enter from 1 to 28 days."
pub type Direction = earlier | later

// Moves the Work days on or after `first`, and returns how many there were. The form gives the size
// of a move as `days` and a direction, and from here on it's a `shift`, which is negative for
// earlier.
export mutation move_roster(
  user: User,
  edit db: State,
  now: Now,
  first: Date,
  days: DaysMoved,
  direction: Direction,
) -> Int {
  claim only_work_has_changed(old db, db)
  claim past_is_unchanged(old db, db, now)
  claim if succeeds and direction is :later {
    leaves_no_gap(old db, db, user.id, first.day_number(), days)
  }

  viewer = access.viewer_for(db, user, now)
  shift = if direction is :later { days } else { -days }
  var calendar = own_calendar(db, viewer)
  count = move_work_days(edit calendar, first.day_number(), shift, viewer.today) catch refusal {
    fail calls.invalid(why_nothing_moved(refusal))
  }

  save_own_calendar(edit db, viewer, calendar)
  count
}

table why_nothing_moved(refusal: MoveRefusal) -> Str {
  :nothing_to_move  => "You have no work days on or after that date."
  :too_far_ahead    => "That would move a work day more than a year ahead."
  :changes_the_past => "That would change a day that has passed."
}

// ## Proofs
// These are about the rows that a move saves. roster.stet has the claims about one calendar.

spec fn calendar_at(db: State, key: (Text, Text)) -> Calendar { calendar_in(db.calendars.row(key)) }

// No Exam or Other day, of anyone's, is changed, and no day becomes one.
spec fn only_work_has_changed(before: State, after: State) -> Bool {
  every key: (Text, Text) {
    roster.only_work_differs(calendar_at(before, key), calendar_at(after, key))
  }
}

spec fn past_is_unchanged(before: State, after: State, now: Moment) -> Bool {
  every key: (Text, Text) {
    every day: Day {
      if after.families.row(key.0) is some(home) and day < home.today(now) {
        calendar_at(after, key).marks.get(day) == calendar_at(before, key).marks.get(day)
      }
    }
  }
}

// There's no free day in the gap that a move later opens inside this person's swing.
spec fn leaves_no_gap(before: State, after: State, user_id: Text, first: Day, shift: Int) -> Bool {
  member = after.memberships.row(user_id) else return true
  key = (member.family_id, user_id)
  roster.stays_away(calendar_at(before, key), calendar_at(after, key), first, shift)
}
