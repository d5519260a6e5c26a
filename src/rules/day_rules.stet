// The rules about marked days. `State.rules` applies them to every change.
import server/private_rows { Private }
import ../calendar { Calendar }
import ../state { State }
import ./unsealing { unsealed }

pub fn only_own_days(before: State, after: State, user_id: Str) -> Bool {
  after.calendars.all_changes(before.calendars, (key, _, _) => key.1 == user_id)
}

pub fn past_days_stay(before: State, after: State, now: Moment) -> Bool {
  after.calendars.all_changes(before.calendars, (key, old_row, new_row) => {
    before.families.get(key.0) is some(home)
      and days_in(new_row).has_same_past(days_in(old_row), home.today(now))
  })
}

fn days_in(row: Private<Calendar>?) -> Calendar {
  if row is some(stored) { unsealed(stored) } else { Calendar {} }
}
