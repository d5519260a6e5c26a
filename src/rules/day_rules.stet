// The rules about marked days. `State.rules` applies them to every change.
import ../state { State }
import ./unsealing { calendar_in }

pub fn only_own_days(before: State, after: State, user_id: Str) -> Bool {
  after.calendars.all_changes(before.calendars, (key, _, _) => key.1 == user_id)
}

pub fn past_days_stay(before: State, after: State, now: Moment) -> Bool {
  after.calendars.all_changes(before.calendars, (key, old_row, new_row) => {
    before.families.get(key.0) is some(home)
      and calendar_in(new_row).has_same_past(calendar_in(old_row), home.today(now))
  })
}
