// The rules about reminders. `State.rules` applies them to every change.
import ../state { State }

pub fn reminders_are_asked_for(before: State, after: State, user_id: Str) -> Bool {
  after.reminders.all_changes(before.reminders, (id, old_time, _) => {
    old_time is not none or id == user_id
  })
}

// A reminder's time goes by one family's clocks, so it ends when its person leaves that family.
pub fn reminders_go_by_home(before: State, after: State, now: Moment) -> Bool {
  are_for_morning = after.reminders.all_changes(before.reminders, (id, _, new_time) => {
    due = new_time else return true
    member = after.memberships.get(id) else return false
    after.families.get(member.family_id)?.next_morning(now) == due
  })

  are_for_morning and after.memberships.all_changes(before.memberships, (id, old_member, _) => {
    family_id = old_member?.family_id else return true
    after.is_member(id, family_id) or not after.reminders.has(id)
  })
}
