// The rule about when a reminder comes. `State.rules` applies it to every change.
import ../state { State }

// Its time goes by one family's clocks, so it ends when its person leaves that family.
pub fn reminders_go_by_home(before: State, after: State, now: Moment) -> Bool {
  are_for_morning = after.reminders.all_changes(before.reminders, (id, _, new_time) => {
    due = new_time else return true
    member = after.memberships.get(id) else return false
    after.families.get(member.family_id)?.next_morning(now) == due
  })

  are_for_morning and after.memberships.all_changes(before.memberships, (id, old_member, _) => {
    family_id = old_member?.family_id else return true
    after.is_member(id, family_id) or not after.reminders.has(id)
  })
}
