// The rule about accounts. `State.rules` applies it to every change.
import ../roles { Role }
import ../state { State }

pub fn only_staff_rename_others(before: State, after: State, user_id: Str, rank: Int) -> Bool {
  after.names.all_changes(before.names, (id, _, _) => id == user_id) or rank >= Role.staff.rank()
}
