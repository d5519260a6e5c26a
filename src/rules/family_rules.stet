// The rules about families and who is in them. `State.rules` applies them to every change.
import ../state { State }

// With another zone, a day that had passed could be today again.
pub fn zones_stay(before: State, after: State) -> Bool {
  after.families.all_changes(before.families, (_, old_family, new_family) => {
    old_family is none or new_family?.zone == old_family?.zone
  })
}

// Anyone may leave, and whoever starts a family is its first member.
pub fn parents_manage_members(before: State, after: State, user_id: Str) -> Bool {
  after.memberships.all_changes(before.memberships, (id, old_member, new_member) => {
    may_remove =
      old_member is not some(was) or id == user_id or before.is_parent(user_id, was.family_id)
    may_add = new_member is not some(member)
      or before.is_parent(user_id, member.family_id)
      or (id == user_id and not before.families.has(member.family_id))
    may_remove and may_add
  })
}

pub fn a_parent_remains(before: State, after: State) -> Bool {
  after.memberships.all_changes(before.memberships, (_, old_member, new_member) => {
    (old_member is not some(was) or is_looked_after(after, was.family_id))
      and (new_member is not some(member) or is_looked_after(after, member.family_id))
  })
}

fn is_looked_after(db: State, family_id: Str) -> Bool {
  db.parent_count(family_id) > 0 or db.member_count(family_id) == 0
}
