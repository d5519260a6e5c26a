// The rules about families and who is in them. `State.rules` applies them to every change.
import server/private_rows { Private }
import ../state { State }

// With another zone, a day that had passed could be today again.
pub fn zones_stay(before: State, after: State) -> Bool {
  after.families.all_changes(before.families, (_, old_family, new_family) => {
    old_family is none or new_family?.zone == old_family?.zone
  })
}

pub fn parents_edit_families(before: State, after: State, user_id: Str) -> Bool {
  after.families.all_changes(before.families, (id, old_family, _) => {
    old_family is none or before.is_parent(user_id, id)
  })
}

// Anyone may leave, and whoever starts a family is its first member.
pub fn parents_manage_members(before: State, after: State, user_id: Str) -> Bool {
  after.memberships.all_changes(before.memberships, (id, old_member, new_member) => {
    may_remove =
      old_member is not some(was) or id == user_id or before.is_parent(user_id, was.family_id)
    may_add = new_member is not some(member)
      or before.is_parent(user_id, member.family_id)
      or (id == user_id and not before.families.has(member.family_id))
    may_remove and may_add
  })
}

// Otherwise a parent could pull a stranger in, and see their name and whatever they marked.
pub fn newcomers_have_asked(before: State, after: State, user_id: Str) -> Bool {
  asks_for_self = after.applicants.all_changes(before.applicants, (id, _, new_row) => {
    new_row is none or id == user_id
  })

  asks_for_self and after.memberships.all_changes(before.memberships, (id, _, new_member) => {
    family_id = new_member?.family_id else return true
    id == user_id
      or before.is_member(id, family_id)
      or before.applicants.get(id)?.owner == family_id
  })
}

// A row's owner decides which family can open it.
pub fn rows_stay_in_the_family(before: State, after: State, user_id: Str) -> Bool {
  after.calendars.all_changes(
    before.calendars,
    (key, _, row) => is_own_row(before, user_id, key.0, row),
  )
    and after.feats.all_changes(
      before.feats,
      (key, _, row) => is_own_row(before, user_id, key.0, row),
    )
    and after.answers.all_changes(
      before.answers,
      (key, _, row) => is_own_row(before, user_id, key.0, row),
    )
}

fn is_own_row<T>(db: State, user_id: Str, family_id: Str, row: Private<T>?) -> Bool {
  db.is_member(user_id, family_id) and (row is not some(stored) or stored.owner == family_id)
}

pub fn a_parent_remains(before: State, after: State) -> Bool {
  after.memberships.all_changes(before.memberships, (_, old_member, new_member) => {
    (old_member is not some(was) or is_looked_after(after, was.family_id))
      and (new_member is not some(member) or is_looked_after(after, member.family_id))
  })
}

fn is_looked_after(db: State, family_id: Str) -> Bool {
  db.parent_count(family_id) > 0 or db.member_count(family_id) == 0
}

// Otherwise a parent could make the other one a player, and then settle their own claim.
pub fn demotions_are_dated(before: State, after: State, now: Moment) -> Bool {
  after.memberships.all_changes(before.memberships, (id, old_member, new_member) => {
    member = new_member else return true
    if not before.is_member(id, member.family_id) { return member.demoted_on is none }
    is_demoted = old_member?.role == :parent and member.role is :player
    member.demoted_on
      == if is_demoted {
        before.families.get(member.family_id)?.today(now)
      } else {
        old_member?.demoted_on
      }
  })
}

// Otherwise someone who was removed could put words on the scoreboard, by renaming themselves.
pub fn leavers_names_stay(before: State, after: State) -> Bool {
  are_saved = after.memberships.all_changes(before.memberships, (id, old_member, _) => {
    family_id = old_member?.family_id else return true
    after.is_member(id, family_id)
      or after.former_names.get((family_id, id)) == before.names.get(id)
  })

  are_saved and after.former_names.all_changes(before.former_names, ((family_id, id), _, _) => {
    before.is_member(id, family_id) and not after.is_member(id, family_id)
  })
}
