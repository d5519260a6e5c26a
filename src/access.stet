// Who may see and do what. Queries and mutations get their rows from these functions, and don't
// test the user themselves.
import calls
import time
import server/backend { User }
import ./family { Family, FamilyRole }
import ./state { State }

// A member of a family, at the time of their call. Only this module can make one.
pub check Viewer {
  pub readonly id: Text,
  pub readonly family_id: Text,
  pub readonly family: Family,
  pub readonly today: time.Date,
  role: FamilyRole,
}

// Returns none for someone who isn't in a family.
pub fn find_viewer(db: State, user: User, now: Moment) -> Viewer? {
  member = try db.memberships.get(user.id)
  home = db.families.get(member.family_id) else panic("a family is never removed")
  Viewer {
    id: user.id,
    family_id: member.family_id,
    family: home,
    today: home.today(now),
    role: member.role,
  }
}

pub fn Viewer.is_parent(self) -> Bool { @role is :parent }

pub fn check_has_no_family(db: State, user: User) {
  if db.memberships.has(user.id) { fail calls.invalid("You're already in a family.") }
}
