// Who is in a family, and who is waiting to be let in.
import calls
import server/backend { After, Now, Tx, User }
import ./access { Viewer }
import ./account
import ./family { Family, Member }
import ./family_code
import ./games
import ./state { State }

pub type FamilyRole = family.FamilyRole

pub data Relative { key id: Text, name: Text, role: FamilyRole, is_me: Bool }
pub data Waiting { key id: Text, name: Text, email: Text }

// Only a parent gets the code, and the people who are waiting.
pub data Household {
  name: Text,
  zone: Text,
  relatives: List<Relative>,
  may_manage: Bool,
  code: Text?,
  waiting: List<Waiting>,
}

export query overview(user: User, db: State, now: Now) -> Household {
  viewer = access.viewer_for(db, user, now)
  relatives = access.members(db, viewer).map((id, member) => {
    Relative { id, name: account.name_of(db, id), role: member.role, is_me: id == viewer.id }
  })

  waiting = access.applicants(db, viewer).map((id, applicant) => {
    Waiting { id, name: account.name_of(db, id), email: applicant.email }
  })

  Household {
    name: viewer.family.name,
    zone: viewer.family.zone,
    relatives: relatives.sorted_by(relative => (relative.role is :player, relative.name[..])),
    may_manage: viewer.is_parent(),
    code: if viewer.is_parent() { family_code.as_shown(viewer.family.code) } else { none },
    waiting,
  }
}

export mutation let_in(user: User, edit db: State, now: Now, id: Text) {
  viewer = access.viewer_for(db, user, now)
  access.check_may_decide_on(db, viewer, id)
  db.applicants.remove(id)
  db.memberships.insert(id, Member { family_id: viewer.family_id, role: :player })
}

export mutation turn_away(user: User, edit db: State, now: Now, id: Text) {
  access.check_may_decide_on(db, access.viewer_for(db, user, now), id)
  db.applicants.remove(id)
}

export mutation set_role(user: User, edit db: State, now: Now, id: Text, role: FamilyRole) {
  viewer = access.viewer_for(db, user, now)
  access.check_may_manage(db, viewer, id)
  var member = db.memberships.get(id) else panic("they're in the family")
  if member.role is :parent and role is :player { member.demoted_on = viewer.today }
  member.role = role
  db.memberships.put(id, member)
}

export mutation remove(user: User, edit db: State, now: Now, id: Text) {
  viewer = access.viewer_for(db, user, now)
  access.check_may_manage(db, viewer, id)
  take_out(edit db, viewer, id)
}

// The last parent may only leave if they're the last to go.
export mutation leave(user: User, edit db: State, now: Now) {
  viewer = access.viewer_for(db, user, now)
  take_out(edit db, viewer, user.id)
  if db.parent_count(viewer.family_id) == 0 and db.member_count(viewer.family_id) > 0 {
    fail calls.invalid(
      "Make someone else a parent first, so that the family isn't left without one."
    )
  }
}

fn take_out(edit db: State, viewer: Viewer, id: Str) {
  games.drop_player(edit db, viewer, id)
  name = db.names.get(id) else panic("every account is given a name")
  db.former_names.put((viewer.family_id, id), name)
  db.memberships.remove(id)
  db.reminders.remove(id)
}

export mutation change_code(_user: User) -> After<NewCode, ()> {
  After(NewCode { code: family_code.random() })
}

data NewCode { code: Text }

NewCode is backend.Change {
  fn save(self, user: User, edit db: State, edit tx: Tx) {
    viewer = access.viewer_for(db, user, tx.now)
    viewer.check_is_parent("change the code")
    db.families.put(viewer.family_id, Family { ..viewer.family, code: @code })
  }
}
