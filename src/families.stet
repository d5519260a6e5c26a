// Starting a family or asking to join one, and finding out which one you're in.
import calls
import tzdata
import server/backend { After, Now, Tx, User }
import server/private_rows { Private }
import ./access
import ./account
import ./family { Applicant, Family, FamilyName, Member }
import ./family_code
import ./state { State }
import ./zones { ZoneTime }

pub type Belonging = no_family | waiting(family_name: Text) | member(family_name: Text)

// `people_to_let_in` is 0 for all but a parent.
pub data Me { name: Text, belonging: Belonging, people_to_let_in: Int = 0 }

export query me(user: User, db: State, now: Now) -> Me {
  name = account.name_of(db, user.id)
  if access.find_viewer(db, user, now) is some(viewer) {
    people_to_let_in = access.applicants(db, viewer).size
    return Me { name, belonging: :member(viewer.family.name), people_to_let_in }
  }

  asked = access.name_of_family_asked(db, user) else return Me { name, belonging: :no_family }
  Me { name, belonging: :waiting(asked) }
}

export mutation ask_to_join(user: User, edit db: State, edit tx: Tx, code: Text) {
  access.check_has_no_family(db, user)
  family_id = access.family_with_code(db, family_code.as_saved(code))
    else fail calls.invalid("No family has that code. Check it with a parent.", field: "code")

  email = tx.members.get(user.id)?.name else panic("a user has an account")
  db.applicants.put(user.id, Private(family_id, Applicant { email }))
}

export mutation stop_asking(user: User, edit db: State) { db.applicants.remove(user.id) }

export mutation start(_user: User, name: FamilyName, zone: Text) -> After<NewFamily, ()> {
  if tzdata.load(zone) is none {
    fail calls.invalid("Choose a time zone from the list.", field: "zone")
  }

  After(NewFamily { family: Family { name, zone, code: family_code.random() } })
}

data NewFamily { family: Family }

NewFamily is backend.Change {
  fn save(self, user: User, edit db: State, edit tx: Tx) {
    access.check_has_no_family(db, user)
    family_id = tx.new_id()
    db.families.insert(family_id, @family)
    db.memberships.insert(user.id, Member { family_id, role: :parent })
    db.applicants.remove(user.id)
  }
}

// The form that starts a family asks these two.
export query time_zones(_user: User, search: Text) -> List<Text> { zones.matching(search) }
export query time_in(_user: User, now: Now, zone: Text) -> ZoneTime? { zones.time_in(zone, now) }
