// Starting a family or asking to join one, and finding out which one you're in.
import calls
import text_search
import time
import tzdata
import unicode
import server/backend { After, Now, Tx, User }
import server/private_rows { Private }
import ./access
import ./account
import ./family { Applicant, Family, FamilyName, Member }
import ./family_code
import ./state { State }

pub type Belonging = no_family | waiting(family_name: Text) | member(family_name: Text)

// `people_to_let_in` is 0 for all but a parent.
pub data Me { name: Text, belonging: Belonging, people_to_let_in: Int = 0 }

export query me(user: User, db: State, now: Now) -> Me {
  name = account.name_of(db, user.id)
  if access.find_viewer(db, user, now) is some(viewer) {
    people_to_let_in = access.applicants(db, viewer).size
    return Me { name, belonging: :member(viewer.family.name), people_to_let_in }
  }

  asked = access.name_of_family_asked(db, user) else return Me { name, belonging: :no_family }
  Me { name, belonging: :waiting(asked) }
}

export mutation ask_to_join(user: User, edit db: State, edit tx: Tx, code: Text) {
  access.check_has_no_family(db, user)
  family_id = access.family_with_code(db, family_code.as_saved(code))
    else fail calls.invalid("No family has that code. Check it with a parent.", field: "code")

  email = tx.members.get(user.id)?.name else panic("a user has an account")
  db.applicants.put(user.id, Private(family_id, Applicant { email }))
}

export mutation stop_asking(user: User, edit db: State) { db.applicants.remove(user.id) }

export query time_zones(_user: User, search: Text) -> List<Text> { zones_matching(search) }

fn zones_matching(search: Str) -> List<Text> {
  wanted = text_search.fold(unicode.trim(search))
  var found =
    tzdata.names().filter(zone => text_search.fold(zone.replace("_", " ")).contains(wanted))
  found.retain(zone => not has_backward_sign(zone))
  found.truncate(50)
  found
}

// The database names Etc/GMT+8 for being 8 hours behind UTC, and Etc/GMT-8 for being ahead.
fn has_backward_sign(zone: Str) -> Bool {
  hours = zone.strip_prefix("Etc/GMT")?.to_int() else 0
  hours != 0
}

pub data ZoneTime { date: time.Date, time_of_day: time.TimeOfDay }

// The time in a zone, to the minute, by the clock and the rules that would end a family's days.
export query time_in(_user: User, now: Now, zone: Text) -> ZoneTime? {
  local = (try tzdata.load(zone)).to_local(now)
  ZoneTime { date: local.date, time_of_day: time.TimeOfDay { ..local.time, second: 0, ms: 0 } }
}

export mutation start(_user: User, name: FamilyName, zone: Text) -> After<NewFamily, ()> {
  if tzdata.load(zone) is none {
    fail calls.invalid("Choose a time zone from the list.", field: "zone")
  }

  After(NewFamily { family: Family { name, zone, code: family_code.random() } })
}

data NewFamily { family: Family }

NewFamily is backend.Change {
  fn save(self, user: User, edit db: State, edit tx: Tx) {
    access.check_has_no_family(db, user)
    family_id = tx.new_id()
    db.families.insert(family_id, @family)
    db.memberships.insert(user.id, Member { family_id, role: :parent })
    db.applicants.remove(user.id)
  }
}
