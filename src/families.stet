// Starting a family, and finding out which one you're in.
import calls
import text_search
import tzdata
import server/backend { After, Now, Tx, User }
import ./access
import ./account
import ./family { Family, FamilyName, Member }
import ./state { State }

pub type Belonging = no_family | member(family_name: Text)

pub data Me { name: Text, belonging: Belonging }

export query me(user: User, db: State, now: Now) -> Me {
  belonging: Belonging = match access.find_viewer(db, user, now) {
    some(viewer) => :member(viewer.family.name)
    none => :no_family
  }

  Me { name: account.name_of(db, user.id), belonging }
}

export query time_zones(_user: User, search: Text) -> List<Text> {
  var found = tzdata.names().filter(zone => text_search.contains(zone.replace("_", " "), search))
  found.truncate(50)
  found
}

export mutation start(_user: User, name: FamilyName, zone: Text) -> After<NewFamily, ()> {
  if tzdata.load(zone) is none {
    fail calls.invalid("Choose a time zone from the list.", field: "zone")
  }

  After(NewFamily { family: Family { name, zone, code: random_code() } })
}

data NewFamily { family: Family }

NewFamily is backend.Change {
  fn save(self, user: User, edit db: State, edit tx: Tx) {
    access.check_has_no_family(db, user)
    family_id = tx.new_id()
    db.families.insert(family_id, @family)
    db.memberships.insert(user.id, Member { family_id, role: :parent })
  }
}

// A code may be read out over the phone, so it has no characters that are easily mixed up.
const code_characters = "ABCDEFGHJKMNPQRSTUVWXYZ23456789"
const code_length = 8

fn random_code() -> Text {
  var code = ""
  for _ in 0..code_length {
    code.push_char(Char(code_characters[Random.below(code_characters.size)]))
  }

  code
}
