// A family and its members, as they're saved.
import tzdata
import ./calendar { Day }

// A form shows the message that follows each `where`.
pub type FamilyName = Text
  where not it.is_blank() and it.char_count() <= 60, "Enter a name of up to 60 characters."

// `zone` is the time zone at home, whose midnight ends each day for the whole family. `code` is
// what someone gives to ask to join.
pub data Family { name: FamilyName, zone: Text, code: Text }

pub type FamilyRole = player | parent

pub data Member { family_id: Text, role: FamilyRole }

// Someone who has asked to join. A parent goes by their address, since anyone can take any name.
pub data Applicant { email: Text }

pub fn Family.today(self, now: Moment) -> Day {
  home = tzdata.load(@zone) else panic("the zone was looked up when the family was started")
  home.to_local(now).date.day_number()
}
