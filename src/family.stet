// A family and its members, as they're saved.
import time
import tzdata
import zone
import ./calendar { Day, date_of }

// A form shows the message that follows each `where`.
pub type FamilyName = Text
  where not it.is_blank() and it.char_count() <= 60, "Enter a name of up to 60 characters."

// `zone` is the time zone at home, whose midnight ends each day for the whole family. `code` is
// what someone gives to ask to join.
pub data Family { name: FamilyName, zone: Text, code: Text }

pub type FamilyRole = player | parent

// `demoted_on` is the last day since they joined on which they stopped being a parent.
pub data Member { family_id: Text, role: FamilyRole, demoted_on: Day? = none }

// Someone who has asked to join. A parent goes by their address, since anyone can take any name.
pub data Applicant { email: Text }

pub fn Family.today(self, now: Moment) -> Day { @clocks().to_local(now).date.day_number() }

const morning = time.TimeOfDay { hour: 7, minute: 0, second: 0, ms: 0 }

// When it will next be 7 in the morning at home.
pub fn Family.next_morning(self, now: Moment) -> Moment {
  local = @clocks().to_local(now)
  date = if local.time < morning { local.date } else { date_of(local.date.day_number() + 1) }
  match @clocks().to_moment(zone.LocalTime { date, time: morning }) {
    :unique(moment) | :ambiguous(_, moment) | :skipped(_, moment) => moment
  }
}

fn Family.clocks(self) -> zone.Zone {
  tzdata.load(@zone) else panic("the zone was looked up when the family was started")
}
