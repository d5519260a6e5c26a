// Finding the time zone for a family's home.
import text_search
import time
import tzdata
import unicode

// The names of the first 50 zones that fit what was typed.
pub fn matching(search: Str) -> List<Text> {
  wanted = text_search.fold(unicode.trim(search))
  var found =
    tzdata.names().filter(zone => text_search.fold(zone.replace("_", " ")).contains(wanted))
  found.retain(zone => not has_backward_sign(zone))
  found.truncate(50)
  found
}

// The database names Etc/GMT+8 for being 8 hours behind UTC, and Etc/GMT-8 for being ahead.
fn has_backward_sign(zone: Str) -> Bool {
  hours = zone.strip_prefix("Etc/GMT")?.to_int() else 0
  hours != 0
}

pub data ZoneTime { date: time.Date, time_of_day: time.TimeOfDay }

// The time in a zone, to the minute, by the rules that would end a family's days.
pub fn time_in(zone: Str, now: Moment) -> ZoneTime? {
  local = (try tzdata.load(zone)).to_local(now)
  ZoneTime { date: local.date, time_of_day: time.TimeOfDay { ..local.time, second: 0, ms: 0 } }
}
