// The days from a feat's start to a player's deadline, laid out so that they can see the count.
import time { Date }
import ../share/game_terms { Reason }
import ./calendar { Calendar, Day, date_of }

// Each free day is a span of its own. Marked days that run on for the same reason share one.
pub data Span { first: Date, last: Date, reason: Reason? }

// `free_days_left` includes today, if that's one of the three.
pub data Countdown { deadline: Date, free_days_left: Int, spans: List<Span> }

pub fn Countdown.new(calendar: Calendar, start: Day, today: Day) -> Countdown {
  deadline = calendar.deadline(start)
  var spans = List<Span>(), free_days_left = 0
  for day in start + 1..=deadline {
    (date, reason) = (date_of(day), calendar.marks.get(day))
    if reason is none and day >= today { free_days_left += 1 }
    if reason is not none and spans.last()?.reason == reason {
      spans[spans.size - 1].last = date
    } else {
      spans.push(Span { first: date, last: date, reason })
    }
  }

  Countdown { deadline: date_of(deadline), free_days_left, spans }
}
