// How days are written and drawn.
import icons { Icon }
import locale
import time { Date }
import ../../share/game_terms { Reason }

// As in "Mar 4".
pub fn brief(date: Date) -> Text { locale.date(date, :month_and_day) }

// As in "Thu, Mar 4".
pub fn short(date: Date) -> Text { "{locale.date(date, :short_weekday)}, {brief(date)}" }

// The class in style.css that colors a day by why it's marked, or as free.
pub table marked_class(reason: Reason?) -> Literal {
  none         => "marked-no"
  some(:work)  => "marked-work"
  some(:exam)  => "marked-exam"
  some(:other) => "marked-other"
}

pub view ReasonIcon(reason: Reason) {
  match reason {
    :work => <Icon name={icons.hard_hat}/>
    :exam => <Icon name={icons.graduation_cap}/>
    :other => <Icon name={icons.moon}/>
  }
}
