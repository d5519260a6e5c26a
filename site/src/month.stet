// A month of one's own days, which are marked and cleared by tapping them.
import icons { Icon }
import locale
import time { Date }
import ../../share/game_terms { Reason, max_days_ahead }
import ../../src/days { MyDays }
import ./dates { ReasonIcon }

pub view MonthCalendar(mine: MyDays, deadlines: List<Date>) {
  var month = mine.today.year_month()
  var brush = Reason.work
  live first = @month.first_day()

  fn turn_page(months: Int) { @month = @month.plus_months(months) else return }

  <div class="card stack">
    <div class="row">
      <button class="icon ghost" aria-label="Previous month" on.click={turn_page(-1)}>
        <Icon name={icons.chevron_left}/>
      </button>
      <h2 id="month" aria-live="polite">{locale.date(@first, :month_and_year)}</h2>
      <button class="icon ghost" aria-label="Next month" on.click={turn_page(1)}>
        <Icon name={icons.chevron_right}/>
      </button>
      <div class="segmented end" role="group" aria-label="What a tap marks">
        for reason in Reason.all key reason {
          <button aria-pressed={@brush == reason} on.click={@brush = reason}>
            <ReasonIcon reason={reason}/>
            {reason.label}
          </button>
        }
      </div>
    </div>
    <div class="month">
      for weekday in 1..=7 {
        <span class="weekday">{locale.weekday_name(weekday, short: true)}</span>
      }
      for _blank in 1..@first.weekday() { <span></span> }
      for date in @first.through(@month.last_day()) key date.day_number() {
        saved = mine.marked.first_where(it => it.date == date)?.reason
        <DayButton
          date={date}
          saved={saved}
          today={mine.today}
          brush={@brush}
          is_deadline={deadlines.has(date)}
        />
      }
    </div>
    <small class="muted">
      "Tap a day to mark it, and again to clear it. Days that have passed are locked."
      if not deadlines.is_empty() { " A flag is your last day for a feat." }
    </small>
  </div>
}

view DayButton(date: Date, saved: Reason?, today: Date, brush: Reason, is_deadline: Bool) {
  // The day shows what's being saved until the server replies. If it refuses, the day goes back.
  live reason = if Server.days.mark_day.pending_for(date) is some(call) {
    call.reason
  } else {
    saved
  }

  <button
    class="plain day {dates.marked_class(@reason)}"
    aria-label="{dates.brief(date)}: {@reason?.label else if is_deadline { "Deadline" } else { "Free" }}"
    aria-current={if date == today { "date" }}
    disabled={not (0 <= time.days_between(today, date) <= max_days_ahead)}
    on.click={Server.days.mark_day(date, if @reason == brush { none } else { brush })}
  >
    <span>{date.day}</span>
    if @reason is some(why) {
      <ReasonIcon reason={why}/>
    } else if is_deadline {
      <Icon name={icons.flag} class="danger"/>
    }
  </button>
}
