// A person's own deadline for a feat, drawn day by day, and the form that reports their try.
import locale
import time { Date }
import ../../src/countdown { Countdown, Span }
import ../../src/feat_cards { FeatCard }
import ./dates { ReasonIcon }
import ./reporting { NoteField, ReportButtons, report }

pub view MyTry(feat: FeatCard, left: Countdown, today: Date) {
  // allow(unchecked-edit): a report is new, and the note starts empty.
  <form class="my-try" on.submit={await report(feat, form)}>
    <p class="deadline">
      if left.deadline == today {
        <strong class="danger">"Today is your last day."</strong>
      } else {
        <strong>"You have until the end of {dates.short(left.deadline)}."</strong>
        " {left.free_days_left.with_noun("free day", "free days")} left."
      }
    </p>
    <ol class="strip">
      for span in left.spans key span.first.day_number() { <SpanTile span={span} today={today}/> }
    </ol>
    <small class="muted">
      "Working on one of those days? " <a href="/days">"Mark it"</a> ", and your deadline moves."
    </small>
    <div><NoteField feat={feat}/></div>
    <div class="row"><ReportButtons feat={feat}/></div>
  </form>
}

view SpanTile(span: Span, today: Date) {
  <li
    class={dates.marked_class(span.reason)}
    class.gone={span.last < today}
    aria-current={if span.first <= today <= span.last { "date" }}
  >
    if span.reason is some(reason) {
      length = time.days_between(span.first, span.last) + 1
      <strong><ReasonIcon reason={reason}/>{reason.label}</strong>
      <small>" {length.with_noun("day", "days")}"</small>
    } else {
      <strong>
        if span.first == today { "Today" } else { {locale.date(span.first, :short_weekday)} }
      </strong>
      <small>" {dates.brief(span.first)}"</small>
    }
  </li>
}
