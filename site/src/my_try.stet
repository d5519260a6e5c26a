// A person's own deadline for a feat, drawn day by day, and the buttons that report their try.
import icons { Icon }
import locale
import time { Date }
import widgets/dialog
import widgets/toasts
import ../../src/answers
import ../../src/countdown { Countdown, Span }
import ../../src/feat_cards { FeatCard }
import ./dates { ReasonIcon }

pub view MyTry(feat: FeatCard, left: Countdown, today: Date) {
  // allow(unchecked-edit): a report is new, and the note starts empty.
  <form class="my-try" on.submit={await report(feat, form)}>
    <p class="deadline">
      if left.deadline == today {
        <strong class="danger">"Today is your last day."</strong>
      } else {
        <strong>"You have until the end of {dates.short(left.deadline)}."</strong>
        " {left.free_days_left.with_noun("free day", "free days")} left."
      }
    </p>
    <ol class="strip">
      for span in left.spans key span.first.day_number() { <SpanTile span={span} today={today}/> }
    </ol>
    <small class="muted">
      "Working on one of those days? " <a href="/days">"Mark it"</a> ", and your deadline moves."
    </small>
    <div><NoteField feat={feat}/></div>
    <div class="row">
      <button class="primary" name="did_match" value="true" aria-label="I matched {feat.title}">
        <Icon name={icons.check}/>
        "I matched it"
      </button>
      <button name="did_match" value="false" aria-label="I missed {feat.title}">
        <Icon name={icons.x}/>
        "I missed"
      </button>
    </div>
  </form>
}

// In an input, Enter would press the first button, and claim a match by accident.
pub view NoteField(feat: FeatCard) {
  <textarea
    name="note"
    rows="1"
    aria-label="How did {feat.title} go?"
    placeholder="How did it go? (optional)"
  ></textarea>
}

pub fn report(feat: FeatCard, did_match: Bool, note: answers.Note) {
  is_sure = if did_match { await is_sure_of_match(feat.title) } else { await is_sure_of_miss() }
  if not is_sure { return }
  await Server.answers.report(feat.id, did_match, note)
  toasts.show(if did_match { "Matched. Nice one!" } else { "That's a strike. Bad luck!" })
}

fn is_sure_of_match(title: Str) -> Bool {
  detail = "Only a strike undoes a claim."
  await dialog.confirm("Did you match “{title}”?", detail, accept: "Yes, I matched it")
}

fn is_sure_of_miss() -> Bool {
  detail = "It can't be taken back. Until your deadline, you can keep trying instead."
  await dialog.confirm("Take a strike?", detail, accept: "Take the strike", decline: "Keep trying")
}

view SpanTile(span: Span, today: Date) {
  <li
    class={dates.marked_class(span.reason)}
    class.gone={span.last < today}
    aria-current={if span.first <= today <= span.last { "date" }}
  >
    if span.reason is some(reason) {
      length = time.days_between(span.first, span.last) + 1
      <strong><ReasonIcon reason={reason}/>{reason.label}</strong>
      <small>" {length.with_noun("day", "days")}"</small>
    } else {
      <strong>
        if span.first == today { "Today" } else { {locale.date(span.first, :short_weekday)} }
      </strong>
      <small>" {dates.brief(span.first)}"</small>
    }
  </li>
}
