// The parts of a form that reports a try, whether its feat is running or in line.
import icons { Icon }
import widgets/dialog
import widgets/toasts
import ../../src/answers
import ../../src/feat_cards { FeatCard }

// Compact buttons fit beside a feat's title, and show only their icons on a phone.
pub view ReportButtons(feat: FeatCard, is_compact: Bool = false) {
  <button
    class={if is_compact { "small" } else { "primary" }}
    name="did_match"
    value="true"
    aria-label="I matched {feat.title}"
  >
    <Icon name={icons.check}/>
    <span class.wide-only={is_compact}>"I matched it"</span>
  </button>
  <button
    class.small={is_compact}
    name="did_match"
    value="false"
    aria-label="I missed {feat.title}"
  >
    <Icon name={icons.x}/>
    <span class.wide-only={is_compact}>"I missed"</span>
  </button>
}

// In an input, Enter would press the first button, and claim a match by accident.
pub view NoteField(feat: FeatCard) {
  <textarea
    name="note"
    rows="1"
    aria-label="How did {feat.title} go?"
    placeholder="How did it go? (optional)"
  ></textarea>
}

pub fn report(feat: FeatCard, did_match: Bool, note: answers.Note) {
  is_sure = if did_match { await is_sure_of_match(feat.title) } else { await is_sure_of_miss() }
  if not is_sure { return }
  await Server.answers.report(feat.id, did_match, note)
  toasts.show(if did_match { "Matched. Nice one!" } else { "That's a strike. Bad luck!" })
}

fn is_sure_of_match(title: Str) -> Bool {
  detail = "Only a strike undoes a claim."
  await dialog.confirm("Did you match “{title}”?", detail, accept: "Yes, I matched it")
}

fn is_sure_of_miss() -> Bool {
  detail = "It can't be taken back. Until your deadline, you can keep trying instead."
  await dialog.confirm("Take a strike?", detail, accept: "Take the strike", decline: "Keep trying")
}
