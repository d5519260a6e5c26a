// A game's feats, with those that are waiting for this person first.
import icons { Icon }
import time { Date }
import widgets/dialog
import ../../src/feat_cards { FeatCard }
import ../../src/feats
import ./dates
import ./my_try { MyTry }
import ./try_row { TryRow }

// Where a feat goes on this person's screen, from the top.
pub type Place = running | in_line | to_settle | unfinished | finished

pub fn place_of(feat: FeatCard) -> Place {
  if feat.tries.first_where(it => it.may_report) is some(mine) {
    return if mine.state is :in_line { :in_line } else { :running }
  }

  if feat.tries.any(it => it.moves.has(:settle)) { return :to_settle }
  if feat.tries.any(it => it.state is :trying(_) | :in_line | :in_doubt) { return :unfinished }
  :finished
}

pub view FeatList(id: HtmlName, heading: Str, cards: List<FeatCard>, today: Date) {
  if cards.is_empty() { return }

  <div class="stack" id={id}>
    <h2>{heading}</h2>
    for feat in cards key feat.id.number { <Feat feat={feat} today={today}/> }
  </div>
}

view Feat(feat: FeatCard, today: Date) {
  <article
    class="card stack"
    id="feat-{feat.id.number}"
    class.attention={place_of(feat) is :running | :to_settle}
  >
    <div class="heading">
      <hgroup>
        <h3 class.called-off={feat.called_off_by is not none}>{feat.title}</h3>
        <p>"Set by {feat.setter} on {dates.short(feat.set_on)}"</p>
      </hgroup>
      <CallOff feat={feat}/>
    </div>
    if not feat.details.is_blank() { <p>{feat.details}</p> }
    if feat.called_off_by is some(name) { <p class="muted">"Called off by {name}."</p> }
    for attempt in feat.tries if attempt.may_report {
      if attempt.state is :trying(left) { <MyTry feat={feat} left={left} today={today}/> }
    }
    if feat.tries.any(it => not it.may_report) {
      <ul class="list">
        for attempt in feat.tries if not attempt.may_report {
          <TryRow feat={feat} attempt={attempt}/>
        }
      </ul>
    }
  </article>
}

pub view CallOff(feat: FeatCard) {
  fn call_off() {
    question = "Call off “{feat.title}”?"
    if await dialog.confirm(question, "Nobody will get a strike for it.", accept: "Call it off") {
      await Server.feats.call_off(feat.id)
    }
  }

  if feat.may_call_off {
    <button class="ghost small" aria-label="Call off {feat.title}" on.click={await call_off()}>
      <Icon name={icons.ban}/>
      <span class="wide-only">"Call off"</span>
    </button>
  }
}
