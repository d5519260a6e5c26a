// The feats that are in line for this person. Each is a short row, which opens to show the rest.
import icons { Icon }
import ../../src/feat_cards { FeatCard }
import ./dates
import ./feat_list { CallOff }
import ./reporting { NoteField, ReportButtons, report }
import ./try_row { TryRow }

pub view LineList(cards: List<FeatCard>) {
  if cards.is_empty() { return }

  <div class="stack" id="in-line">
    <hgroup>
      <h2>"In line for you"</h2>
      <p>"These have no deadline yet, though you can answer them now."</p>
    </hgroup>
    <div class="card">
      <ul class="list">
        for feat in cards key feat.id.number { <LineRow feat={feat}/> }
      </ul>
    </div>
  </div>
}

view LineRow(feat: FeatCard) {
  var is_open = false

  // A doubt shows even while the row is shut.
  live tries = feat.tries.filter(it => not it.may_report and (@is_open or it.state is :in_doubt))

  <li id="feat-{feat.id.number}">
    // allow(unchecked-edit): a report is new, and the note starts empty.
    <form on.submit={await report(feat, form)}>
      <button
        type="button"
        class="plain title typed"
        aria-expanded={@is_open}
        on.click={@is_open = not @is_open}
      >
        <Icon name={if @is_open { icons.chevron_down } else { icons.chevron_right }}/>
        <strong>{feat.title}</strong>
      </button>
      <ReportButtons feat={feat} is_compact={true}/>
      if not feat.details.is_blank() { <small class="below typed">{feat.details}</small> }
      <div class="below" hidden={not @is_open}><NoteField feat={feat}/></div>
    </form>
    if @is_open {
      <p class="setter">
        <small class="holds-name">
          "Set by {feat.setter} on {dates.short(feat.set_on)}"
        </small> <CallOff feat={feat}/>
      </p>
    }
    if not @tries.is_empty() {
      <ul class="list">
        for attempt in @tries { <TryRow feat={feat} attempt={attempt}/> }
      </ul>
    }
  </li>
}
