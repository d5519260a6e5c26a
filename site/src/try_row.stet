// How one player's try at a feat stands.
import avatar { Avatar }
import icons { Icon }
import ../../src/feat_cards { FeatCard, TryCard, TryState }
import ./claim_talk { ClaimButtons, ClaimTalk }
import ./dates

pub view TryRow(feat: FeatCard, attempt: TryCard) {
  <li>
    <Avatar name={attempt.name}/>
    <div>
      {attempt.name}
      if attempt.state is :ran_out(deadline) {
        <small>"No answer by {dates.short(deadline)}"</small>
      }
    </div>
    <ClaimButtons feat={feat} attempt={attempt}/>
    <StateBadge state={attempt.state}/>
    if not attempt.note.is_blank() { <small class="note typed">"“{attempt.note}”"</small> }
    <ClaimTalk feat={feat} attempt={attempt}/>
  </li>
}

view StateBadge(state: TryState) {
  match state {
    :trying(left) => <span class="badge">
      <Icon name={icons.hourglass}/>"Until {dates.short(left.deadline)}"
    </span>
    :in_line => <span class="badge"><Icon name={icons.list_ordered}/>"In line"</span>
    :matched => <span class="badge success"><Icon name={icons.check}/>"Matched"</span>
    :in_doubt => <span class="badge warning"><Icon name={icons.scale}/>"In doubt"</span>
    :missed | :ran_out(_) => <span class="badge danger"><Icon name={icons.x}/>"Strike"</span>
    :dropped => <span class="badge">"Doesn't count"</span>
  }
}
