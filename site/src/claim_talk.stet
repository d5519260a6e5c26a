// The doubt and the ruling on a claim, and what this person may do about it.
import widgets/dialog
import ../../src/doubts { ClaimId }
import ../../src/feat_cards { FeatCard, TryCard, Verdict }
import ./layout { Field }

// This goes beside the claim.
pub view ClaimButtons(feat: FeatCard, attempt: TryCard) {
  var is_doubting = false

  fn own_up() {
    detail = "It becomes a strike, and can't be taken back."
    if await dialog.confirm("Own up to a miss?", detail, accept: "Take the strike") {
      await Server.doubts.own_up(feat.id)
    }
  }

  if attempt.moves.has(:own_up) {
    <button class="ghost small" aria-label="Own up about {feat.title}" on.click={await own_up()}>
      "Own up"
    </button>
  }
  if attempt.moves.has(:doubt) {
    <button
      class="ghost small"
      aria-label="Doubt {attempt.name} on {feat.title}"
      on.click={@is_doubting = true}
    >
      "Doubt it"
    </button>
  }
  if @is_doubting {
    <DoubtDialog feat={feat} attempt={attempt} on.close={@is_doubting = false}/>
  }
}

view DoubtDialog(feat: FeatCard, attempt: TryCard, on.close) {
  <dialog.Dialog aria-label="Doubt a claim" on.close={on.close()}>
    <form
      on.submit={
        await Server.doubts.raise(claim_id(feat, attempt), form)
        on.close()
      }
    >
      <hgroup>
        <h2>"Did {attempt.name} really match it?"</h2>
        <p>"A parent will decide. Until then it isn't a strike."</p>
      </hgroup>
      <Field label="What makes you wonder? (optional)" name="reason" autocomplete="off"/>
      <footer>
        <button type="button" on.click={on.close()}>"Never mind"</button>
        <button class="primary">"Ask a parent"</button>
      </footer>
    </form>
  </dialog.Dialog>
}

// This goes under the claim.
pub view ClaimTalk(feat: FeatCard, attempt: TryCard) {
  fn settle(stands: Bool) {
    question = if stands {
      "Let {attempt.name}'s claim stand?"
    } else {
      "Give {attempt.name} a strike?"
    }

    if await dialog.confirm(
      question,
      "Your ruling on “{feat.title}” is final.",
      accept: "Settle it",
    ) {
      await Server.doubts.settle(claim_id(feat, attempt), stands)
    }
  }

  fn take_back() {
    detail = "{attempt.name}'s claim on “{feat.title}” will count as a match."
    if await dialog.confirm("Take back your doubt?", detail, accept: "Take it back") {
      await Server.doubts.take_back(claim_id(feat, attempt))
    }
  }

  if attempt.doubt is none and attempt.verdict is none { return }

  <aside class="talk" class.unsettled={attempt.state is :in_doubt}>
    if attempt.doubt is some(doubt) {
      <p>
        <strong>"{doubt.raised_by} doubted it."</strong>
        if not doubt.reason.is_blank() { " “{doubt.reason}”" }
      </p>
    }
    if attempt.verdict is some(verdict) {
      <p>{describe(verdict, attempt.name)}</p>
    } else if attempt.state is :in_doubt and not attempt.moves.has(:settle) {
      <p class="muted">
        if attempt.doubt?.needs_another_parent == true {
          "Another parent has to settle it."
        } else {
          "A parent will settle it."
        }
      </p>
    }
    if attempt.moves.has(:settle) or attempt.moves.has(:take_back_doubt) {
      <div class="row">
        if attempt.moves.has(:settle) {
          <button on.click={await settle(true)}>"It stands"</button>
          <button on.click={await settle(false)}>"It's a miss"</button>
        }
        if attempt.moves.has(:take_back_doubt) {
          <button on.click={await take_back()}>"Take back my doubt"</button>
        }
      </div>
    }
  </aside>
}

fn claim_id(feat: FeatCard, attempt: TryCard) -> ClaimId {
  ClaimId { feat: feat.id, player_id: attempt.player_id }
}

fn describe(verdict: Verdict, player: Str) -> Text {
  match verdict {
    :upheld(parent) => "{parent} ruled that it stands."
    :overruled(parent) => "{parent} ruled it a miss."
    :owned_up => "{player} owned up to a miss."
  }
}
