// Whose turn it is, and the form for setting a feat if it's yours or you have a saved one.
import avatar { Avatar }
import calls
import time { Date }
import widgets/dialog
import ../../src/board { TurnCard }
import ../../src/feats
import ./dates
import ./layout { Field }

pub view TurnBox(card: TurnCard) {
  // Whether they've begun a feat. The form then stays, even if someone saves the turn as they type.
  var has_begun = false

  // This is here because the views below come and go with the turn, and would miss its changing.
  live decision = calls.deciding_on(card.turn)

  fn pass(question: Str, accept: Str) {
    if await dialog.confirm(question, "The next player will set a feat instead.", accept: accept) {
      await Server.feats.pass(@decision.seen)
      @has_begun = false
    }
  }

  if not card.is_mine {
    <SomeoneElsesTurn
      card={card}
      may_begin={card.may_set and not @has_begun}
      on.begin={@has_begun = true}
      on.skip={await pass("Skip {card.name}'s turn?", "Skip")}
    />
  }
  if card.is_mine or (card.may_set and @has_begun) {
    <FeatForm
      card={card}
      on.begin={@has_begun = true}
      on.finish={@has_begun = false}
      on.pass={await pass("Pass your turn?", "Pass")}
    />
  }
}

view SomeoneElsesTurn(card: TurnCard, may_begin: Bool, on.begin, on.skip) {
  <div class="card stack" id="turn">
    <div class="row">
      <Avatar name={card.name}/>
      <p><strong>{card.name}</strong> " sets the next feat."</p>
      if card.may_pass {
        <button class="ghost small end" on.click={await on.skip()}>"Skip turn"</button>
      }
      if may_begin {
        <button class="small" class.end={not card.may_pass} on.click={on.begin()}>
          "Use a saved turn"
        </button>
      }
    </div>
    if card.free_on is some(date) { <Away card={card} free_on={date}/> }
  </div>
}

const ideas: [Str] = [
  "20 catches against a wall",
  "A plank for 60 seconds",
  "The alphabet backward in 15 seconds",
  "A tower of 25 coins",
  "Five socks into the basket from the door",
  "30 seconds on one leg, eyes shut",
]

// It's finished when its feat has been set, or put off.
view FeatForm(card: TurnCard, on.begin, on.finish, on.pass) {
  <form
    class="card attention"
    on.input={on.begin()}
    on.submit={
      await Server.feats.set(card.turn.game, form)
      form.reset()
      await on.finish()
    }
  >
    <hgroup>
      <h2>
        if card.is_mine { "Your turn to set a feat" } else { "Set a feat with a saved turn" }
      </h2>
      <p>"It has to be something that you've just done yourself."</p>
    </hgroup>
    <Field
      label="What did you do?"
      name="title"
      placeholder={ideas[card.turn.number.floor_mod(ideas.size)]}
      required
      autocomplete="off"
    />
    <Field label="Any rules? (optional)" name="details" autocomplete="off"/>
    <div class="row">
      <button class="primary">"Match that!"</button>
      if card.is_mine {
        <button type="button" class="ghost" on.click={await on.pass()}>"Pass my turn"</button>
      } else {
        <button type="button" class="ghost" on.click={on.finish()}>"Not now"</button>
      }
    </div>
    if card.is_mine and card.free_on is some(date) { <Away card={card} free_on={date}/> }
  </form>
}

// When the turn's player is next free, and the button that saves their turn.
view Away(card: TurnCard, free_on: Date) {
  live decision = calls.deciding_on(card.turn)

  fn save() {
    question = if card.is_mine { "Save your turn?" } else { "Save {card.name}'s turn?" }
    if await dialog.confirm(question, "The next player will set a feat now.", accept: "Save it") {
      await Server.feats.save_turn(@decision.seen)
    }
  }

  <div class="row away">
    <p class="muted">
      if card.is_mine { "You're" } else { "{card.name} is" }
      " next free on {dates.short(free_on)}."
      if card.save_refusal is some(reason) { " {reason}" }
    </p>
    if card.save_refusal is none {
      <button type="button" class="small end" on.click={await save()}>"Save the turn"</button>
    }
  </div>
}
