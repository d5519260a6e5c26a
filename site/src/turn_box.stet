// Whose turn it is, and the form for setting a feat if it's yours.
import avatar { Avatar }
import calls
import widgets/dialog
import ../../src/board { TurnCard }
import ../../src/feats
import ./layout { Field }

const ideas: [Str] = [
  "20 catches against a wall",
  "A plank for 60 seconds",
  "The alphabet backward in 15 seconds",
  "A tower of 25 coins",
  "Five socks into the basket from the door",
  "30 seconds on one leg, eyes shut",
]

pub view TurnBox(card: TurnCard) {
  live decision = calls.deciding_on(card.turn)

  fn pass(question: Str, accept: Str) {
    if await dialog.confirm(question, "The next player will set a feat instead.", accept: accept) {
      await Server.feats.pass(@decision.seen)
    }
  }

  if card.is_mine {
    <form
      class="card attention"
      key={card.turn.number}
      on.submit={await Server.feats.set(card.turn.game, form)}
    >
      <hgroup>
        <h2>"Your turn to set a feat"</h2>
        <p>"It has to be something that you've just done yourself."</p>
      </hgroup>
      <Field
        label="What did you do?"
        name="title"
        placeholder={ideas[card.turn.number.floor_mod(ideas.size)]}
        required
        autocomplete="off"
      />
      <Field label="Any rules? (optional)" name="details" autocomplete="off"/>
      <div class="row">
        <button class="primary">"Match that!"</button>
        <button type="button" class="ghost" on.click={await pass("Pass your turn?", "Pass")}>
          "Pass my turn"
        </button>
      </div>
    </form>
  } else {
    <div class="card row" id="turn">
      <Avatar name={card.name}/>
      <p><strong>{card.name}</strong> " sets the next feat."</p>
      if card.may_pass {
        <button class="ghost small end" on.click={await pass("Skip {card.name}'s turn?", "Skip")}>
          "Skip turn"
        </button>
      }
    </div>
  }
}
