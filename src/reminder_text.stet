// What a reminder says.
import zone
import ./board { Board, PlayerCard, TurnCard }
import ./feat_cards { FeatCard, TryCard }

// A line for each thing that's waiting for the person whose board this is, from the oldest.
pub fn lines(game: Board) -> List<Text> {
  var waiting = game.feats.reversed().flat_map(feat => {
    feat.tries.filter_map(attempt => line_about(game, feat, attempt))
  })

  in_line = game.feats.count(feat => feat.tries.any(it => it.may_report and it.state is :in_line))
  if in_line > 0 {
    waiting.push("{in_line.with_noun("more feat is", "more feats are")} in line.")
  }

  if game.turn is some(card) {
    if card.is_mine { waiting.push("It's your turn to set a feat.") }
    if card.save_refusal is none and next_free_player(game, card)?.is_me == true {
      waiting.push("{card.name} is away, so you can save {card.name}'s turn.")
    }
  }

  // Saved turns will keep, so they're no reason for a mail.
  saved = game.players.first_where(it => it.is_me)?.saved_turns else 0
  if saved > 0 and not waiting.is_empty() {
    waiting.push("You have {saved.with_noun("saved turn", "saved turns")}.")
  }

  waiting
}

// The next player round from the turn who is in, and hasn't marked today.
fn next_free_player(game: Board, card: TurnCard) -> PlayerCard? {
  seat =
    game.players.find_where(it => it.id == card.turn.player_id) else panic("the turn is a player's")
  after = game.players[seat + 1..] + game.players[..seat]
  after.first_where(it => it.standing is :playing and it.absence is none)
}

fn line_about(game: Board, feat: FeatCard, attempt: TryCard) -> Text? {
  if attempt.moves.has(:settle) {
    return "Settle the doubt about {attempt.name}'s “{feat.title}”."
  }

  if not attempt.may_report or attempt.state is not :trying(left) { return none }

  day = if left.deadline == game.today {
    "today"
  } else {
    zone.format("%A, %B %-d", left.deadline.start_of_day())
  }

  "Match {feat.setter}'s “{feat.title}” by the end of {day}."
}
