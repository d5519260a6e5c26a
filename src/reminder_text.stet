// What a reminder says.
import zone
import ./board { Board }
import ./feat_cards { FeatCard, TryCard }

// A line for each thing that's waiting for the person whose board this is, from the oldest.
pub fn lines(game: Board) -> List<Text> {
  var waiting = game.feats.reversed().flat_map(feat => {
    feat.tries.filter_map(attempt => line_about(game, feat, attempt))
  })

  if game.turn?.is_mine == true { waiting.push("It's your turn to set a feat.") }
  waiting
}

fn line_about(game: Board, feat: FeatCard, attempt: TryCard) -> Text? {
  if attempt.moves.has(:settle) {
    return "Settle the doubt about {attempt.name}'s “{feat.title}”."
  }

  if not attempt.may_report or attempt.state is not :trying(left) { return none }

  day = if left.deadline == game.today {
    "today"
  } else {
    zone.format("%A, %B %-d", left.deadline.start_of_day())
  }

  "Match {feat.setter}'s “{feat.title}” by the end of {day}."
}
