// A game, its feats and their answers, as they're saved. These only record what people did and
// when. scoresheet.stet works out the strikes, so a deadline needs nothing to run for it to pass.
import ../share/game_terms { max_saved_turns }
import ./calendar { Day }

pub type Title = Text
  where not it.is_blank() and it.char_count() <= 80, "Say what you did, in up to 80 characters."

pub type Note = Text where it.char_count() <= 300, "Keep this to 300 characters."

// `left_on` is the day that its player left the family.
pub data Seat { player_id: Text, left_on: Day? = none }

pub type SavedTurns = Int where 0 <= it <= max_saved_turns

// The turn goes round `seats` in order. It's with the first player who is still in, counting from
// `next_seat`. `turns_taken` counts the times that it has been moved, which spending a saved turn
// doesn't do. A game is closed when a parent ends it or starts the next, or when its winner
// leaves the family. After that it never changes.
pub data Game {
  seats: List<Seat>,
  started_on: Day,
  next_seat: Size = 0,
  turns_taken: Int = 0,
  closed_on: Day? = none,
  saved_turns: Map<Text, SavedTurns> = Map(),  // By player, including any that have lapsed.
}

pub fn Game.saved_by(self, player_id: Str) -> Int { @saved_turns.get(player_id) else 0 }

// `challenged` has the players who have to answer, who are the others that were in when it was set.
// `turns_before` is what the game's `turns_taken` was just before that, so that a call-off can tell
// whether the turn has moved since. `joins_line` is only false for a feat from before there was a
// line, and a call-off from then has no `called_off_on`.
pub data Feat {
  setter_id: Text,
  title: Title,
  details: Note,
  set_on: Day,
  challenged: List<Text>,
  turns_before: Int = 0,
  called_off_by: Text? = none,
  is_from_saved_turn: Bool = false,
  called_off_on: Day? = none,
  joins_line: Bool = false,
} where not challenged.has(setter_id)

// What the game's `turns_taken` was just after this feat was set.
pub fn Feat.turns_after(self) -> Int {
  @turns_before + if @is_from_saved_turn { 0 } else { 1 }
}

pub data Doubt { raised_by: Text, reason: Note }

// The last word on a claim. It's a parent's, or else the player's own when they own up to a miss.
pub data Ruling { made_by: Text, made_on: Day, stands: Bool }

pub data Answer {
  did_match: Bool,
  note: Note,
  reported_on: Day,
  doubt: Doubt? = none,
  ruling: Ruling? = none,
}
