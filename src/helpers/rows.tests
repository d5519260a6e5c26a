// Rows that are written by hand, for the tests that need no server, or need what no call would
// save. Today is day 0.
import server/private_rows { Private }
import server/saved_state
import ../calendar { Calendar, Day }
import ../family { Family, FamilyRole, Member }
import ../game { Answer, Doubt, Feat, Game, Seat }
import ../state { State }

// Returns the name of the first rule in `State.rules` that stops `user_id` from making this edit,
// or none if they may. The tests in rules/ break each rule this way. The mutations never do, so
// nothing else would notice if a rule were weakened or removed.
pub fn broken_rule(before: State, user_id: Str, make_edit: fn(edit State), role: Int = 0) -> Text? {
  var after = copy before, tx = saved_state.fake_tx(user_id, Moment.epoch(), role)
  make_edit(edit after)
  saved_state.run_rules(before, after, edit tx)
  tx.broken_rule.map(error => "{error.text()}")
}

// ## Families and days

// Mom and Dad are the parents of the family "us", and Kit is a player. Zed is the parent of "them".
pub fn sample_state() -> State {
  var sample = State {}
  for id in ["us", "them"] {
    sample.families.insert(id, Family { name: "Family", zone: "UTC", code: id })
  }

  for id in ["mom", "dad"] { set_role(edit sample, id, :parent) }
  set_role(edit sample, "kit", :player)
  sample.memberships.insert("zed", Member { family_id: "them", role: :parent })
  sample
}

pub fn set_role(edit db: State, id: Str, role: FamilyRole) {
  db.memberships.put(id, Member { family_id: "us", role })
}

pub fn working(days: [Day]) -> Calendar {
  var marked = Calendar {}
  marked.mark(days, :work)
  marked
}

pub fn put_work_days(edit db: State, id: Str, days: [Day]) {
  db.calendars.put(("us", id), Private("us", working(days)))
}

// ## Games

pub fn new_game() -> Game {
  Game { seats: ["mom", "dad", "kit"].map(id => Seat { player_id: id }), started_on: 0 }
}

// Each of these players left the family yesterday.
pub fn game_without(leavers: [Str]) -> Game {
  var smaller = new_game()
  for edit seat in smaller.seats {
    if leavers.has(seat.player_id) { seat.left_on = -1 }
  }

  smaller
}

// It's Mom's turn in the family's first game.
pub fn with_game(game: Game = new_game()) -> State {
  var db = sample_state()
  put_game(edit db, game)
  db
}

pub fn put_game(edit db: State, game: Game) { db.games.put(("us", 1), game) }

pub fn close_game(edit db: State) { put_game(edit db, Game { ..new_game(), closed_on: 0 }) }

// ## Feats and turns

pub fn feat_by(setter_id: Str, set_on: Int = 0) -> Feat {
  everyone: List<Text> = ["mom", "dad", "kit"]
  challenged = everyone.filter(id => id != setter_id)
  Feat { setter_id, title: "Juggle", details: "", set_on, challenged, joins_line: true }
}

pub fn called_off(feat: Feat, user_id: Str, day: Int? = 0) -> Feat {
  Feat { ..feat, called_off_by: user_id, called_off_on: day }
}

pub fn put_feat(edit db: State, feat: Feat, number: Int = 1) {
  db.feats.put(("us", 1, number), Private("us", feat))
}

pub fn move_turn(edit db: State, next_seat: Size, turns: Int = 1) {
  _ = db.games.update(("us", 1), game => {
    game.next_seat = next_seat
    game.turns_taken += turns
  })
}

// Mom sets the game's first feat.
pub fn take_turn(edit db: State, feat: Feat) {
  put_feat(edit db, feat)
  move_turn(edit db, 1)
}

// ## Answers

pub fn matched_on(day: Day) -> Answer { Answer { did_match: true, note: "", reported_on: day } }

pub const claimed = matched_on(0)

pub fn doubted_by(raised_by: Str, answer: Answer = claimed) -> Answer {
  Answer { ..answer, doubt: Doubt { raised_by, reason: "" } }
}

pub fn put_answer(edit db: State, player_id: Str, answer: Answer, number: Int = 1) {
  db.answers.put(("us", 1, number, player_id), Private("us", answer))
}
