import ../game { Game, Seat }
import ../state { broken_rule, sample_state }

fn new_game() -> Game {
  Game { seats: ["mom", "dad", "kit"].map(id => Seat { player_id: id }), started_on: -9 }
}

// It's Mom's turn in the family's first game. Today is day 0.
pub fn with_game() -> State {
  var db = sample_state()
  db.games.insert(("us", 1), new_game())
  db
}

pub fn close_game(edit db: State) { db.games.put(("us", 1), Game { ..new_game(), closed_on: 0 }) }

test "only a parent starts a game" {
  expect broken_rule(sample_state(), "mom", db => db.games.put(("us", 1), new_game())) is none
  expect broken_rule(sample_state(), each("kit", "zed"), db => db.games.put(("us", 1), new_game()))
    == "only a parent starts a game"
}

test "a closed game stays closed" {
  var before = with_game()
  close_game(edit before)
  expect broken_rule(before, "mom", db => db.games.put(("us", 1), new_game()))
    == "a closed game stays closed"
}
