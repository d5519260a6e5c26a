import ../game { Game }
import ../helpers/rows {
  broken_rule, game_without, new_game, put_game, sample_state, set_role, with_game,
}

fn seated(ids: [Text]) -> Game {
  Game { ..new_game(), seats: ids.map(id => Seat { player_id: id }) }
}

fn rule_against_dealing_in(user_id: Str, seat: Seat, game: Game = new_game()) -> Text? {
  var before = with_game(game)
  set_role(edit before, "ava", :player)
  broken_rule(before, user_id, db => put_game(edit db, Game { ..game, seats: game.seats + [seat] }))
}

test "only a parent gives a seat, to a member who has none, while the game is being played" {
  rule = "only a parent gives a seat, to a member who has none, while the game is being played"
  ava = Seat { player_id: "ava" }
  expect rule_against_dealing_in("mom", ava) is none
  expect rule_against_dealing_in(each("ava", "kit", "zed"), ava) == rule
  expect rule_against_dealing_in("mom", Seat { player_id: "zed" }) == rule
  expect rule_against_dealing_in("mom", Seat { ..ava, left_on: 0 }) == rule
  expect rule_against_dealing_in("mom", Seat { player_id: "kit" }, game: game_without(["kit"]))
    == rule
  expect rule_against_dealing_in("mom", ava, game: game_without(["dad", "kit"])) == rule
  expect broken_rule(sample_state(), "mom", db => put_game(edit db, seated(["mom", "zed"]))) == rule
  expect broken_rule(sample_state(), "mom", db => put_game(edit db, seated(["mom", "mom"]))) == rule
}

fn take_kit_out(edit db: State, left_on: Int = 0) {
  var smaller = new_game()
  smaller.seats[2].left_on = left_on
  put_game(edit db, smaller)
}

fn kit_leaves(edit db: State, left_on: Int = 0) {
  db.memberships.remove("kit")
  take_kit_out(edit db, left_on: left_on)
}

test "a seat only changes when its player leaves the family" {
  rule = "a seat only changes when its player leaves the family"
  expect broken_rule(with_game(), "kit", db => kit_leaves(edit db)) is none
  expect broken_rule(with_game(), "kit", db => kit_leaves(edit db, left_on: each(-1, 1))) == rule
  expect broken_rule(with_game(), "mom", db => take_kit_out(edit db)) == rule
  expect broken_rule(with_game(), "mom", db => put_game(edit db, seated(["mom", "dad"]))) == rule
  expect broken_rule(with_game(), "mom", db => put_game(edit db, seated(["mom", "kit", "dad"])))
    == rule
  expect broken_rule(with_game(), "mom", db => db.games.remove(("us", 1))) == rule
}

test "someone who has left a game doesn't come back to it, or leave it again" {
  rule = "a seat only changes when its player leaves the family"
  before = with_game(game_without(["kit"]))
  expect broken_rule(before, "mom", db => put_game(edit db, new_game())) == rule
  expect broken_rule(before, "kit", db => kit_leaves(edit db)) == rule
  expect broken_rule(before, "kit", db => db.memberships.remove("kit")) is none
}

test "someone who leaves the family is out of its game" {
  expect broken_rule(with_game(), each("kit", "mom"), db => db.memberships.remove("kit"))
    == "someone who leaves the family is out of its game"
  expect broken_rule(with_game(), "mom", db => set_role(edit db, "kit", :parent)) is none
}
