import ../game { SavedTurns, Seat }
import ../helpers/rows {
  broken_rule, called_off, claimed, feat_by, game_without, move_turn, new_game, put_answer,
  put_feat, put_game, put_work_days, set_role, take_turn, with_game,
}

const rule = "the turn only moves when it's taken, skipped, saved or given back"

test "a turn is passed on by one seat, by its player or a parent" {
  kits_turn = with_game(Game { ..new_game(), next_seat: 2 })
  expect broken_rule(kits_turn, each("kit", "mom"), db => move_turn(edit db, 3)) is none
  expect broken_rule(with_game(), each("kit", "zed"), db => move_turn(edit db, 1)) == rule
  expect broken_rule(with_game(), "mom", db => move_turn(edit db, each(0, 2))) == rule
  expect broken_rule(with_game(), "mom", db => move_turn(edit db, 1, turns: each(0, 2))) == rule

  won = with_game(game_without(["dad", "kit"]))
  expect broken_rule(won, "mom", db => move_turn(edit db, 1)) == rule
}

test "a turn isn't skipped on a day that its player has marked" {
  var before = with_game()
  put_work_days(edit before, "mom", [0])
  expect broken_rule(before, "dad", db => move_turn(edit db, 1)) == rule
  expect broken_rule(before, "mom", db => move_turn(edit db, 1)) is none
}

test "a latecomer doesn't take the turn" {
  come_round = Game { ..new_game(), next_seat: 3 }
  var before = with_game(come_round)
  set_role(edit before, "ava", :player)
  bigger = Game { ..come_round, seats: come_round.seats + [Seat { player_id: "ava" }] }
  expect broken_rule(before, "mom", db => put_game(edit db, Game { ..bigger, next_seat: 0 }))
    is none
  expect broken_rule(before, "mom", db => put_game(edit db, bigger)) == rule
  expect broken_rule(before, "mom", db => put_game(edit db, Game {
    ..bigger,
    next_seat: 1,
    turns_taken: 1,
  })) == rule
}

fn call_off(edit db: State, next_seat: Size) {
  put_feat(edit db, called_off(feat_by("mom"), "mom"))
  move_turn(edit db, next_seat)
}

test "a turn only goes back to a setter whose feat is called off before anything else happens" {
  var just_set = with_game()
  take_turn(edit just_set, feat_by("mom"))
  expect broken_rule(just_set, "mom", db => call_off(edit db, 0)) is none
  expect broken_rule(just_set, "mom", db => call_off(edit db, 1)) == rule
  expect broken_rule(just_set, "mom", db => move_turn(edit db, 0)) == rule

  var passed = copy just_set, answered = copy just_set, withdrawn = copy just_set
  move_turn(edit passed, 2)
  put_answer(edit answered, "kit", claimed)

  put_feat(edit withdrawn, called_off(feat_by("mom"), "mom"))
  for before in [passed, answered, withdrawn] {
    expect broken_rule(before, "mom", db => call_off(edit db, 0)) == rule
  }
}

test "a turn doesn't go back to a setter who is out" {
  var before = with_game(game_without(["mom"]))
  take_turn(edit before, feat_by("mom"))
  withdrawn = called_off(feat_by("mom"), "dad")
  expect broken_rule(before, "dad", db => put_feat(edit db, withdrawn)) is none
  expect broken_rule(before, "dad", db => {
    put_feat(edit db, withdrawn)
    move_turn(edit db, 0)
  }) == rule
}

const rule_on_setting =
  "only the player whose turn it is sets a feat, or another who has a saved turn"

test "only the player whose turn it is sets a feat with it" {
  expect broken_rule(with_game(), "mom", db => take_turn(edit db, feat_by("mom"))) is none
  expect broken_rule(with_game(), "kit", db => put_feat(edit db, feat_by("kit"))) == rule_on_setting
  expect broken_rule(with_game(), "kit", db => put_feat(edit db, feat_by("mom"))) == rule_on_setting
  expect broken_rule(with_game(), "mom", db => put_feat(edit db, feat_by("kit"))) == rule_on_setting
}

test "a feat uses up its setter's turn" {
  (one_each, feat) = ("a feat uses up its setter's turn", feat_by("mom"))
  expect broken_rule(with_game(), "mom", db => put_feat(edit db, feat)) == one_each
  expect broken_rule(with_game(), "mom", db => take_turn(edit db, Feat { ..feat, turns_before: 1 }))
    == one_each

  twice = broken_rule(with_game(), "mom", db => {
    take_turn(edit db, feat)
    put_feat(edit db, feat, number: 2)
  })

  expect twice == one_each
}

// ## Saved turns

const adds_up = "a player's saved turns only change as one is saved, spent or given back"

fn hold(edit db: State, player_id: Str, count: SavedTurns) {
  _ = db.games.update(("us", 1), game => { game.saved_turns[player_id] = count })
}

// It's Mom's turn, and she has marked today.
fn with_mom_away() -> State {
  var db = with_game()
  put_work_days(edit db, "mom", [0])
  db
}

fn save_turn(edit db: State, player_id: Str = "mom", count: SavedTurns = 1, next_seat: Size = 1) {
  move_turn(edit db, next_seat)
  hold(edit db, player_id, count)
}

test "anyone in the family moves on the turn of someone who's away, if that player gains it" {
  away = with_mom_away()
  expect broken_rule(away, each("mom", "dad", "kit"), db => save_turn(edit db)) is none
  expect broken_rule(away, "zed", db => save_turn(edit db)) == rule
  expect broken_rule(away, "kit", db => save_turn(edit db, player_id: "kit")) == rule
  expect broken_rule(away, "kit", db => save_turn(edit db, next_seat: 2)) == rule
  expect broken_rule(with_game(), "kit", db => save_turn(edit db)) == rule
}

test "a saved turn isn't made up, or taken away" {
  var away = with_mom_away()
  hold(edit away, "dad", 2)
  expect broken_rule(with_game(), "mom", db => save_turn(edit db)) == adds_up
  expect broken_rule(away, "mom", db => save_turn(edit db, count: 2)) == adds_up
  expect broken_rule(away, "mom", db => hold(edit db, "mom", 1)) == adds_up
  expect broken_rule(away, each("mom", "dad"), db => hold(edit db, "dad", 1)) == adds_up
  expect broken_rule(away, "mom", db => put_game(edit db, new_game())) == adds_up
  expect broken_rule(away, "mom", db => {
    save_turn(edit db)
    hold(edit db, each("dad", "kit"), 1)
  }) == adds_up
}

test "a turn that sets a feat isn't saved as well" {
  expect broken_rule(with_mom_away(), "mom", db => {
    put_feat(edit db, feat_by("mom"))
    save_turn(edit db)
  }) == "a feat uses up its setter's turn"
}

fn saved_feat(setter_id: Str) -> Feat { Feat { ..feat_by(setter_id), is_from_saved_turn: true } }

// It's Mom's turn, and she and Dad each hold two saved turns.
fn with_saved_turns(game: Game = new_game()) -> State {
  var db = with_game(game)
  for id in ["mom", "dad"] { hold(edit db, id, 2) }
  db
}

fn spend(edit db: State, setter_id: Str, left: SavedTurns = 1) {
  put_feat(edit db, saved_feat(setter_id))
  hold(edit db, setter_id, left)
}

test "a saved turn is only spent out of turn, by someone whose own hasn't lapsed" {
  expect broken_rule(with_saved_turns(), "dad", db => spend(edit db, "dad")) is none
  expect broken_rule(with_saved_turns(), "mom", db => spend(edit db, "mom")) == rule_on_setting
  expect broken_rule(with_saved_turns(), "kit", db => put_feat(edit db, saved_feat("kit")))
    == rule_on_setting

  lapsed = with_saved_turns(game_without(each<[Str]>(["dad"], ["mom", "kit"])))
  expect broken_rule(lapsed, "dad", db => spend(edit db, "dad")) == rule_on_setting
}

test "a feat out of turn costs one saved turn, and leaves the turn where it is" {
  (before, one_each) = (with_saved_turns(), "a feat uses up its setter's turn")
  expect broken_rule(before, "dad", db => spend(edit db, "dad", left: 2)) == one_each
  expect broken_rule(before, "dad", db => spend(edit db, "dad", left: 0)) == adds_up
  expect broken_rule(before, "kit", db => spend(edit db, "dad")) == adds_up
  expect broken_rule(before, "dad", db => {
    spend(edit db, "dad")
    put_feat(edit db, saved_feat("dad"), number: 2)
  }) == one_each

  expect broken_rule(before, "dad", db => {
    put_feat(edit db, saved_feat("dad"))
    move_turn(edit db, 1)
  }) == one_each
}

fn give_back(edit db: State, feat: Feat, left: SavedTurns = 2) {
  put_feat(edit db, called_off(feat, "dad"))
  hold(edit db, feat.setter_id, left)
}

test "a saved turn only comes back if its feat is called off before anything else happens" {
  var just_set = with_saved_turns()
  spend(edit just_set, "dad")
  feat = saved_feat("dad")
  expect broken_rule(just_set, "dad", db => give_back(edit db, feat)) is none
  expect broken_rule(just_set, "dad", db => give_back(edit db, feat, left: 3)) == adds_up

  var passed = copy just_set, answered = copy just_set, set_again = copy just_set
  move_turn(edit passed, 1)
  put_feat(edit set_again, feat, number: 2)
  put_answer(edit answered, "kit", claimed)

  var withdrawn = copy just_set
  give_back(edit withdrawn, feat, left: 1)
  for before in [copy passed, answered, set_again, withdrawn] {
    expect broken_rule(before, "dad", db => give_back(edit db, feat)) == adds_up
  }

  // It isn't swapped for the other kind of turn, either way.
  expect broken_rule(passed, "dad", db => {
    give_back(edit db, feat, left: 1)
    move_turn(edit db, 1)
  }) == rule

  var in_turn = with_saved_turns()
  take_turn(edit in_turn, feat_by("mom"))
  expect broken_rule(in_turn, "dad", db => give_back(edit db, feat_by("mom"), left: 3)) == adds_up
}
