import ../game { Answer, Game, Seat }
import ../helpers/rows {
  broken_rule, claimed, close_game, doubted_by, feat_by, game_without, new_game, put_answer,
  put_feat, put_game, sample_state, with_game,
}

test "only a parent starts a game" {
  expect broken_rule(sample_state(), "mom", db => put_game(edit db, new_game())) is none
  expect broken_rule(sample_state(), each("kit", "zed"), db => put_game(edit db, new_game()))
    == "only a parent starts a game"
}

test "a game starts afresh, once the last one is over" {
  rule = "a game starts afresh, once the last one is over"
  for flawed in [
    Game { ..new_game(), started_on: -1 },
    Game { ..new_game(), next_seat: 1 },
    Game { ..new_game(), turns_taken: 1 },
    Game { ..new_game(), saved_turns: Map.of(["mom"], id => (Text(id), 1)) },
    Game { ..new_game(), closed_on: 0 },
    Game { ..new_game(), seats: [Seat { player_id: "mom" }] },
  ] {
    expect broken_rule(sample_state(), "mom", db => put_game(edit db, flawed)) == rule
  }

  expect broken_rule(sample_state(), "mom", db => db.games.put(("us", 2), new_game())) == rule
  expect broken_rule(with_game(), "mom", db => put_game(edit db, Game {
    ..new_game(),
    started_on: -1,
  })) == rule

  (playing, won) = (new_game(), game_without(["dad", "kit"]))
  expect rule_against_a_second_game(won, closed_on: 0) is none
  expect rule_against_a_second_game(won, closed_on: none) == rule
  expect rule_against_a_second_game(playing, closed_on: 0) == rule
}

fn rule_against_a_second_game(first: Game, closed_on: Int?) -> Text? {
  broken_rule(with_game(first), "mom", db => {
    put_game(edit db, Game { ..first, closed_on })
    db.games.put(("us", 2), Game { ..new_game(), next_seat: 1 })
  })
}

test "a game is closed as of today, by a parent or by its winner's leaving" {
  rule = "a game is closed as of today, by a parent or by its winner's leaving"
  expect broken_rule(with_game(), "mom", db => close_game(edit db)) is none
  expect broken_rule(with_game(), each("kit", "zed"), db => close_game(edit db)) == rule
  misdated = Game { ..new_game(), closed_on: each(-1, 1) }
  expect broken_rule(with_game(), "mom", db => put_game(edit db, misdated)) == rule

  kits_win = game_without(["mom", "dad"])
  expect rule_against_kits_closing(kits_win, is_leaving: true) is none
  expect rule_against_kits_closing(kits_win, is_leaving: false) == rule
  expect rule_against_kits_closing(new_game(), is_leaving: true) == rule
  expect rule_against_kits_closing(game_without(["dad", "kit"]), is_leaving: true) == rule
}

fn rule_against_kits_closing(game: Game, is_leaving: Bool) -> Text? {
  broken_rule(with_game(game), "kit", db => {
    put_game(edit db, Game { ..game, closed_on: 0 })
    if is_leaving { db.memberships.remove("kit") }
  })
}

test "nobody else takes a win away by closing the game or removing its winner" {
  rule = "nobody else takes a win away by closing the game or removing its winner"
  dads_win = game_without(["mom", "kit"])
  var without_dad = copy dads_win
  without_dad.seats[1].left_on = 0
  closed = Game { ..dads_win, closed_on: 0 }

  expect rule_against_dads_going(claimed, "mom", closed) is none
  expect rule_against_dads_going(claimed, "mom", without_dad) == rule
  for game in [closed, without_dad] {
    expect rule_against_dads_going(doubted_by("kit"), "mom", game) == rule
    expect rule_against_dads_going(doubted_by("kit"), "dad", game) is none
    expect rule_against_dads_going(none, "mom", game) is none
  }
}

// Dad is the last player in, and was asked one feat. He leaves the family as the game is saved.
fn rule_against_dads_going(dads_answer: Answer?, user_id: Str, game: Game) -> Text? {
  var before = with_game(game_without(["mom", "kit"]))
  put_feat(edit before, feat_by("mom"))
  if dads_answer is some(answer) { put_answer(edit before, "dad", answer) }

  broken_rule(before, user_id, db => {
    put_game(edit db, game)
    db.memberships.remove("dad")
  })
}

test "nothing in a closed game changes" {
  var before = with_game()
  close_game(edit before)
  expect broken_rule(before, "mom", db => put_game(edit db, new_game()))
    == "nothing in a closed game changes"
  expect broken_rule(before, "mom", db => put_feat(edit db, feat_by("mom")))
    == "nothing in a closed game changes"
}
