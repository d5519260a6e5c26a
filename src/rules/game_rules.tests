import ../game { Answer, Game, Ruling, Seat }
import ../helpers/rows {
  broken_rule, called_off, claimed, close_game, doubted_by, feat_by, game_without, matched_on,
  new_game, put_answer, put_feat, put_game, sample_state, take_turn, with_game,
}

test "only a parent starts a game" {
  expect broken_rule(sample_state(), "mom", db => put_game(edit db, new_game())) is none
  expect broken_rule(sample_state(), each("kit", "zed"), db => put_game(edit db, new_game()))
    == "only a parent starts a game"
}

test "a game starts afresh, once the last one is over" {
  rule = "a game starts afresh, once the last one is over"
  for flawed in [
    Game { ..new_game(), started_on: -1 },
    Game { ..new_game(), next_seat: 1 },
    Game { ..new_game(), turns_taken: 1 },
    Game { ..new_game(), saved_turns: Map.of(["mom"], id => (Text(id), 1)) },
    Game { ..new_game(), closed_on: 0 },
    Game { ..new_game(), seats: [Seat { player_id: "mom" }] },
  ] {
    expect broken_rule(sample_state(), "mom", db => put_game(edit db, flawed)) == rule
  }

  expect broken_rule(sample_state(), "mom", db => db.games.put(("us", 2), new_game())) == rule
  expect broken_rule(with_game(), "mom", db => put_game(edit db, Game {
    ..new_game(),
    started_on: -1,
  })) == rule

  (playing, won) = (new_game(), game_without(["dad", "kit"]))
  expect rule_against_a_second_game(won, closed_on: 0) is none
  expect rule_against_a_second_game(won, closed_on: none) == rule
  expect rule_against_a_second_game(playing, closed_on: 0) == rule
}

fn rule_against_a_second_game(first: Game, closed_on: Int?) -> Text? {
  broken_rule(with_game(first), "mom", db => {
    put_game(edit db, Game { ..first, closed_on })
    db.games.put(("us", 2), Game { ..new_game(), next_seat: 1 })
  })
}

test "a game is closed as of today, by a parent or by its winner's leaving" {
  rule = "a game is closed as of today, by a parent or by its winner's leaving"
  expect broken_rule(with_game(), "mom", db => close_game(edit db)) is none
  expect broken_rule(with_game(), each("kit", "zed"), db => close_game(edit db)) == rule
  misdated = Game { ..new_game(), closed_on: each(-1, 1) }
  expect broken_rule(with_game(), "mom", db => put_game(edit db, misdated)) == rule

  kits_win = game_without(["mom", "dad"])
  expect rule_against_kits_closing(kits_win, is_leaving: true) is none
  expect rule_against_kits_closing(kits_win, is_leaving: false) == rule
  expect rule_against_kits_closing(new_game(), is_leaving: true) == rule
  expect rule_against_kits_closing(game_without(["dad", "kit"]), is_leaving: true) == rule
}

fn rule_against_kits_closing(saved: Game, is_leaving: Bool) -> Text? {
  broken_rule(with_game(saved), "kit", db => {
    put_game(edit db, Game { ..saved, closed_on: 0 })
    if is_leaving { db.memberships.remove("kit") }
  })
}

test "nobody else takes a win away by closing the game or removing its winner" {
  rule = "nobody else takes a win away by closing the game or removing its winner"
  dads_win = game_without(["mom", "kit"])
  var without_dad = copy dads_win
  without_dad.seats[1].left_on = 0
  closed = Game { ..dads_win, closed_on: 0 }

  expect rule_against_dads_going(claimed, "mom", closed) is none
  expect rule_against_dads_going(claimed, "mom", without_dad) == rule
  for saved in [closed, without_dad] {
    expect rule_against_dads_going(doubted_by("kit"), "mom", saved) == rule
    expect rule_against_dads_going(doubted_by("kit"), "dad", saved) is none
    expect rule_against_dads_going(none, "mom", saved) is none
  }
}

// Dad is the last player in, and was asked one feat. He leaves the family as the game is saved.
fn rule_against_dads_going(dads_answer: Answer?, user_id: Str, saved: Game) -> Text? {
  var before = with_game(game_without(["mom", "kit"]))
  put_feat(edit before, feat_by("mom"))
  if dads_answer is some(answer) { put_answer(edit before, "dad", answer) }

  broken_rule(before, user_id, db => {
    put_game(edit db, saved)
    db.memberships.remove("dad")
  })
}

test "nothing in a closed game changes" {
  var before = with_game()
  close_game(edit before)
  expect broken_rule(before, "mom", db => put_game(edit db, new_game()))
    == "nothing in a closed game changes"
  expect broken_rule(before, "mom", db => put_feat(edit db, feat_by("mom")))
    == "nothing in a closed game changes"
}

pub const rule_on_setting =
  "only the player whose turn it is sets a feat, or another who has a saved turn"

test "only the player whose turn it is sets a feat with it" {
  rule = rule_on_setting
  expect broken_rule(with_game(), "mom", db => take_turn(edit db, feat_by("mom"))) is none
  expect broken_rule(with_game(), "kit", db => put_feat(edit db, feat_by("kit"))) == rule
  expect broken_rule(with_game(), "kit", db => put_feat(edit db, feat_by("mom"))) == rule
  expect broken_rule(with_game(), "mom", db => put_feat(edit db, feat_by("kit"))) == rule
}

test "a feat dates from the day that it's set" {
  expect broken_rule(with_game(), "mom", db => put_feat(edit db, feat_by("mom", each(-1, 1))))
    == "a feat dates from the day that it's set"
}

test "a new feat joins the line" {
  jumper = Feat { ..feat_by("mom"), joins_line: false }
  expect broken_rule(with_game(), "mom", db => take_turn(edit db, jumper))
    == "a new feat joins the line"
}

test "a new feat asks just the others who are still in" {
  rule = "a new feat asks just the others who are still in"
  (everyone, only_dad) = (feat_by("mom"), Feat { ..feat_by("mom"), challenged: ["dad"] })
  kit_has_left = with_game(game_without(["kit"]))
  expect broken_rule(kit_has_left, "mom", db => take_turn(edit db, only_dad)) is none
  expect broken_rule(kit_has_left, "mom", db => take_turn(edit db, everyone)) == rule
  for flawed in [
    only_dad,
    Feat { ..everyone, challenged: ["dad", "kit", "zed"] },
    Feat { ..everyone, called_off_by: "mom" },
    Feat { ..everyone, called_off_on: 0 },
  ] {
    expect broken_rule(with_game(), "mom", db => take_turn(edit db, flawed)) == rule
  }
}

test "a feat is only called off, as of today, by its setter or a parent" {
  rule = "a feat is only called off, as of today, by its setter or a parent"
  var before = with_game()
  feat = feat_by("mom")
  put_feat(edit before, feat)
  expect broken_rule(before, "dad", db => put_feat(edit db, called_off(feat, "dad"))) is none
  expect broken_rule(before, "kit", db => put_feat(edit db, called_off(feat, "kit"))) == rule
  expect broken_rule(before, "mom", db => put_feat(edit db, Feat { ..feat, title: "Fly" })) == rule
  expect broken_rule(before, "mom", db => db.feats.remove(("us", 1, 1))) == rule

  misdated = called_off(feat, "dad", day: each(none, some(-1), some(1)))
  expect broken_rule(before, "dad", db => put_feat(edit db, misdated)) == rule
  put_feat(edit before, misdated)
  expect broken_rule(before, "dad", db => put_feat(edit db, called_off(feat, "dad"))) == rule
}

test "a feat that has given a strike isn't called off" {
  rule = "a feat that has given a strike isn't called off"
  in_time = feat_by("mom", -3)
  expect rule_against_calling_off(in_time, none) is none
  expect rule_against_calling_off(feat_by("mom", -4), none) == rule

  ruling = Ruling { made_by: "dad", made_on: 0, stands: false }
  expect rule_against_calling_off(in_time, claimed) is none
  expect rule_against_calling_off(in_time, Answer { ..matched_on(-1), did_match: false }) == rule
  expect rule_against_calling_off(in_time, Answer { ..claimed, ruling }) == rule
}

fn rule_against_calling_off(feat: Feat, kits_answer: Answer?) -> Text? {
  var before = with_game()
  put_feat(edit before, feat)
  if kits_answer is some(answer) { put_answer(edit before, "kit", answer) }

  broken_rule(before, "mom", db => put_feat(edit db, called_off(feat, "mom")))
}

test "nobody calls off a feat while their own claim on it is in doubt" {
  rule = "nobody calls off a feat while their own claim on it is in doubt"
  upheld = Answer {
    ..doubted_by("kit"),
    ruling: Ruling { made_by: "mom", made_on: 0, stands: true },
  }

  expect rule_against_wiping(doubted_by("kit"), "dad") == rule
  expect rule_against_wiping(doubted_by("kit"), "mom") is none
  expect rule_against_wiping(each(claimed, upheld), "dad") is none
  expect rule_against_wiping(doubted_by("kit"), "dad", saved: game_without(["dad"])) is none
}

fn rule_against_wiping(dads_answer: Answer, user_id: Str, saved: Game = new_game()) -> Text? {
  var before = with_game(saved)
  feat = feat_by("mom")
  put_feat(edit before, feat)
  put_answer(edit before, "dad", dads_answer)
  broken_rule(before, user_id, db => put_feat(edit db, called_off(feat, user_id)))
}
