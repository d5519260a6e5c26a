import ../game { Answer, Game, Ruling }
import ../helpers/rows {
  broken_rule, called_off, claimed, doubted_by, feat_by, game_without, matched_on, new_game,
  put_answer, put_feat, take_turn, with_game,
}

test "a feat dates from the day that it's set" {
  expect broken_rule(with_game(), "mom", db => take_turn(edit db, feat_by("mom", each(-1, 1))))
    == "a feat dates from the day that it's set"
}

test "a new feat joins the line" {
  jumper = Feat { ..feat_by("mom"), joins_line: false }
  expect broken_rule(with_game(), "mom", db => take_turn(edit db, jumper))
    == "a new feat joins the line"
}

test "a new feat asks just the others who are still in" {
  rule = "a new feat asks just the others who are still in"
  (everyone, only_dad) = (feat_by("mom"), Feat { ..feat_by("mom"), challenged: ["dad"] })
  kit_has_left = with_game(game_without(["kit"]))
  expect broken_rule(kit_has_left, "mom", db => take_turn(edit db, only_dad)) is none
  expect broken_rule(kit_has_left, "mom", db => take_turn(edit db, everyone)) == rule
  for flawed in [
    only_dad,
    Feat { ..everyone, challenged: ["dad", "kit", "zed"] },
    Feat { ..everyone, called_off_by: "mom" },
    Feat { ..everyone, called_off_on: 0 },
  ] {
    expect broken_rule(with_game(), "mom", db => take_turn(edit db, flawed)) == rule
  }
}

test "a feat is only called off, as of today, by its setter or a parent" {
  rule = "a feat is only called off, as of today, by its setter or a parent"
  var before = with_game()
  feat = feat_by("mom")
  put_feat(edit before, feat)
  expect broken_rule(before, "dad", db => put_feat(edit db, called_off(feat, "dad"))) is none
  expect broken_rule(before, "kit", db => put_feat(edit db, called_off(feat, "kit"))) == rule
  expect broken_rule(before, "mom", db => put_feat(edit db, Feat { ..feat, title: "Fly" })) == rule
  expect broken_rule(before, "mom", db => db.feats.remove(("us", 1, 1))) == rule

  misdated = called_off(feat, "dad", day: each(none, some(-1), some(1)))
  expect broken_rule(before, "dad", db => put_feat(edit db, misdated)) == rule
  put_feat(edit before, misdated)
  expect broken_rule(before, "dad", db => put_feat(edit db, called_off(feat, "dad"))) == rule
}

test "a feat that has given a strike isn't called off" {
  rule = "a feat that has given a strike isn't called off"
  in_time = feat_by("mom", -3)
  expect rule_against_calling_off(in_time, none) is none
  expect rule_against_calling_off(feat_by("mom", -4), none) == rule

  ruling = Ruling { made_by: "dad", made_on: 0, stands: false }
  expect rule_against_calling_off(in_time, claimed) is none
  expect rule_against_calling_off(in_time, Answer { ..matched_on(-1), did_match: false }) == rule
  expect rule_against_calling_off(in_time, Answer { ..claimed, ruling }) == rule
}

fn rule_against_calling_off(feat: Feat, kits_answer: Answer?) -> Text? {
  var before = with_game()
  put_feat(edit before, feat)
  if kits_answer is some(answer) { put_answer(edit before, "kit", answer) }

  broken_rule(before, "mom", db => put_feat(edit db, called_off(feat, "mom")))
}

test "nobody calls off a feat while their own claim on it is in doubt" {
  rule = "nobody calls off a feat while their own claim on it is in doubt"
  upheld = Answer {
    ..doubted_by("kit"),
    ruling: Ruling { made_by: "mom", made_on: 0, stands: true },
  }

  expect rule_against_wiping(doubted_by("kit"), "dad") == rule
  expect rule_against_wiping(doubted_by("kit"), "mom") is none
  expect rule_against_wiping(each(claimed, upheld), "dad") is none
  expect rule_against_wiping(doubted_by("kit"), "dad", game: game_without(["dad"])) is none
}

fn rule_against_wiping(dads_answer: Answer, user_id: Str, game: Game = new_game()) -> Text? {
  var before = with_game(game)
  feat = feat_by("mom")
  put_feat(edit before, feat)
  put_answer(edit before, "dad", dads_answer)
  broken_rule(before, user_id, db => put_feat(edit db, called_off(feat, user_id)))
}
