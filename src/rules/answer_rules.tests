import ../family { Member }
import ../game { Feat, Ruling }
import ../helpers/rows {
  broken_rule, claimed, close_game, doubted_by, feat_by, game_without, matched_on, put_answer,
  put_feat, put_game, put_work_days, with_game,
}

fn with_moms_feat(set_on: Int = -3) -> State {
  var db = with_game()
  put_feat(edit db, feat_by("mom", set_on))
  db
}

fn with_answer(player_id: Str, answer: Answer) -> State {
  var db = with_moms_feat()
  put_answer(edit db, player_id, answer)
  db
}

fn ruled(made_by: Str, stands: Bool, answer: Answer = doubted_by("mom")) -> Answer {
  Answer { ..answer, ruling: Ruling { made_by, made_on: 0, stands } }
}

test "only you report your own try" {
  expect broken_rule(with_moms_feat(), "kit", db => put_answer(edit db, "kit", claimed)) is none
  expect broken_rule(with_moms_feat(), "mom", db => put_answer(edit db, "kit", claimed))
    == "only you report your own try"
}

test "a report comes by its deadline, from someone who was asked" {
  rule = "a report comes by its deadline, from someone who was asked"
  expect broken_rule(with_moms_feat(), "mom", db => put_answer(edit db, "mom", claimed)) == rule

  var late = with_moms_feat(set_on: -4)
  put_work_days(edit late, "dad", [-2])
  expect broken_rule(late, "kit", db => put_answer(edit db, "kit", claimed)) == rule
  expect broken_rule(late, "dad", db => put_answer(edit db, "dad", claimed)) is none
}

test "the deadline for a report counts from the day that its feat started running" {
  // The first three feats ran out four days after they were set, and the fourth started then.
  set_on = each(-8, -7, 0)
  var before = with_game()
  for number in 1..=4 {
    put_feat(edit before, feat_by("mom", set_on), number: number)
  }

  broken = broken_rule(before, "kit", db => put_answer(edit db, "kit", claimed, number: 4))
  rule = "a report comes by its deadline, from someone who was asked"
  expect broken == if set_on == -8 { some(rule) } else { none }
}

test "a report is final, and so is a ruling" {
  rule = "a report is final, and so is a ruling"
  missed = with_answer("kit", Answer { ..claimed, did_match: false })
  expect broken_rule(missed, "kit", db => put_answer(edit db, "kit", claimed)) == rule
  expect broken_rule(missed, "kit", db => db.answers.remove(("us", 1, 1, "kit"))) == rule

  upheld = with_answer("kit", ruled("mom", true))
  expect broken_rule(upheld, "dad", db => put_answer(edit db, "kit", ruled("dad", false))) == rule

  reworded = Answer { ..claimed, note: "Easy" }
  expect broken_rule(with_answer("kit", claimed), "mom", db => put_answer(edit db, "kit", reworded))
    == rule
}

test "a report or a ruling dates from the day that it's made" {
  (rule, day) = ("a report or a ruling dates from the day that it's made", each(-1, 0, 1))
  expected = if day == 0 { none } else { some(rule) }
  report = matched_on(day)
  expect broken_rule(with_moms_feat(), "kit", db => put_answer(edit db, "kit", report)) == expected

  yesterdays = matched_on(-1)
  owned_up = Answer { ..yesterdays, ruling: Ruling { made_by: "kit", made_on: day, stands: false } }
  expect broken_rule(
    with_answer("kit", yesterdays),
    "kit",
    db => put_answer(edit db, "kit", owned_up),
  ) == expected
}

const rule_on_settling =
  "only a parent settles a doubt, and not their own if there's been another since the feat"

test "only a parent settles a doubt, and not their own if there's another" {
  rule = rule_on_settling
  (kits, dads) = (with_answer("kit", doubted_by("mom")), with_answer("dad", doubted_by("mom")))
  expect broken_rule(kits, "mom", db => put_answer(edit db, "kit", ruled("mom", true))) is none
  expect broken_rule(kits, "kit", db => put_answer(edit db, "kit", ruled("kit", false))) is none
  expect broken_rule(kits, "kit", db => put_answer(edit db, "kit", ruled("kit", true))) == rule
  expect broken_rule(kits, "mom", db => put_answer(edit db, "kit", ruled("dad", true))) == rule
  expect broken_rule(kits, "zed", db => put_answer(edit db, "kit", ruled("zed", false))) == rule
  expect broken_rule(dads, "kit", db => put_answer(edit db, "dad", ruled("kit", false))) == rule
  expect broken_rule(dads, "dad", db => put_answer(edit db, "dad", ruled("dad", true))) == rule

  undoubted = with_answer("kit", claimed)
  expect broken_rule(
    undoubted,
    "kit",
    db => put_answer(edit db, "kit", ruled("kit", false, answer: claimed)),
  ) is none
  expect broken_rule(
    undoubted,
    "mom",
    db => put_answer(edit db, "kit", ruled("mom", false, answer: claimed)),
  ) == rule
}

test "nobody settles their own claim if a relative was a parent on or after the day of its feat" {
  (demoted_on, family_id) = (each(none, some(-4), some(-3), some(0)), each("us", "them"))
  var before = with_answer("dad", doubted_by("mom"))
  before.memberships.put("mom", Member { family_id, role: :player, demoted_on })
  does_count = family_id == "us" and (demoted_on == -3 or demoted_on == 0)
  expect broken_rule(before, "dad", db => put_answer(edit db, "dad", ruled("dad", true)))
    == if does_count { some(rule_on_settling) } else { none }
}

test "a try only changes while its player is in and its feat stands" {
  rule = "a try only changes while its player is in and its feat stands"
  var called_off = with_moms_feat(), has_left = with_moms_feat(), is_out = with_moms_feat()
  put_feat(edit called_off, Feat { ..feat_by("mom"), called_off_by: "mom" })
  put_game(edit has_left, game_without(["kit"]))
  old_feat = Feat { ..feat_by("mom", -4), joins_line: false }
  for number in 2..=6 { put_feat(edit is_out, old_feat, number: number) }
  for before in [called_off, has_left, is_out] {
    expect broken_rule(before, "kit", db => put_answer(edit db, "kit", claimed)) == rule

    var in_doubt = copy before
    put_answer(edit in_doubt, "kit", doubted_by("mom"))
    expect broken_rule(in_doubt, "mom", db => put_answer(edit db, "kit", ruled("mom", false)))
      == rule
  }
}

test "a doubt is raised by someone else in the family, and only they take it back" {
  rule = "a doubt is raised by someone else in the family, and only they take it back"
  (dads, outsider) = (with_answer("dad", claimed), each("dad", "zed"))
  expect broken_rule(dads, "kit", db => put_answer(edit db, "dad", doubted_by("kit"))) is none
  expect broken_rule(dads, "mom", db => put_answer(edit db, "dad", doubted_by("kit"))) == rule
  expect broken_rule(dads, outsider, db => put_answer(edit db, "dad", doubted_by(outsider))) == rule
  expect broken_rule(with_moms_feat(), "dad", db => put_answer(edit db, "dad", doubted_by("mom")))
    == rule

  in_doubt = with_answer("dad", doubted_by("kit"))
  expect broken_rule(in_doubt, "kit", db => put_answer(edit db, "dad", claimed)) is none
  expect broken_rule(in_doubt, "dad", db => put_answer(edit db, "dad", claimed)) == rule
  expect broken_rule(in_doubt, "mom", db => put_answer(edit db, "dad", doubted_by("mom"))) == rule
}

test "nobody answers in a closed game" {
  var before = with_moms_feat()
  close_game(edit before)
  expect broken_rule(before, "kit", db => put_answer(edit db, "kit", claimed))
    == "nothing in a closed game changes"
}
