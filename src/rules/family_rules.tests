import ../family { Applicant, Family, FamilyRole, Member }
import ../helpers/rows {
  broken_rule, called_off, claimed, feat_by, put_feat, put_work_days, sample_state, set_role,
  with_game, working,
}

test "a family's time zone never changes" {
  moved = Family { name: "Family", zone: "Pacific/Honolulu", code: "us" }
  expect broken_rule(sample_state(), "mom", db => db.families.put("us", moved))
    == "a family's time zone never changes"
}

test "only a parent changes a family's name or code" {
  recoded = Family { name: "Family", zone: "UTC", code: "new" }
  expect broken_rule(sample_state(), "mom", db => db.families.put("us", recoded)) is none
  expect broken_rule(sample_state(), each("kit", "zed"), db => db.families.put("us", recoded))
    == "only a parent changes a family's name or code"
}

fn ask(edit db: State, family_id: Str = "us") {
  db.applicants.put("new", Private(family_id, Applicant { email: "new@example.com" }))
}

fn with_applicant(family_id: Str = "us") -> State {
  var db = sample_state()
  ask(edit db, family_id: family_id)
  db
}

test "only a parent lets someone in, changes a role or removes someone else" {
  rule = "only a parent lets someone in, changes a role or removes someone else"
  (before, other) = (with_applicant(), each("kit", "zed", "new"))
  expect broken_rule(before, "mom", db => set_role(edit db, "new", :player)) is none
  expect broken_rule(before, "kit", db => db.memberships.remove("kit")) is none
  expect broken_rule(before, other, db => set_role(edit db, "new", :player)) == rule
  expect broken_rule(before, other, db => set_role(edit db, "kit", :parent)) == rule
  expect broken_rule(before, other, db => db.memberships.remove("dad")) == rule

  poached = Member { family_id: "them", role: :player }
  expect broken_rule(before, "zed", db => db.memberships.put("kit", poached)) == rule
}

test "a family that has members has a parent" {
  rule = "a family that has members has a parent"
  var before = sample_state()
  before.memberships.remove("dad")
  expect broken_rule(before, "mom", db => db.memberships.remove("mom")) == rule
  expect broken_rule(before, "mom", db => set_role(edit db, "mom", :player)) == rule
  expect broken_rule(before, "zed", db => db.memberships.remove("zed")) is none
}

fn save_member(edit db: State, id: Str, role: FamilyRole, demoted_on: Int?) {
  db.memberships.put(id, Member { family_id: "us", role, demoted_on })
}

test "the day that a parent is made a player is kept for as long as they stay" {
  rule = "the day that a parent is made a player is kept for as long as they stay"
  var before = with_applicant()
  save_member(edit before, "kit", :player, -1)
  day = each(none, some(-1), some(0))
  expect broken_rule(before, "mom", db => save_member(edit db, "dad", :player, day))
    == if day == 0 { none } else { some(rule) }
  expect broken_rule(before, "mom", db => save_member(edit db, "kit", each(:player, :parent), day))
    == if day == -1 { none } else { some(rule) }
  expect broken_rule(before, "mom", db => save_member(edit db, "new", :player, day))
    == if day is none { none } else { some(rule) }
}

fn dad_leaves(edit db: State, kept_name: Str?) {
  db.memberships.remove("dad")
  if kept_name is some(name) { db.former_names.put(("us", "dad"), name) }
}

test "a family keeps the name that someone had as they left" {
  (rule, user_id) = ("a family keeps the name that someone had as they left", each("mom", "dad"))
  var before = sample_state()
  before.names.put("dad", "Dad")
  expect broken_rule(before, user_id, db => dad_leaves(edit db, "Dad")) is none
  expect broken_rule(before, user_id, db => dad_leaves(edit db, none)) == rule
  expect broken_rule(before, user_id, db => dad_leaves(edit db, "Rude")) == rule
  expect broken_rule(before, user_id, db => db.former_names.put(("them", "dad"), "Dad")) == rule

  dad_leaves(edit before, "Dad")
  expect broken_rule(before, user_id, db => db.former_names.put(("us", "dad"), "Rude")) == rule
  expect broken_rule(before, user_id, db => db.former_names.remove(("us", "dad"))) == rule
}

test "nobody joins a family without asking to" {
  rule = "nobody joins a family without asking to"
  expect broken_rule(sample_state(), "new", db => ask(edit db)) is none
  expect broken_rule(sample_state(), "mom", db => ask(edit db)) == rule
  for before in [sample_state(), with_applicant(family_id: "them")] {
    expect broken_rule(before, "mom", db => set_role(edit db, "new", :player)) == rule
  }
}

test "days, feats and answers are saved by a family's members, for that family alone" {
  rule = "days, feats and answers are saved by a family's members, for that family alone"
  var before = with_game()
  put_feat(edit before, feat_by("mom"))
  (days, withdrawn) = (working([1]), called_off(feat_by("mom"), "mom"))
  expect broken_rule(before, "zed", db => put_work_days(edit db, "zed", [1])) == rule

  owner = each("us", "them")
  expected = if owner == "us" { none } else { some(rule) }
  expect broken_rule(before, "kit", db => db.calendars.put(("us", "kit"), Private(owner, days)))
    == expected
  expect broken_rule(before, "mom", db => db.feats.put(("us", 1, 1), Private(owner, withdrawn)))
    == expected
  expect broken_rule(
    before,
    "kit",
    db => db.answers.put(("us", 1, 1, "kit"), Private(owner, claimed)),
  ) == expected
}
