import ../family { Family, Member }
import ../state { broken_rule, sample_state, set_role }

test "a family's time zone never changes" {
  moved = Family { name: "Family", zone: "Pacific/Honolulu", code: "us" }
  expect broken_rule(sample_state(), "mom", db => db.families.put("us", moved))
    == "a family's time zone never changes"
}

test "only a parent lets someone in, changes a role or removes someone else" {
  rule = "only a parent lets someone in, changes a role or removes someone else"
  (before, other) = (sample_state(), each("kit", "zed", "new"))
  expect broken_rule(before, "mom", db => set_role(edit db, "new", :player)) is none
  expect broken_rule(before, "kit", db => db.memberships.remove("kit")) is none
  expect broken_rule(before, other, db => set_role(edit db, "new", :player)) == rule
  expect broken_rule(before, other, db => set_role(edit db, "kit", :parent)) == rule
  expect broken_rule(before, other, db => db.memberships.remove("dad")) == rule

  poached = Member { family_id: "them", role: :player }
  expect broken_rule(before, "zed", db => db.memberships.put("kit", poached)) == rule
}

test "a family that has members has a parent" {
  rule = "a family that has members has a parent"
  var before = sample_state()
  before.memberships.remove("dad")
  expect broken_rule(before, "mom", db => db.memberships.remove("mom")) == rule
  expect broken_rule(before, "mom", db => set_role(edit db, "mom", :player)) == rule
  expect broken_rule(before, "zed", db => db.memberships.remove("zed")) is none
}
