import ../helpers/rows { broken_rule, put_work_days, sample_state }

// Kit worked yesterday, and will tomorrow.
fn rule_broken_by(user_id: Str, make_edit: fn(edit State)) -> Text? {
  var before = sample_state()
  put_work_days(edit before, "kit", [-1, 1])
  broken_rule(before, user_id, make_edit)
}

test "nobody changes someone else's days" {
  expect rule_broken_by("kit", db => put_work_days(edit db, "kit", [-1, 0, 2])) is none
  expect rule_broken_by(each("mom", "zed", ""), db => put_work_days(edit db, "kit", [-1, 0, 2]))
    == "nobody changes someone else's days"
}

test "a day that has passed never changes" {
  rule = "a day that has passed never changes"
  expect rule_broken_by("kit", db => put_work_days(edit db, "kit", [-2, -1, 1])) == rule
  expect rule_broken_by("kit", db => put_work_days(edit db, "kit", [1])) == rule
  expect rule_broken_by("kit", db => db.calendars.remove(("us", "kit"))) == rule
}
