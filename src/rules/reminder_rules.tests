import ../helpers/rows { broken_rule, sample_state, set_role }

const rule = "a reminder is due at 7 at home, and ends when its person leaves"

// It's midnight at home.
fn remind(edit db: State, id: Str, hour: Int = 7) {
  db.reminders.put(id, Moment.epoch() + 1h * hour)
}

test "reminders are off until you ask for them" {
  expect broken_rule(sample_state(), "kit", db => remind(edit db, "kit")) is none
  expect broken_rule(sample_state(), each("mom", ""), db => remind(edit db, "kit"))
    == "reminders are off until you ask for them"
}

test "a reminder is set for the next 7 o'clock in its person's family" {
  expect broken_rule(sample_state(), "kit", db => remind(edit db, "kit")) is none
  expect broken_rule(sample_state(), "kit", db => remind(edit db, "kit", hour: each(2, 31))) == rule
  expect broken_rule(sample_state(), "ann", db => remind(edit db, "ann")) == rule
}

test "a reminder ends when its person leaves, but not when their role changes" {
  var before = sample_state()
  remind(edit before, "kit")
  expect broken_rule(before, each("kit", "mom"), db => db.memberships.remove("kit")) == rule
  expect broken_rule(before, "mom", db => set_role(edit db, "kit", :parent)) is none
  expect broken_rule(before, "mom", db => {
    db.memberships.remove("kit")
    db.reminders.remove("kit")
  }) is none
}
