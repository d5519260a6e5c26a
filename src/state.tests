import ./helpers/rows { broken_rule, sample_state }
import ./rules/reminder_rules { remind }

test "only staff can set someone else's name" {
  expect broken_rule(State {}, "ann", db => db.names.put("ann", "Ann")) is none
  expect broken_rule(State {}, "bo", db => db.names.put("ann", "Ann"))
    == "only staff can set someone else's name"
  expect broken_rule(State {}, "bo", db => db.names.put("ann", "Ann"), role: Role.staff.rank())
    is none
}

test "reminders are off until you ask for them" {
  expect broken_rule(sample_state(), "kit", db => remind(edit db, "kit")) is none
  expect broken_rule(sample_state(), each("mom", ""), db => remind(edit db, "kit"))
    == "reminders are off until you ask for them"
}
