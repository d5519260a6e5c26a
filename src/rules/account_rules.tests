import ../helpers/rows { broken_rule }

test "only staff can set someone else's name" {
  expect broken_rule(State {}, "ann", db => db.names.put("ann", "Ann")) is none
  expect broken_rule(State {}, "bo", db => db.names.put("ann", "Ann"))
    == "only staff can set someone else's name"
  expect broken_rule(State {}, "bo", db => db.names.put("ann", "Ann"), role: Role.staff.rank())
    is none
}
