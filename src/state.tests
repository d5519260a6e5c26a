// The tests here and in rules/ break each rule on purpose. The mutations never do, so nothing else
// would notice if a rule were weakened or removed.
import ./family { FamilyRole }
import ./rules/reminder_rules { remind }

// Mom and Dad are the parents of the family "us", and Kit is a player. Zed is the parent of "them".
pub fn sample_state() -> State {
  var sample = State {}
  for id in ["us", "them"] {
    sample.families.insert(id, Family { name: "Family", zone: "UTC", code: id })
  }

  for id in ["mom", "dad"] { set_role(edit sample, id, :parent) }
  set_role(edit sample, "kit", :player)
  sample.memberships.insert("zed", Member { family_id: "them", role: :parent })
  sample
}

pub fn set_role(edit db: State, id: Str, role: FamilyRole) {
  db.memberships.put(id, Member { family_id: "us", role })
}

// Returns the name of the rule that stops `user_id` from making this edit, or none if they may.
pub fn broken_rule(before: State, user_id: Str, make_edit: fn(edit State), role: Int = 0) -> Text? {
  var after = copy before, tx = saved_state.fake_tx(user_id, Moment.epoch(), role)
  make_edit(edit after)
  saved_state.run_rules(before, after, edit tx)
  tx.broken_rule.map(error => "{error.text()}")
}

test "only staff can set someone else's name" {
  expect broken_rule(State {}, "ann", db => db.names.put("ann", "Ann")) is none
  expect broken_rule(State {}, "bo", db => db.names.put("ann", "Ann"))
    == "only staff can set someone else's name"
  expect broken_rule(State {}, "bo", db => db.names.put("ann", "Ann"), role: Role.staff.rank())
    is none
}

test "reminders are off until you ask for them" {
  expect broken_rule(sample_state(), "kit", db => remind(edit db, "kit")) is none
  expect broken_rule(sample_state(), each("mom", ""), db => remind(edit db, "kit"))
    == "reminders are off until you ask for them"
}
