import server/private_rows { Private }
import ../calendar { working }
import ../state { broken_rule, sample_state }

// Today is day 0 in these tests. Kit worked yesterday, and will tomorrow.
fn rule_broken_by(user_id: Str, make_edit: fn(edit State)) -> Text? {
  var before = sample_state()
  give_kit(edit before, [-1, 1])
  broken_rule(before, user_id, make_edit)
}

fn give_kit(edit db: State, days: [Int]) {
  db.calendars.put(("us", "kit"), Private("us", working(days)))
}

test "nobody changes someone else's days" {
  expect rule_broken_by("kit", db => give_kit(edit db, [-1, 0, 2])) is none
  expect rule_broken_by(each("mom", "zed", ""), db => give_kit(edit db, [-1, 0, 2]))
    == "nobody changes someone else's days"
}

test "a day that has passed never changes" {
  rule = "a day that has passed never changes"
  expect rule_broken_by("kit", db => give_kit(edit db, [-2, -1, 1])) == rule
  expect rule_broken_by("kit", db => give_kit(edit db, [1])) == rule
  expect rule_broken_by("kit", db => db.calendars.remove(("us", "kit"))) == rule
}
