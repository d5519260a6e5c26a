import ./helpers/rows { working }

test "the deadline is the third unmarked day after the feat starts running" {
  expect Calendar {}.deadline(10) == 13
  expect working([9, 10, 14]).deadline(10) == 13
  expect working([13]).deadline(10) == 14
  expect working([15, 11, 13]).deadline(10) == 16
}

test "a fortnight away uses up no days" {
  swing = List.filled_by(14, i => 12 + i)
  expect working(swing).deadline(10) == 27
}

test "a cleared day counts again" {
  var marked = working([11, 12])
  marked.mark([12], none)
  expect marked.deadline(10) == 14
}

test "the past is the days before today, and why each was marked" {
  expect working([9, 10]).has_same_past(working([9, 11]), 10)
  expect not working([9]).has_same_past(Calendar {}, 10)
  expect not Calendar {}.has_same_past(working([9]), 10)

  var exams = Calendar {}
  exams.mark([9], :exam)
  expect not exams.has_same_past(working([9]), 10)
}
