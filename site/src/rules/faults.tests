import ./helpers { junction_of }

test "a conflict is a clash only inside a stage, and is listed once" {
  junction = junction_of([[2, 1, 4], [3]], [(1, 2, 0), (2, 1, 0), (1, 3, 4), (3, 1, 5)])
  expect clashes(junction, junction.stages[0]) == [Clash { one: 1, other: 2 }]
  expect clashes(junction, junction.stages[1]).is_empty()
  expect not can_be_timed(junction)
}

test "a conflict needs a time in each direction" {
  var junction = junction_of([[1], [2]], [(1, 2, 4)])
  expect missing_times(junction) == [(2, 1)] and not can_be_timed(junction)
  junction.set_clearing(2, 1, 0)
  expect can_be_timed(junction)
}

test "there has to be a stage, and none may be empty" {
  expect not can_be_timed(junction_of([], []))
  expect not can_be_timed(junction_of([[1], []], []))
  expect can_be_timed(junction_of([[1]], []))
}
