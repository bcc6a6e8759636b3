import ./helpers { junction_of }

test "a changeover is the longest time in its own direction, and the last leads to the first" {
  junction = junction_of([[1, 2], [3]], [(1, 3, 4), (3, 1, 9), (2, 3, 6), (3, 2, 2)])
  expect changeovers(junction) == [6, 9]
  expect deciding_clearing(junction, junction.stages[0], junction.stages[1])
    == Clearing { ending: 2, starting: 3, seconds: 6 }
}

test "no time is lost between stages that have no conflict" {
  expect changeovers(junction_of([[1], [2]], [])) == [0, 0]
  expect changeovers(junction_of([[1]], [])) == [0]
  expect changeovers(junction_of([], [])).is_empty()
}
