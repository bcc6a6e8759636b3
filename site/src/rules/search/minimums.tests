import ../helpers { car, junction_of }

test "a stage has to cover what its changeovers leave of a clearing time that passes over it" {
  junction = junction_of([[1], [2], [3]], [(1, 3, 20), (3, 1, 6), (1, 2, 3), (2, 1, 30)])
  expect least_duration(junction, ExtraGreen {}, Run { first: 1, last: 1 }) == 17
  expect least_duration(junction, ExtraGreen {}, Run { first: 2, last: 2 }) == 24
}

test "a minimum green is asked of the whole run that a movement is green for" {
  var junction = junction_of([[1, 4], [2], [3, 4]], [])
  junction.put_movement(car(4, minimum_green: 30))
  expect least_duration(junction, ExtraGreen {}, Run { first: 2, last: 0 }) == 30
  expect least_duration(junction, ExtraGreen {}, Run { first: 0, last: 0 }) == 5
}
