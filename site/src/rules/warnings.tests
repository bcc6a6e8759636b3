import ./helpers { crossing, junction_of }

fn labels(pairs: [(Movement, Movement)]) -> List<Text> {
  pairs.map(((one, other)) => "{one.label} {other.label}")
}

test "a movement is unserved until it has a stage" {
  var junction = junction_of([[1]], [])
  junction.put_movement(crossing(2, :east))
  expect unserved(junction) == [crossing(2, :east)]
  junction.place(2, 0)
  expect unserved(junction).is_empty()
}

test "paths that meet are flagged until they have a clearing time" {
  var junction = junction_of([[1]], [])
  junction.put_movement(crossing(2, :north))
  expect labels(undeclared_conflicts(junction)) == ["K1 F1"]
  junction.set_clearing(2, 1, 9)
  expect undeclared_conflicts(junction).is_empty()
}

test "only a vehicle has an amber for its clearing time to cover" {
  var junction = junction_of([], [(1, 2, 2), (2, 1, 2), (1, 3, 3)])
  junction.put_movement(crossing(2, :north))
  expect labels(shorter_than_amber(junction)) == ["K1 F1"]
}
