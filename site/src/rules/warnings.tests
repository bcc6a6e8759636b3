import ./helpers { car, junction_of }
import ./movement { Arm, Heading, Span }

fn driving(arm: Arm, heading: Heading) -> Movement { Movement { ..car(1), arm, heading } }
fn crossing(arm: Arm) -> Movement { Movement { ..car(2), label: "F1", mode: :walking, arm } }

fn labels(pairs: [(Movement, Movement)]) -> List<Text> {
  pairs.map(((one, other)) => "{one.label} {other.label}")
}

test "a movement is unserved until it has a stage" {
  var junction = junction_of([[1]], [])
  junction.put_movement(crossing(:east))
  expect unserved(junction) == [crossing(:east)]
  junction.place(2, 0)
  expect unserved(junction).is_empty()
}

test "vehicles meet where they cross or merge, unless they face each other" {
  expect paths_meet(driving(:south, :ahead), driving(:east, :ahead))
  expect paths_meet(driving(:east, :right), driving(:south, :ahead))
  expect paths_meet(driving(:south, :left), driving(:west, :left))
  expect not paths_meet(driving(:south, :ahead), driving(:west, :right))
  expect not paths_meet(driving(:south, :left), driving(:east, :right))
  expect not paths_meet(driving(:south, :left), driving(:north, :ahead))
}

test "a vehicle meets the crossings that it drives straight over" {
  expect paths_meet(driving(:south, :right), crossing(:south))
  expect paths_meet(crossing(:north), driving(:south, :ahead_right))
  expect not paths_meet(driving(:south, :ahead_right), crossing(:east))
  expect not paths_meet(driving(:south, :right), crossing(:north))
}

test "paths that meet are flagged until they have a clearing time" {
  var junction = junction_of([[1]], [])
  junction.put_movement(crossing(:north))
  expect labels(undeclared_conflicts(junction)) == ["K1 F1"]
  junction.set_clearing(2, 1, 9)
  expect undeclared_conflicts(junction).is_empty()
}

test "only a vehicle has an amber for its clearing time to cover" {
  var junction = junction_of([], [(1, 2, 2), (2, 1, 2), (1, 3, 3)])
  junction.put_movement(crossing(:north))
  expect labels(shorter_than_amber(junction)) == ["K1 F1"]
}

test "a crossing to an island meets only the traffic on its side" {
  halves = [Span.entry, Span.exit].map(span => Movement { ..crossing(:north), span })
  expect halves.map(it => paths_meet(driving(:north, :ahead), it)) == [true, false]
  expect halves.map(it => paths_meet(driving(:south, :ahead), it)) == [false, true]
}
