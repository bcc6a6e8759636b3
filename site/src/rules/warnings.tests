import ./helpers { car, crossing, junction_of }
import ./movement { Arm, Heading, Mode, Span }

fn driving(arm: Arm, heading: Heading) -> Movement { Movement { ..car(1), arm, heading } }

fn labels(pairs: [(Movement, Movement)]) -> List<Text> {
  pairs.map(((one, other)) => "{one.label} {other.label}")
}

test "a movement is unserved until it has a stage" {
  var junction = junction_of([[1]], [])
  junction.put_movement(crossing(2, :east))
  expect unserved(junction) == [crossing(2, :east)]
  junction.place(2, 0)
  expect unserved(junction).is_empty()
}

test "cars meet where they cross or merge, unless they face each other" {
  expect paths_meet(driving(:south, :ahead), driving(:east, :ahead))
  expect paths_meet(driving(:east, :right), driving(:south, :ahead))
  expect paths_meet(driving(:south, :left), driving(:west, :left))
  expect not paths_meet(driving(:south, :ahead), driving(:west, :right))
  expect not paths_meet(driving(:south, :left), driving(:east, :right))
  expect not paths_meet(driving(:south, :left), driving(:north, :ahead))
}

test "a vehicle meets the crossings that it drives straight over" {
  expect paths_meet(driving(:south, :right), crossing(2, :south))
  expect paths_meet(crossing(2, :north), driving(:south, :ahead_right))
  expect not paths_meet(driving(:south, :ahead_right), crossing(2, :east))
  expect not paths_meet(driving(:south, :right), crossing(2, :north))
}

test "paths that meet are flagged until they have a clearing time" {
  var junction = junction_of([[1]], [])
  junction.put_movement(crossing(2, :north))
  expect labels(undeclared_conflicts(junction)) == ["K1 F1"]
  junction.set_clearing(2, 1, 9)
  expect undeclared_conflicts(junction).is_empty()
}

test "only a vehicle has an amber for its clearing time to cover" {
  var junction = junction_of([], [(1, 2, 2), (2, 1, 2), (1, 3, 3)])
  junction.put_movement(crossing(2, :north))
  expect labels(shorter_than_amber(junction)) == ["K1 F1"]
}

test "a crossing to an island meets only the traffic on its side" {
  halves = [Span.entry, Span.exit].map(span => Movement { ..crossing(2, :north), span })
  expect halves.map(it => paths_meet(driving(:north, :ahead), it)) == [true, false]
  expect halves.map(it => paths_meet(driving(:south, :ahead), it)) == [false, true]
}

// Going clockwise round the junction's edge, each arm has its way in and then its way out. A path
// joins two of those eight points, and touches another that ends with it or passes between them.
fn touch(arm: Arm, turn: Turn, other_arm: Arm, other_turn: Turn) -> Bool {
  (from, to) = (2 * Int(arm), 2 * Int(arm.exit(turn)) + 1)
  ends = [2 * Int(other_arm), 2 * Int(other_arm.exit(other_turn)) + 1]
  ends[1] == to or ends.count(it => min(from, to) < it < max(from, to)) == 1
}

fn should_warn(one: Movement, other: Movement) -> Bool {
  are_opposite = (Int(one.arm) - Int(other.arm)).abs() == 2
  has_tram = [one.mode, other.mode].has(:tram)
  one.arm != other.arm and one.heading.turns.any(turn => other.heading.turns.any(theirs => {
    can_give_way = are_opposite and not (has_tram and [turn, theirs].has(:ahead))
    touch(one.arm, turn, other.arm, theirs) and not can_give_way
  }))
}

test "any two vehicles are warned of just if their paths touch, and neither can give way" {
  vehicles = [Mode.car, Mode.tram, Mode.bicycle].flat_map(
    mode => Arm.all.flat_map(arm => Heading.all.map(heading => Movement {
      ..driving(arm, heading),
      mode,
    }))
  )
  var junction = junction_of([[1, 2]], []), wrong = List<Text>()
  for one in vehicles {
    for other in vehicles {
      junction.put_movement(one)
      junction.put_movement(Movement { ..other, id: 2 })
      if undeclared_conflicts(junction).is_empty() == should_warn(one, other) {
        wrong.push([one, other].map(it => "{it.mode.title}: {it.route()}").join(" with "))
      }
    }
  }

  expect wrong == []
}
