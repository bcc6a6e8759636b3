import ./helpers { car, crossing, junction_of }
import ./movement { Arm, Heading, Mode, Span }
import ./warnings { undeclared_conflicts }

fn driving(arm: Arm, heading: Heading) -> Movement { Movement { ..car(1), arm, heading } }

test "cars meet where they cross or merge, unless they face each other" {
  expect paths_meet(driving(:south, :ahead), driving(:east, :ahead))
  expect paths_meet(driving(:east, :right), driving(:south, :ahead))
  expect paths_meet(driving(:south, :left), driving(:west, :left))
  expect not paths_meet(driving(:south, :ahead), driving(:west, :right))
  expect not paths_meet(driving(:south, :left), driving(:east, :right))
  expect not paths_meet(driving(:south, :left), driving(:north, :ahead))
}

test "a vehicle meets the crossings that it drives straight over" {
  expect paths_meet(driving(:south, :right), crossing(2, :south))
  expect paths_meet(crossing(2, :north), driving(:south, :ahead_right))
  expect not paths_meet(driving(:south, :ahead_right), crossing(2, :east))
  expect not paths_meet(driving(:south, :right), crossing(2, :north))
}

test "a crossing to an island meets only the traffic on its side" {
  halves = [Span.entry, Span.exit].map(span => Movement { ..crossing(2, :north), span })
  expect halves.map(it => paths_meet(driving(:north, :ahead), it)) == [true, false]
  expect halves.map(it => paths_meet(driving(:south, :ahead), it)) == [false, true]
}

test "a vehicle turns over the crossings on its left and right, unless they span only the way in" {
  (arm, on_left, on_right) = each(
    (Arm.north, Arm.east, Arm.west),
    (Arm.east, Arm.south, Arm.north),
    (Arm.south, Arm.west, Arm.east),
    (Arm.west, Arm.north, Arm.south),
  )
  (mode, heading) = (each(Mode.all), each(Heading.all))
  goes_left = heading is :left | :ahead_left | :left_right | :every_way
  goes_right = heading is :right | :ahead_right | :left_right | :every_way
  for crossed in Arm.all {
    for span in Span.all {
      vehicle = Movement { ..car(1), mode, arm, heading }
      walking = Movement { ..car(2), mode: :walking, arm: crossed, span }
      leaves_there = (goes_left and crossed == on_left) or (goes_right and crossed == on_right)
      expect turns_over(vehicle, walking) == (mode != :walking and leaves_there and span != :entry)
      expect not turns_over(vehicle, Movement { ..walking, mode: :bicycle })
    }
  }
}

// Going clockwise round the junction's edge, each arm has its way in and then its way out. A path
// joins two of those eight points, and touches another that ends with it or passes between them.
fn touch(arm: Arm, turn: Turn, other_arm: Arm, other_turn: Turn) -> Bool {
  (from, to) = (2 * Int(arm), 2 * Int(arm.exit(turn)) + 1)
  ends = [2 * Int(other_arm), 2 * Int(other_arm.exit(other_turn)) + 1]
  ends[1] == to or ends.count(it => min(from, to) < it < max(from, to)) == 1
}

fn should_warn(one: Movement, other: Movement) -> Bool {
  are_opposite = (Int(one.arm) - Int(other.arm)).abs() == 2
  has_tram = [one.mode, other.mode].has(:tram)
  one.arm != other.arm and one.heading.turns.any(turn => other.heading.turns.any(theirs => {
    can_give_way = are_opposite and not (has_tram and [turn, theirs].has(:ahead))
    touch(one.arm, turn, other.arm, theirs) and not can_give_way
  }))
}

test "any two vehicles are warned of just if their paths touch, and neither can give way" {
  vehicles = [Mode.car, Mode.tram, Mode.bicycle].flat_map(
    mode => Arm.all.flat_map(arm => Heading.all.map(heading => Movement {
      ..driving(arm, heading),
      mode,
    }))
  )
  var junction = junction_of([[1, 2]], []), wrong = List<Text>()
  for one in vehicles {
    for other in vehicles {
      junction.put_movement(one)
      junction.put_movement(Movement { ..other, id: 2 })
      if undeclared_conflicts(junction).is_empty() == should_warn(one, other) {
        wrong.push([one, other].map(it => "{it.mode.title}: {it.route()}").join(" with "))
      }
    }
  }

  expect wrong == []
}
