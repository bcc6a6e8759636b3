// The page opens with an invented junction, where a tram runs along a main road from north to
// south.
import ./junction { ClearingTime, Junction }
import ./movement { Arm, Demand, Heading, Label, Mode, Movement, MovementId }
import ./search/planning
import ./warnings

table Signal | label: Label | mode: Mode | arm: Arm | heading: Heading | demand: Demand {
  k1         | "K1"         | :car       | :north   | :ahead_right     | 380
  k2         | "K2"         | :car       | :south   | :ahead_right     | 590
  k3         | "K3"         | :car       | :north   | :left            | 90
  k4         | "K4"         | :car       | :south   | :left            | 280
  k5         | "K5"         | :car       | :east    | :ahead_left      | 190
  k6         | "K6"         | :car       | :west    | :every_way       | 260
  k7         | "K7"         | :car       | :east    | :right           | 210
  t1         | "T1"         | :tram      | :north   | :ahead           | 24
  t2         | "T2"         | :tram      | :south   | :ahead           | 24
  r1         | "R1"         | :bicycle   | :west    | :ahead           | 180
  f1         | "F1"         | :walking   | :north   | :ahead           | 240
  f2         | "F2"         | :walking   | :east    | :ahead           | 310
  f3         | "F3"         | :walking   | :south   | :ahead           | 420
  f4         | "F4"         | :walking   | :west    | :ahead           | 150
}

fn Signal.id(self) -> MovementId { Int(self) + 1 }

// Each conflict has two signals, the clearing time from the first to the second, and the one back.
const conflicts: List<(Signal, Signal, ClearingTime, ClearingTime)> = [
  (:k1, :k4, 5, 5), (:k1, :k5, 4, 6), (:k1, :k6, 6, 4), (:k1, :r1, 6, 5), (:k1, :f1, 4, 12),
  (:k1, :f3, 7, 9), (:k2, :k3, 5, 5), (:k2, :k5, 6, 4), (:k2, :k6, 4, 6), (:k2, :k7, 6, 4),
  (:k2, :r1, 4, 8), (:k2, :f1, 7, 9), (:k2, :f3, 4, 11), (:k3, :k5, 5, 5), (:k3, :k6, 6, 4),
  (:k3, :t1, 4, 6), (:k3, :t2, 5, 7), (:k3, :r1, 5, 6), (:k3, :f1, 4, 12), (:k3, :f2, 7, 6),
  (:k4, :k5, 5, 4), (:k4, :k6, 5, 5), (:k4, :t1, 5, 7), (:k4, :t2, 4, 6), (:k4, :r1, 5, 7),
  (:k4, :f3, 4, 11), (:k4, :f4, 7, 6), (:k5, :t1, 5, 8), (:k5, :t2, 4, 9), (:k5, :f2, 4, 8),
  (:k5, :f4, 7, 6), (:k6, :t1, 4, 9), (:k6, :t2, 5, 8), (:k6, :f2, 7, 6), (:k6, :f4, 4, 8),
  (:k7, :t2, 4, 9), (:k7, :f2, 4, 8), (:t1, :r1, 9, 6), (:t1, :f1, 6, 11), (:t1, :f3, 10, 9),
  (:t2, :r1, 8, 7), (:t2, :f1, 10, 9), (:t2, :f3, 6, 11), (:r1, :f2, 9, 5), (:r1, :f4, 4, 8),
]

const stages: List<List<Signal>> = [
  [:k1, :k2, :t1, :t2, :f2, :f4],
  [:k2, :k4, :f2],
  [:k3, :k4, :k7],
  [:k5, :k6, :k7, :r1, :f1, :f3],
]

pub fn example() -> Junction {
  var junction = Junction("Lindengürtel / Mühlgasse")
  for signal in Signal.all { junction.put_movement(signal.movement()) }
  for (one, other, there, back) in conflicts {
    junction.set_clearing(one.id(), other.id(), there)
    junction.set_clearing(other.id(), one.id(), back)
  }

  for position, signals in stages {
    junction.add_stage()
    for signal in signals { junction.place(signal.id(), position) }
  }

  junction
}

fn Signal.movement(self) -> Movement {
  Movement {
    id: @id(),
    label: @label,
    mode: @mode,
    arm: @arm,
    heading: @heading,
    demand: @demand,
    flow: @mode.usual_flow,
    minimum_green: @mode.usual_green,
  }
}

test "the example has a draft and nothing to warn of" {
  junction = example()
  expect planning.plan(junction) is :ready(_)
  expect warnings.unserved(junction).is_empty()
  expect warnings.undeclared_conflicts(junction).is_empty()
  expect warnings.shorter_than_amber(junction).is_empty()
}
