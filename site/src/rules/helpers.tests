// These build the junctions that tests share. random_junctions.tests has those that are made up.
import ./junction { ClearingTime, CycleTime, Junction }
import ./movement { Arm, Demand, HeadStart, MinimumGreen, Movement, MovementId }

pub fn car(id: MovementId, demand: Demand = 0, minimum_green: MinimumGreen = 5) -> Movement {
  Movement {
    id,
    label: "K{id}",
    mode: :car,
    arm: :north,
    heading: :ahead,
    demand,
    flow: 1800,
    minimum_green,
  }
}

pub fn crossing(id: MovementId, arm: Arm) -> Movement {
  Movement { ..car(id, 200, 10), label: "F1", mode: :walking, arm, flow: 4000 }
}

// Builds a junction with a car movement for each id that's named. A time is (ending, starting,
// seconds).
pub fn junction_of(
  stages: List<List<MovementId>>,
  times: List<(MovementId, MovementId, ClearingTime)>,
) -> Junction {
  var junction = Junction("Test")
  for position, members in stages {
    junction.add_stage()
    for id in members {
      junction.put_movement(car(id))
      junction.place(id, position)
    }
  }

  for (ending, starting, seconds) in times {
    junction.put_movement(car(ending))
    junction.put_movement(car(starting))
    junction.set_clearing(ending, starting, seconds)
  }

  junction
}

pub fn letters(junction: Junction) -> Text { junction.stages.map(stage => stage.letter()).join("") }

pub fn stretched(take junction: Junction) -> Junction {
  junction.is_stretched = true
  junction
}

// The stages are A: K1 F1 and B: K2, and F1's id is 3. Its clearing times set both changeovers.
pub fn two_stages() -> Junction {
  var junction = junction_of([[1, 3], [2]], [(1, 2, 4), (2, 1, 4), (3, 2, 10), (2, 3, 7)])
  junction.put_movement(car(1, 600, 8))
  junction.put_movement(Movement { ..car(2, 600, 8), arm: :west })
  junction.put_movement(crossing(3, :west))
  junction.cycle = 60
  stretched(junction)
}

// The stages are A: K1 F1, B: K2 K4 and C: K3, and F1's id is 5. K4 has no clearing times, and K1's
// to K3 passes over B.
pub fn three_stages(k1_to_k3: ClearingTime = 12) -> Junction {
  var junction = junction_of(
    [[1, 5], [2, 4], [3]],
    [
      (5, 2, 10),
      (1, 3, k1_to_k3),
      (2, 5, 4),
      (3, 1, 4),
      (2, 3, 4),
      (3, 2, 4),
      (3, 5, 4),
      (5, 3, 4),
    ],
  )
  for id in 1..=4 { junction.put_movement(car(id, 200, 8)) }
  junction.put_movement(crossing(5, :east))
  junction.cycle = 60
  stretched(junction)
}

// Makes a movement a crossing with this head start.
pub fn with_head_start(take junction: Junction, label: Str, head_start: HeadStart) -> Junction {
  id = junction.labeled(label) else panic("the test names one of its own movements")
  junction.put_movement(Movement { ..junction.movements[id], mode: :walking, head_start })
  junction
}

// The stages are A: K1 K3 F1 and B: K2. K1 turns over F1, whose id is 4 and whose head start is 3
// s.
pub fn turning_traffic() -> Junction {
  var junction = junction_of(
    [[1, 3, 4], [2]],
    [(1, 2, 4), (2, 1, 4), (3, 2, 4), (2, 3, 9), (4, 2, 10), (2, 4, 5)],
  )
  junction.put_movement(Movement { ..car(1, 400, 8), heading: :ahead_right })
  junction.put_movement(Movement { ..car(2, 400, 8), arm: :west })
  junction.put_movement(Movement { ..car(3, 200, 8), arm: :south })
  junction.put_movement(Movement { ..crossing(4, :west), head_start: 3 })
  junction.cycle = 61
  junction
}

// Ids 1 to 4 are the cars K1 to K4, and 5 and 6 are the crossings F1 and F2, which need 25 s. Any
// two that share no stage have 5 s each way.
pub fn with_wide_crossings(stages: List<List<MovementId>>, cars: Demand) -> Junction {
  var junction = junction_of(stages, [])
  ids = junction.movements.keys()
  for id in ids {
    junction.put_movement(
      if id <= 4 {
        car(id, demand: cars, minimum_green: 8)
      } else {
        crossing = car(id, demand: 200, minimum_green: 25)
        Movement { ..crossing, label: "F{id - 4}", mode: :walking, arm: :east, flow: 4000 }
      }
    )

    for other in ids {
      if not stages.any(it => it.has(id) and it.has(other)) { junction.set_clearing(id, other, 5) }
    }
  }

  junction
}

// The order that loses least parts A from B, so that F1 needs its 25 s twice.
pub fn with_shared_crossing(cycle: CycleTime) -> Junction {
  var junction = with_wide_crossings([[1, 5], [2, 5], [3], [4]], 200)
  junction.set_clearing(1, 2, 7)
  junction.set_clearing(2, 1, 7)
  junction.set_clearing(4, 2, 6)
  junction.cycle = cycle
  junction
}
