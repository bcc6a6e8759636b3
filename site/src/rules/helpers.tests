import random
import ./draft { Draft, tightest }
import ./junction { ClearingTime, Junction }
import ./movement {
  Arm, Demand, HeadStart, Heading, MinimumGreen, Mode, Movement, MovementId, Span,
}

pub fn car(id: MovementId, demand: Demand = 0, minimum_green: MinimumGreen = 5) -> Movement {
  Movement {
    id,
    label: "K{id}",
    mode: :car,
    arm: :north,
    heading: :ahead,
    demand,
    flow: 1800,
    minimum_green,
  }
}

pub fn crossing(id: MovementId, arm: Arm) -> Movement {
  Movement { ..car(id, 200, 10), label: "F1", mode: :walking, arm, flow: 4000 }
}

// Builds a junction with a car movement for each id that's named. A time is (ending, starting,
// seconds).
pub fn junction_of(
  stages: List<List<MovementId>>,
  times: List<(MovementId, MovementId, ClearingTime)>,
) -> Junction {
  var junction = Junction("Test")
  for position, members in stages {
    junction.add_stage()
    for id in members {
      junction.put_movement(car(id))
      junction.place(id, position)
    }
  }

  for (ending, starting, seconds) in times {
    junction.put_movement(car(ending))
    junction.put_movement(car(starting))
    junction.set_clearing(ending, starting, seconds)
  }

  junction
}

pub fn letters(junction: Junction) -> Text { junction.stages.map(stage => stage.letter()).join("") }

pub fn stretched(take junction: Junction) -> Junction {
  junction.is_stretched = true
  junction
}

// The stages are A: K1 F1 and B: K2, and F1's id is 3. Its clearing times set both changeovers.
pub fn two_stages() -> Junction {
  var junction = junction_of([[1, 3], [2]], [(1, 2, 4), (2, 1, 4), (3, 2, 10), (2, 3, 7)])
  junction.put_movement(car(1, 600, 8))
  junction.put_movement(Movement { ..car(2, 600, 8), arm: :west })
  junction.put_movement(crossing(3, :west))
  junction.cycle = 60
  stretched(junction)
}

// The stages are A: K1 F1, B: K2 K4 and C: K3, and F1's id is 5. K4 has no clearing times, and K1's
// to K3 passes over B.
pub fn three_stages(k1_to_k3: ClearingTime = 12) -> Junction {
  var junction = junction_of(
    [[1, 5], [2, 4], [3]],
    [
      (5, 2, 10),
      (1, 3, k1_to_k3),
      (2, 5, 4),
      (3, 1, 4),
      (2, 3, 4),
      (3, 2, 4),
      (3, 5, 4),
      (5, 3, 4),
    ],
  )
  for id in 1..=4 { junction.put_movement(car(id, 200, 8)) }
  junction.put_movement(crossing(5, :east))
  junction.cycle = 60
  stretched(junction)
}

// Makes a movement a crossing with this head start.
pub fn with_head_start(take junction: Junction, label: Str, head_start: HeadStart) -> Junction {
  id = junction.labeled(label) else panic("the test names one of its own movements")
  junction.put_movement(Movement { ..junction.movements[id], mode: :walking, head_start })
  junction
}

// The stages are A: K1 K3 F1 and B: K2. K1 turns over F1, whose id is 4 and whose head start is 3
// s.
pub fn turning_traffic() -> Junction {
  var junction = junction_of(
    [[1, 3, 4], [2]],
    [(1, 2, 4), (2, 1, 4), (3, 2, 4), (2, 3, 9), (4, 2, 10), (2, 4, 5)],
  )
  junction.put_movement(Movement { ..car(1, 400, 8), heading: :ahead_right })
  junction.put_movement(Movement { ..car(2, 400, 8), arm: :west })
  junction.put_movement(Movement { ..car(3, 200, 8), arm: :south })
  junction.put_movement(Movement { ..crossing(4, :west), head_start: 3 })
  junction.cycle = 61
  junction
}

// Draws a junction that can be timed, with the switch on. A movement may have no stage or several
// greens, and two that share no stage may have no clearing time.
pub fn drawn_junction(edit chance: random.Rng) -> Junction {
  count = 1 + chance.below(6)
  var junction = junction_of(List.filled_by(count, at => [at + 1]), [])
  for id in 1..=count + chance.below(6) {
    junction.put_movement(Movement {
      ..car(id, chance.below(700), 5 + chance.below(16)),
      mode: Mode.all[min(3, chance.below(6))],
      arm: Arm.all[chance.below(4)],
      heading: Heading.all[chance.below(7)],
      span: Span.all[chance.below(3)],
    })

    for _ in 0..chance.below(3) { junction.place(id, chance.below(count)) }
  }

  for one in junction.movements.keys() {
    for other in 1..one {
      if junction.stages.any(it => it.members.has(one) and it.members.has(other)) { continue }
      if chance.below(4) == 0 { continue }
      for (ending, starting) in [(one, other), (other, one)] {
        longest = if chance.below(10) == 0 { 30 } else { 10 }
        junction.set_clearing(ending, starting, chance.below(longest))
      }
    }
  }

  stretched(junction)
}

// Draws such a junction in which most crossings have a head start.
pub fn drawn_with_head_starts(edit chance: random.Rng) -> Junction {
  var junction = drawn_junction(edit chance)
  for crossing in junction.listed().filter(it => it.mode == :walking) {
    junction.put_movement(Movement { ..crossing, head_start: chance.below(11) })
  }

  junction
}

pub type FewIds = Int where 1 <= it <= 6

// The makings of a junction that can be timed, for a test to generate.
pub data Sketch {
  movements: [(Demand, MinimumGreen); 6],
  conflicts: List<(FewIds, FewIds, ClearingTime, ClearingTime)>,
  stages: List<[FewIds; 3]>,
  spare_seconds: ClearingTime,
  is_stretched: Bool,
}

pub fn Sketch.junction(self) -> Junction {
  var junction = junction_of([[1]], [])
  junction.is_stretched = @is_stretched
  for at, movement in @movements { junction.put_movement(car(at + 1, movement.0, movement.1)) }
  for (one, other, there, back) in @conflicts {
    junction.set_clearing(one, other, there)
    junction.set_clearing(other, one, back)
  }

  for at, wanted in @stages[..min(@stages.size, 7)] {
    junction.add_stage()
    for id in wanted {
      if every other in junction.stages[at + 1].members { not junction.conflict(id, other) } {
        junction.place(id, at + 1)
      }
    }
  }

  junction
}

pub fn Sketch.draft(self) -> Draft {
  var draft = tightest(@junction()) else panic("a sketch has no faults")
  for _ in 0..@spare_seconds { draft.add_second() }
  draft
}
