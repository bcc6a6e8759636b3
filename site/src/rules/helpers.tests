import ./draft { Draft, tightest }
import ./junction { ClearingTime, Junction }
import ./movement { Demand, MinimumGreen, Movement, MovementId }

pub fn car(id: MovementId, demand: Demand = 0, minimum_green: MinimumGreen = 5) -> Movement {
  Movement {
    id,
    label: "K{id}",
    mode: :car,
    arm: :north,
    heading: :ahead,
    demand,
    flow: 1800,
    minimum_green,
  }
}

// Builds a junction with a car movement for each id that's named. A time is (ending, starting,
// seconds).
pub fn junction_of(
  stages: List<List<MovementId>>,
  times: List<(MovementId, MovementId, ClearingTime)>,
) -> Junction {
  var junction = Junction("Test")
  for position, members in stages {
    junction.add_stage()
    for id in members {
      junction.put_movement(car(id))
      junction.place(id, position)
    }
  }

  for (ending, starting, seconds) in times {
    junction.put_movement(car(ending))
    junction.put_movement(car(starting))
    junction.set_clearing(ending, starting, seconds)
  }

  junction
}

pub fn letters(junction: Junction) -> Text { junction.stages.map(stage => stage.letter()).join("") }

pub type FewIds = Int where 1 <= it <= 6

// The makings of a junction that can be timed, for a test to generate.
pub data Sketch {
  movements: [(Demand, MinimumGreen); 6],
  conflicts: List<(FewIds, FewIds, ClearingTime, ClearingTime)>,
  stages: List<[FewIds; 3]>,
  spare_seconds: ClearingTime,
}

pub fn Sketch.junction(self) -> Junction {
  var junction = junction_of([[1]], [])
  for at, movement in @movements { junction.put_movement(car(at + 1, movement.0, movement.1)) }
  for (one, other, there, back) in @conflicts {
    junction.set_clearing(one, other, there)
    junction.set_clearing(other, one, back)
  }

  for at, wanted in @stages[..min(@stages.size, 7)] {
    junction.add_stage()
    for id in wanted {
      if every other in junction.stages[at + 1].members { not junction.conflict(id, other) } {
        junction.place(id, at + 1)
      }
    }
  }

  junction
}

pub fn Sketch.draft(self) -> Draft {
  var draft = tightest(@junction()) else panic("a sketch has no faults")
  for _ in 0..@spare_seconds { draft.add_second() }
  draft
}
