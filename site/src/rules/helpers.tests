import ./junction { ClearingTime, Junction }
import ./movement { Demand, MinimumGreen, Movement, MovementId }

pub fn car(id: MovementId, demand: Demand = 0, minimum_green: MinimumGreen = 5) -> Movement {
  Movement {
    id,
    label: "K{id}",
    mode: :car,
    arm: :north,
    heading: :ahead,
    demand,
    flow: 1800,
    minimum_green,
  }
}

// Builds a junction with a car movement for each id that's named. A time is (ending, starting,
// seconds).
pub fn junction_of(
  stages: List<List<MovementId>>,
  times: List<(MovementId, MovementId, ClearingTime)>,
) -> Junction {
  var junction = Junction("Test")
  for position, members in stages {
    junction.add_stage()
    for id in members {
      junction.put_movement(car(id))
      junction.place(id, position)
    }
  }

  for (ending, starting, seconds) in times {
    junction.put_movement(car(ending))
    junction.put_movement(car(starting))
    junction.set_clearing(ending, starting, seconds)
  }

  junction
}

pub fn letters(junction: Junction) -> Text { junction.stages.map(stage => stage.letter()).join("") }
