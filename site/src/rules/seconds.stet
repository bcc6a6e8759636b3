// Head starts and stretches are each kept in a table of seconds.
import ./junction { Junction }
import ./movement { MovementId }

// This has some seconds of each changeover for each movement. A changeover goes by the position of
// the stage before it.
pub type Seconds { pub readonly nonzero: Map<(Size, MovementId), Size> }

pub fn Seconds.new() -> Seconds { Seconds { nonzero: Map() } }

pub fn Seconds.at(self, position: Size, id: MovementId) -> Size {
  @nonzero.get((position, id)) else 0
}

// Fills in a table for each of a junction's changeovers and movements.
pub fn tabulated(junction: Junction, seconds_for: fn(Size, MovementId) -> Size) -> Seconds {
  claim every at in 0..junction.stages.size {
    every id: MovementId {
      result.at(at, id) == (if junction.movements.has(id) { seconds_for(at, id) } else { 0 })
    }
  }

  var table = Seconds()
  for at in 0..junction.stages.size {
    invariant every row: Size {
      every column: MovementId {
        is_done = junction.movements.has(column) and row < at
        table.at(row, column) == (if is_done { seconds_for(row, column) } else { 0 })
      }
    }

    for id, _ in junction.movements {
      invariant every row: Size {
        every column: MovementId {
          is_done =
            junction.movements.has(column) and (row < at or (row == at and not _rest.has(column)))
          table.at(row, column) == (if is_done { seconds_for(row, column) } else { 0 })
        }
      }

      seconds = seconds_for(at, id)
      if seconds > 0 { table.nonzero[(at, id)] = seconds }
    }
  }

  table
}
