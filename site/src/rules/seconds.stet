// Head starts and stretches are each kept in a table of seconds.
import ./junction { Junction }
import ./movement { MovementId, max_movements }

// This has some seconds of each changeover for each movement. It's read for every second that the
// search hands out, so it has a row for each changeover and a column for each id, and isn't a Map.
pub type Seconds { rows: List<List<Size>> }

// Returns a table that has 0 everywhere.
pub fn Seconds.new() -> Seconds { Seconds { rows: [] } }

pub fn Seconds.at(self, position: Size, id: MovementId) -> Size {
  @rows.get(position)?.get(id - 1) else 0
}

// Fills in a table for each of a junction's changeovers and movements.
pub fn tabulated(junction: Junction, seconds_for: fn(Size, MovementId) -> Size) -> Seconds {
  claim every at in 0..junction.stages.size {
    every id: MovementId {
      result.at(at, id) == (if junction.movements.has(id) { seconds_for(at, id) } else { 0 })
    }
  }

  rows = List.filled_by(junction.stages.size, at => List.filled_by(max_movements, column => {
    if junction.movements.has(column + 1) { seconds_for(at, column + 1) } else { 0 }
  }))

  Seconds { rows }
}
