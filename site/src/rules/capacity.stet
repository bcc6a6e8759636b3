// This weighs each movement's demand against the green that a draft gives it. Capacity is rounded
// down and load up, so that rounding never hides an overload.
import fields { Fields }
import ./draft { Draft }
import ./junction { CycleTime }
import ./movement { Movement }

// Above this load, in percent, a queue often has to wait for a second green.
pub const comfortable_load = 85

// Returns how many vehicles or people can pass in an hour.
pub fn capacity(movement: Movement, green: Size, cycle: Size) -> Int {
  require cycle > 0
  claim result * cycle <= movement.flow * green < (result + 1) * cycle

  movement.flow * green / cycle
}

// Returns demand as a percentage of capacity, or none for a movement that gets no green.
pub fn load(movement: Movement, green: Size, cycle: Size) -> Int? {
  claim (result is none) == (green == 0)
  claim if result is some(percent) {
    (percent > 100) == (movement.demand * cycle > movement.flow * green)
  }

  claim if result is some(percent) { is_load(percent, movement, green, cycle) }

  if green == 0 { return none }
  (100 * movement.demand * cycle).ceil_div(movement.flow * green)
}

spec fn is_load(percent: Int, movement: Movement, green: Int, cycle: Int) -> Bool {
  (percent - 1) * movement.flow * green
    < 100 * movement.demand * cycle
    <= percent * movement.flow * green
}

// A reserve is a row of the capacity table.
pub data Reserve { movement: Movement, green: Int, capacity: Int, spare: Int, load: Int? }
pub Reserve is Fields

pub fn reserve(draft: Draft, movement: Movement) -> Reserve {
  spec drawn = draft.count_green(movement.id, 0, draft.timeline.length)
  claim result.movement == movement and result.green == drawn
  claim result.capacity == movement.flow * drawn / draft.timeline.length
  claim result.spare == result.capacity - movement.demand
  claim if result.load is some(percent) {
    is_load(percent, movement, drawn, draft.timeline.length)
  } else {
    drawn == 0
  }

  // The harm is a table that shows room to spare while more arrive than the chart's green lets by.
  spec is_overloaded = movement.demand * draft.timeline.length > movement.flow * drawn
  claim (result.spare < 0) == is_overloaded
  claim if result.load is some(percent) { (percent > 100) == is_overloaded }

  (green, cycle) = (draft.green_seconds(movement.id), draft.timeline.length)
  most = capacity(movement, green, cycle)
  Reserve {
    movement,
    green,
    capacity: most,
    spare: most - movement.demand,
    load: load(movement, green, cycle),
  }
}

// A peak is the highest load of any movement that gets green, in a cycle of some length.
pub data Peak { key cycle: CycleTime, load: Int }

pub fn highest_load(draft: Draft) -> Int {
  spec cycle = draft.timeline.length
  claim every id, movement in draft.junction.movements {
    drawn = draft.count_green(id, 0, cycle)
    drawn == 0 or 100 * movement.demand * cycle <= result * movement.flow * drawn
  }

  claim any id, movement in draft.junction.movements {
    is_load(result, movement, draft.count_green(id, 0, cycle), cycle)
  }

  loads = draft.junction.movements.values()
    .filter_map(it => load(it, draft.green_seconds(it.id), draft.timeline.length))
  loads.max() else panic("a draft gives green to some movement")
}

// Whether this much green keeps a movement's load within a limit, in percent.
pub spec fn carries(movement: Movement, green: Int, cycle: Int, limit: Int) -> Bool {
  100 * movement.demand * cycle <= limit * movement.flow * green
}

// Returns the shortest cycle with a comfortable peak, or failing that the one with the lowest.
pub fn suggested(peaks: [Peak]) -> Peak? {
  claim (result is none) == peaks.is_empty()
  claim if result is some(best) {
    peaks.has(best) and every peak in peaks {
      if peak.load <= comfortable_load {
        best.load <= comfortable_load and best.cycle <= peak.cycle
      } else {
        best.load <= peak.load
      }
    }
  }

  peaks.min_by(peak => (max(peak.load, comfortable_load), peak.cycle))
}
