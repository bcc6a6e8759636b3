// This weighs each movement's demand against the green that a draft gives it. Capacity is rounded
// down and load up, so that rounding never hides an overload.
import ./draft { Draft, tightest }
import ./junction { CycleTime, Junction, max_cycle }
import ./movement { Movement }

// Above this load, in percent, a queue often has to wait for a second green.
pub const comfortable_load = 85

// Returns how many vehicles or people can pass in an hour.
pub fn capacity(movement: Movement, green: Size, cycle: Size) -> Int {
  require cycle > 0
  claim result * cycle <= movement.flow * green < (result + 1) * cycle

  movement.flow * green / cycle
}

// Returns demand as a percentage of capacity, or none for a movement that gets no green.
pub fn load(movement: Movement, green: Size, cycle: Size) -> Int? {
  claim (result is none) == (green == 0)
  claim if result is some(percent) {
    (percent > 100) == (movement.demand * cycle > movement.flow * green)
  }

  if green == 0 { return none }
  (100 * movement.demand * cycle).ceil_div(movement.flow * green)
}

// A peak is the highest load of any movement that gets green, in a cycle of some length.
pub data Peak { key cycle: CycleTime, load: Int }

// Lists the peak for each cycle length that has a draft.
pub fn peaks(junction: Junction) -> List<Peak> {
  var draft = tightest(junction) else return []
  var found = List<Peak>()
  while draft.timeline.length <= max_cycle {
    if CycleTime.of(draft.timeline.length) is some(cycle) {
      found.push(Peak { cycle, load: highest_load(draft) })
    }

    draft.add_second()
  }

  found
}

pub fn highest_load(draft: Draft) -> Int {
  loads = draft.junction.movements.values()
    .filter_map(it => load(it, draft.green_seconds(it.id), draft.timeline.length))
  loads.max() else panic("a draft gives green to some movement")
}

// Returns the shortest cycle with a comfortable peak, or failing that the one with the lowest.
pub fn suggested(peaks: [Peak]) -> Peak? {
  peaks.min_by(peak => (max(peak.load, comfortable_load), peak.cycle))
}
