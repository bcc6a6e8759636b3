// This weighs each movement's demand against the green that a draft gives it. Capacity is rounded
// down and load up, so that rounding never hides an overload.
import fields { Fields }
import ./changeovers { is_whole_green }
import ./draft { Draft, balanced, no_worse_than, tightest }
import ./junction { CycleTime, Junction, max_cycle, min_cycle }
import ./minimums { Minimum, are_minimums, minimums }
import ./movement { Movement }
import ./timeline { Run }

// Above this load, in percent, a queue often has to wait for a second green.
pub const comfortable_load = 85

// Returns how many vehicles or people can pass in an hour.
pub fn capacity(movement: Movement, green: Size, cycle: Size) -> Int {
  require cycle > 0
  claim result * cycle <= movement.flow * green < (result + 1) * cycle

  movement.flow * green / cycle
}

// Returns demand as a percentage of capacity, or none for a movement that gets no green.
pub fn load(movement: Movement, green: Size, cycle: Size) -> Int? {
  claim (result is none) == (green == 0)
  claim if result is some(percent) {
    (percent > 100) == (movement.demand * cycle > movement.flow * green)
  }

  claim if result is some(percent) { is_load(percent, movement, green, cycle) }

  if green == 0 { return none }
  (100 * movement.demand * cycle).ceil_div(movement.flow * green)
}

spec fn is_load(percent: Int, movement: Movement, green: Int, cycle: Int) -> Bool {
  (percent - 1) * movement.flow * green
    < 100 * movement.demand * cycle
    <= percent * movement.flow * green
}

// A reserve is a row of the capacity table.
pub data Reserve { movement: Movement, green: Int, capacity: Int, spare: Int, load: Int? }
pub Reserve is Fields

pub fn reserve(draft: Draft, movement: Movement) -> Reserve {
  spec drawn = draft.count_green(movement.id, 0, draft.timeline.length)
  claim result.movement == movement and result.green == drawn
  claim result.capacity == movement.flow * drawn / draft.timeline.length
  claim result.spare == result.capacity - movement.demand
  claim if result.load is some(percent) {
    is_load(percent, movement, drawn, draft.timeline.length)
  } else {
    drawn == 0
  }

  // The harm is a table that shows room to spare while more arrive than the chart's green lets by.
  spec is_overloaded = movement.demand * draft.timeline.length > movement.flow * drawn
  claim (result.spare < 0) == is_overloaded
  claim if result.load is some(percent) { (percent > 100) == is_overloaded }

  (green, cycle) = (draft.green_seconds(movement.id), draft.timeline.length)
  most = capacity(movement, green, cycle)
  Reserve {
    movement,
    green,
    capacity: most,
    spare: most - movement.demand,
    load: load(movement, green, cycle),
  }
}

// A peak is the highest load of any movement that gets green, in a cycle of some length.
pub data Peak { key cycle: CycleTime, load: Int }

// Lists the peak for each cycle length that has a draft.
pub fn peaks(junction: Junction) -> List<Peak> {
  unstretched = if junction.is_stretched { splits(junction.unstretched()) } else { [] }
  splits(junction).map(draft => {
    cycle = draft.timeline.length
    if unstretched.first_where(it => it.timeline.length == cycle) is some(plain) {
      return Peak { cycle, load: highest_load(no_worse_than(plain, draft)) }
    }

    Peak { cycle, load: highest_load(draft) }
  })
}

// Splits each cycle length that fits.
fn splits(junction: Junction) -> List<Draft> {
  claim every draft in result { identical(draft.junction, junction) }

  var draft = tightest(junction) else return []
  least = minimums(junction, draft.extra)
  var found = List<Draft>()
  while draft.timeline.length <= max_cycle {
    if draft.timeline.length >= min_cycle { found.push(balanced(draft, least)) }
    draft.add_second()
  }

  found
}

pub fn highest_load(draft: Draft) -> Int {
  spec cycle = draft.timeline.length
  claim every id, movement in draft.junction.movements {
    drawn = draft.count_green(id, 0, cycle)
    drawn == 0 or 100 * movement.demand * cycle <= result * movement.flow * drawn
  }

  claim any id, movement in draft.junction.movements {
    is_load(result, movement, draft.count_green(id, 0, cycle), cycle)
  }

  loads = draft.junction.movements.values()
    .filter_map(it => load(it, draft.green_seconds(it.id), draft.timeline.length))
  loads.max() else panic("a draft gives green to some movement")
}

// Raises the minimums to what keeps every load within a limit, in the draft's cycle. If a movement
// has several greens, each is asked for what it would need if the others stayed as they are.
pub fn raised_for_load(least: [Minimum], draft: Draft, limit: Int) -> List<Minimum> {
  require limit > 0
  proved require are_minimums(least, draft.junction, draft.extra)
  claim are_raised(result, least, draft, limit)

  least.map(it => raised(it, draft, limit))
}

pub spec fn are_raised(wanted: [Minimum], least: [Minimum], draft: Draft, limit: Int) -> Bool {
  wanted.size == least.size
    and every at in 0..least.size { is_raised(wanted[at], least[at], draft, limit) }
}

fn raised(minimum: Minimum, draft: Draft, limit: Int) -> Minimum {
  require limit > 0 and max(minimum.run.first, minimum.run.last) < draft.junction.stages.size
  claim is_raised(result, minimum, draft, limit)

  run = minimum.run
  var seconds: Int = minimum.seconds
  for id, movement in draft.junction.movements {
    invariant seconds >= minimum.seconds
    invariant every done, timed in draft.junction.movements {
      _rest.has(done) or is_enough(draft, run, seconds, timed, limit)
    }

    invariant seconds == minimum.seconds or any _, timed in draft.junction.movements {
      not is_enough(draft, run, seconds - 1, timed, limit)
    }

    if not is_whole_green(draft.junction.stages, id, run) { continue }
    needed = green_for_load(movement, draft.timeline.length, limit)
    elsewhere = draft.green_seconds(id) - draft.timeline.duration(run)
    seconds = max(seconds, needed - elsewhere)
  }

  Minimum { run, seconds }
}

fn green_for_load(movement: Movement, cycle: Size, limit: Int) -> Int {
  require limit > 0
  claim every green: Int { carries(movement, green, cycle, limit) == (green >= result) }

  (100 * movement.demand * cycle).ceil_div(limit * movement.flow)
}

// Whether a minimum has been raised far enough for each movement that it times, and no further.
pub spec fn is_raised(after: Minimum, before: Minimum, draft: Draft, limit: Int) -> Bool {
  (run, movements) = (before.run, draft.junction.movements)
  after.run == run
    and after.seconds >= before.seconds
    and max(run.first, run.last) < draft.junction.stages.size
    and (every _, movement in movements { is_enough(draft, run, after.seconds, movement, limit) })
    and (after.seconds == before.seconds or any _, movement in movements {
      not is_enough(draft, run, after.seconds - 1, movement, limit)
    })
}

// Whether a run of this many seconds would carry a movement, if that has a whole green there.
spec fn is_enough(draft: Draft, run: Run, seconds: Int, movement: Movement, limit: Int) -> Bool {
  require max(run.first, run.last) < draft.junction.stages.size

  cycle = draft.timeline.length
  green = draft.count_green(movement.id, 0, cycle) - draft.timeline.duration(run) + seconds
  not is_whole_green(draft.junction.stages, movement.id, run)
    or carries(movement, green, cycle, limit)
}

// Whether this much green keeps a movement's load within a limit, in percent.
pub spec fn carries(movement: Movement, green: Int, cycle: Int, limit: Int) -> Bool {
  100 * movement.demand * cycle <= limit * movement.flow * green
}

// Returns the shortest cycle with a comfortable peak, or failing that the one with the lowest.
pub fn suggested(peaks: [Peak]) -> Peak? {
  claim (result is none) == peaks.is_empty()
  claim if result is some(best) {
    peaks.has(best) and every peak in peaks {
      if peak.load <= comfortable_load {
        best.load <= comfortable_load and best.cycle <= peak.cycle
      } else {
        best.load <= peak.load
      }
    }
  }

  peaks.min_by(peak => (max(peak.load, comfortable_load), peak.cycle))
}
