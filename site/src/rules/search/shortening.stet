// This takes a second out of a cycle, if any split of the greens can do without it.
import ../changeovers { next }
import ../timeline { Run, Timeline }
import ./minimums { Minimum }

// Returns a timeline that's a second shorter and meets the minimums, or none if there isn't one.
// Each run that's too short pushes back the stage after it, until they all fit.
pub fn shortened(timeline: Timeline, minimums: [Minimum]) -> Timeline? {
  require timeline.length > 0
  proved require covers_each_stage(minimums, timeline.slots.size)
  claim terminates
  claim if result is some(shorter) {
    shorter.length == timeline.length - 1 and can_replace(shorter, timeline, minimums)
  } else {
    every other: Timeline {
      not can_replace(other, timeline, minimums) or other.length >= timeline.length
    }
  }

  length = timeline.length - 1
  var starts = timeline.slots.map(slot => Int(slot.start))
  var is_settled = false
  while not is_settled {
    decreases starts.sum(start => 2 * timeline.length - start) + (if is_settled { 0 } else { 1 })
    invariant every start in starts { start <= 2 * timeline.length }
    invariant starts.size == timeline.slots.size and could_fit(starts, timeline, minimums)
    invariant if is_settled {
      every minimum in minimums { is_met(minimum, starts, timeline) }
    }

    spec room = starts.sum(start => 2 * timeline.length - start)
    is_settled = true
    for at, minimum in minimums {
      invariant every start in starts { start <= 2 * timeline.length }
      invariant starts.sum(start => 2 * timeline.length - start) + (if is_settled { 0 } else { 1 })
        <= room
      invariant starts.size == timeline.slots.size and could_fit(starts, timeline, minimums)
      invariant if is_settled {
        every done in minimums[..at] { is_met(done, starts, timeline) }
      }

      after = next(minimum.run.last, starts.size)
      earliest = starts[minimum.run.first] + lead(minimum, timeline)
      if earliest <= starts[after] { continue }

      // The stages are pushing each other round the cycle, and would never settle.
      if earliest > 2 * timeline.length { return none }
      starts[after] = earliest
      is_settled = false
    }
  }

  timeline.with_starts(starts, length)
}

// Returns how long after a run's start the stage that follows it can start, in the shorter cycle.
fn lead(minimum: Minimum, timeline: Timeline) -> Int {
  require minimum.run.last < timeline.slots.size

  seconds = minimum.seconds + timeline.slots[minimum.run.last].changeover
  goes_round = next(minimum.run.last, timeline.slots.size) <= minimum.run.first
  if goes_round { seconds - (timeline.length - 1) } else { seconds }
}

spec fn is_met(minimum: Minimum, starts: [Int], timeline: Timeline) -> Bool {
  starts.size == timeline.slots.size
    and max(minimum.run.first, minimum.run.last) < starts.size
    and starts[minimum.run.first] + lead(minimum, timeline)
      <= starts[next(minimum.run.last, starts.size)]
}

// Each stage needs a minimum of its own, since that keeps the starts in order.
pub spec fn covers_each_stage(minimums: [Minimum], count: Size) -> Bool {
  (every minimum in minimums { max(minimum.run.first, minimum.run.last) < count })
    and every at in 0..count {
      any minimum in minimums { minimum.run == Run { first: at, last: at } }
    }
}

// Whether another timeline has the same changeovers, and meets the minimums.
pub spec fn can_replace(other: Timeline, timeline: Timeline, minimums: [Minimum]) -> Bool {
  other.slots.size == timeline.slots.size
    and (every at, slot in other.slots { slot.changeover == timeline.slots[at].changeover })
    and every minimum in minimums {
      max(minimum.run.first, minimum.run.last) < other.slots.size
        and other.duration(minimum.run) >= minimum.seconds
    }
}

// No stage is pushed further than it has to be. So if a shorter timeline exists, and is begun a
// cycle late, none of these starts gets past its own.
spec fn could_fit(starts: [Int], timeline: Timeline, minimums: [Minimum]) -> Bool {
  require starts.size == timeline.slots.size

  every other: Timeline {
    if can_replace(other, timeline, minimums) and other.length < timeline.length {
      every at, start in starts { start <= other.slots[at].start + timeline.length }
    }
  }
}
