// This turns a limit on load into minimums, so that the search can meet it as it does any other.
import ../capacity { carries }
import ../changeovers { is_whole_green }
import ../draft { Draft }
import ../movement { Movement }
import ../timeline { Run }
import ./minimums { Minimum, are_minimums }

// Raises the minimums to what keeps every load within a limit, in the draft's cycle. If a movement
// has several greens, each is asked for what it would need if the others stayed as they are.
pub fn raised_for_load(least: [Minimum], draft: Draft, limit: Int) -> List<Minimum> {
  require limit > 0
  proved require are_minimums(least, draft.junction, draft.extra)
  claim are_raised(result, least, draft, limit)

  least.map(it => raised(it, draft, limit))
}

fn raised(minimum: Minimum, draft: Draft, limit: Int) -> Minimum {
  require limit > 0 and max(minimum.run.first, minimum.run.last) < draft.junction.stages.size
  claim is_raised(result, minimum, draft, limit)

  run = minimum.run
  var seconds: Int = minimum.seconds
  for id, movement in draft.junction.movements {
    invariant seconds >= minimum.seconds
    invariant every done, timed in draft.junction.movements {
      _rest.has(done) or is_enough(draft, run, seconds, timed, limit)
    }

    invariant seconds == minimum.seconds or any _, timed in draft.junction.movements {
      not is_enough(draft, run, seconds - 1, timed, limit)
    }

    if not is_whole_green(draft.junction.stages, id, run) { continue }
    needed = green_for_load(movement, draft.timeline.length, limit)
    elsewhere = draft.green_seconds(id) - draft.timeline.duration(run)
    seconds = max(seconds, needed - elsewhere)
  }

  Minimum { run, seconds }
}

fn green_for_load(movement: Movement, cycle: Size, limit: Int) -> Int {
  require limit > 0
  claim every green: Int { carries(movement, green, cycle, limit) == (green >= result) }

  (100 * movement.demand * cycle).ceil_div(limit * movement.flow)
}

pub spec fn are_raised(wanted: [Minimum], least: [Minimum], draft: Draft, limit: Int) -> Bool {
  wanted.size == least.size
    and every at in 0..least.size { is_raised(wanted[at], least[at], draft, limit) }
}

// Whether a minimum has been raised far enough for each movement that it times, and no further.
pub spec fn is_raised(after: Minimum, before: Minimum, draft: Draft, limit: Int) -> Bool {
  (run, movements) = (before.run, draft.junction.movements)
  after.run == run
    and after.seconds >= before.seconds
    and max(run.first, run.last) < draft.junction.stages.size
    and (every _, movement in movements { is_enough(draft, run, after.seconds, movement, limit) })
    and (after.seconds == before.seconds or any _, movement in movements {
      not is_enough(draft, run, after.seconds - 1, movement, limit)
    })
}

// Whether a run of this many seconds would carry a movement, if that has a whole green there.
spec fn is_enough(draft: Draft, run: Run, seconds: Int, movement: Movement, limit: Int) -> Bool {
  require max(run.first, run.last) < draft.junction.stages.size

  cycle = draft.timeline.length
  green = draft.count_green(movement.id, 0, cycle) - draft.timeline.duration(run) + seconds
  not is_whole_green(draft.junction.stages, movement.id, run)
    or carries(movement, green, cycle, limit)
}
