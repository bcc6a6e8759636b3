// A changeover is the time lost between two stages. Its position is that of the stage before it.
import ./junction { ClearingTime, Junction, Stage }
import ./movement { MovementId }
import ./timeline { Run }

pub data Clearing { ending: MovementId, starting: MovementId, seconds: ClearingTime }

// Returns the longest clearing time from a movement of one stage to a movement of another.
pub fn deciding_clearing(junction: Junction, from: Stage, to: Stage) -> Clearing? {
  claim every pair, seconds in junction.clearing_times {
    if from.members.has(pair.0) and to.members.has(pair.1) {
      result is some(longest) and longest.seconds >= seconds
    }
  }

  claim if result is some(longest) {
    from.members.has(longest.ending)
      and to.members.has(longest.starting)
      and junction.clearing(longest.ending, longest.starting) == longest.seconds
  }

  var found: Clearing? = none
  for pair, seconds in junction.clearing_times {
    (ending, starting) = pair
    if from.members.has(ending)
        and to.members.has(starting)
        and seconds >= (found?.seconds else 0) {
      found = Clearing { ending, starting, seconds }
    }
  }

  found
}

pub fn seconds_between(junction: Junction, from: Stage, to: Stage) -> ClearingTime {
  claim every pair, seconds in junction.clearing_times {
    if from.members.has(pair.0) and to.members.has(pair.1) { result >= seconds }
  }

  claim result == 0 or any pair, seconds in junction.clearing_times {
    from.members.has(pair.0) and to.members.has(pair.1) and result == seconds
  }

  // A draft asks this hundreds of times, and two stages have far fewer pairs than a full matrix.
  var longest: ClearingTime = 0
  for ending in from.members {
    invariant every pair, seconds in junction.clearing_times {
      if from.members.has(pair.0) and not _rest.has(pair.0) and to.members.has(pair.1) {
        longest >= seconds
      }
    }

    spec before = longest
    for starting in to.members {
      invariant longest >= before and every done in to.members {
        _rest.has(done) or longest >= (junction.clearing(ending, done) else 0)
      }

      if junction.clearing(ending, starting) is some(seconds) { longest = max(longest, seconds) }
    }
  }

  longest
}

pub fn next(position: Size, count: Size) -> Size {
  claim if position < count { result == (position + 1) % count }

  if position + 1 < count { position + 1 } else { 0 }
}

pub fn previous(position: Size, count: Size) -> Size {
  require count > 0
  claim if position < count { result < count and next(result, count) == position }

  if position > 0 { position - 1 } else { count - 1 }
}

// Returns the changeover after a stage. The last one leads back to the first stage.
pub fn changeover_after(junction: Junction, position: Size) -> ClearingTime {
  require position < junction.stages.size
  claim result == due_changeover(junction, position)

  stages = junction.stages
  seconds_between(junction, stages[position], stages[next(position, stages.size)])
}

// Claims use this and not changeover_after, so that a slip there can't change them too.
pub spec fn due_changeover(junction: Junction, position: Size) -> Int {
  require position < junction.stages.size

  stages = junction.stages
  seconds_between(junction, stages[position], stages[next(position, stages.size)])
}

pub fn changeovers(junction: Junction) -> List<Size> {
  List.filled_by(junction.stages.size, at => changeover_after(junction, at))
}

// Whether a movement is in the stage before a changeover, and not in the one after it.
pub fn ends_in_changeover(stages: [Stage], position: Size, id: MovementId) -> Bool {
  require position < stages.size

  stages[position].members.has(id) and not stages[next(position, stages.size)].members.has(id)
}

// Whether a movement is in the stage after a changeover, and not in the one before it.
pub fn starts_in_changeover(stages: [Stage], position: Size, id: MovementId) -> Bool {
  require position < stages.size

  stages[next(position, stages.size)].members.has(id) and not stages[position].members.has(id)
}

// This is for claims. It goes by the green's own first stage, and not by the changeover before
// that.
pub spec fn starts_with_stage(stages: [Stage], position: Size, id: MovementId) -> Bool {
  require position < stages.size

  stages[position].members.has(id) and not stages[previous(position, stages.size)].members.has(id)
}

// Whether a movement turns green with this run of stages, and stays green until just its end.
pub fn is_whole_green(stages: [Stage], id: MovementId, run: Run) -> Bool {
  require run.first < stages.size and run.last < stages.size

  not stages[previous(run.first, stages.size)].members.has(id)
    and not stages[next(run.last, stages.size)].members.has(id)
    and every at in 0..stages.size { not run.has(at) or stages[at].members.has(id) }
}
