// A changeover covers only the clearing times between neighboring stages. This file works out how
// long stages have to last to cover the others, to leave room for head starts, and to give each
// movement its minimum green.
import ../changeovers {
  changeover_after, due_changeover, is_whole_green, next, previous, seconds_between,
}
import ../extra_green { ExtraGreen }
import ../junction { Junction, Stage }
import ../movement { MovementId, shortest_green }
import ../timeline { Run }

pub data Minimum { run: Run, seconds: Size }

// Lists the least duration of every run of stages, with the shortest runs first.
pub fn minimums(junction: Junction, extra: ExtraGreen) -> List<Minimum> {
  claim are_minimums(result, junction, extra)

  all_runs(junction.stages.size)
    .map(run => Minimum { run, seconds: least_duration(junction, extra, run) })
}

pub spec fn are_minimums(minimums: [Minimum], junction: Junction, extra: ExtraGreen) -> Bool {
  size = junction.stages.size
  (every minimum in minimums {
    minimum.run.first < size
      and minimum.run.last < size
      and minimum.seconds == least_duration(junction, extra, minimum.run)
  })
    and every run: Run {
      if run.first < size and run.last < size {
        minimums.has(Minimum { run, seconds: least_duration(junction, extra, run) })
      }
    }
}

fn all_runs(count: Size) -> List<Run> {
  claim every run: Run { result.has(run) == (run.first < count and run.last < count) }

  var runs = List<Run>()
  for first in 0..count {
    for last in 0..count {
      invariant every run: Run {
        runs.has(run)
          == (run.first < first and run.last < count or run.first == first and run.last < last)
      }

      runs.push(Run { first, last })
    }
  }

  runs.sorted_by(run => (Int(run.last) - run.first).floor_mod(count))
}

pub fn least_duration(junction: Junction, extra: ExtraGreen, run: Run) -> Int {
  require run.first < junction.stages.size and run.last < junction.stages.size
  claim shortest_green <= result
  claim any id: MovementId { result <= 60 + extra.head_starts.at(run.last, id) }

  for_greens = duration_for_greens(junction, extra, run)
  for_head_starts = if run.first == run.last {
    duration_for_head_starts(junction, extra, run.last)
  } else {
    0
  }

  max(
    max(shortest_green, for_head_starts),
    max(duration_for_clearing(junction, extra, run), for_greens),
  )
}

// A clearing time from the stage before a run to the one after it is served by the changeover at
// each end of the run. This returns the seconds that are left for the run itself.
fn duration_for_clearing(junction: Junction, extra: ExtraGreen, run: Run) -> Int {
  before = previous(run.first, junction.stages.size)
  clearing_with_head_starts(junction, extra, junction.stages[before], run.last)
    - changeover_after(junction, before)
    - changeover_after(junction, run.last)
}

// Returns the longest clearing time from one stage to the stage after a changeover, with the head
// start added for a crossing that has one there.
fn clearing_with_head_starts(
  junction: Junction,
  extra: ExtraGreen,
  from: Stage,
  position: Size,
) -> Int {
  require position < junction.stages.size

  spec members = junction.stages[next(position, junction.stages.size)].members
  claim every pair, seconds in junction.clearing_times {
    if from.members.has(pair.0) and members.has(pair.1) {
      result >= seconds + extra.head_starts.at(position, pair.1)
    }
  }

  claim result == 0 or any pair, seconds in junction.clearing_times {
    from.members.has(pair.0)
      and members.has(pair.1)
      and result <= seconds + extra.head_starts.at(position, pair.1)
  }

  to = junction.stages[next(position, junction.stages.size)]
  var longest: Int = seconds_between(junction, from, to)
  for starting in to.members {
    invariant longest >= seconds_between(junction, from, to)
    invariant every pair, seconds in junction.clearing_times {
      if from.members.has(pair.0) and to.members.has(pair.1) and not _rest.has(pair.1) {
        longest >= seconds + extra.head_starts.at(position, pair.1)
      }
    }

    head_start = extra.head_starts.at(position, starting)
    if head_start == 0 { continue }
    spec before = longest
    for ending in from.members {
      invariant longest >= before and every done in from.members {
        if not _rest.has(done) and junction.clearing(done, starting) is some(seconds) {
          longest >= seconds + head_start
        }
      }

      if junction.clearing(ending, starting) is some(seconds) {
        longest = max(longest, Int(seconds) + head_start)
      }
    }
  }

  longest
}

// A head start that's longer than its changeover begins in the stage before. This returns how long
// that stage has to last, to start a second before it.
fn duration_for_head_starts(junction: Junction, extra: ExtraGreen, position: Size) -> Int {
  require position < junction.stages.size

  spec slot = result + due_changeover(junction, position)
  claim slot > 0 and every id, _ in junction.movements { slot > extra.head_starts.at(position, id) }
  claim slot == 1
    or any id, _ in junction.movements { slot == extra.head_starts.at(position, id) + 1 }

  var longest = 0
  for id, _ in junction.movements { longest = max(longest, extra.head_starts.at(position, id)) }

  longest + 1 - changeover_after(junction, position)
}

// Extra green counts towards a minimum green, and this returns the most that's left for the run.
fn duration_for_greens(junction: Junction, extra: ExtraGreen, run: Run) -> Int {
  spec count = junction.stages.size
  claim every id, movement in junction.movements {
    if is_whole_green(junction.stages, id, run) {
      result + extra.around(id, run, count) >= movement.minimum_green
    }
  }

  claim result == 0 or any id, movement in junction.movements {
    is_whole_green(junction.stages, id, run)
      and result + extra.around(id, run, count) == movement.minimum_green
  }

  var longest = 0
  for id, movement in junction.movements {
    if not is_whole_green(junction.stages, id, run) { continue }
    longest = max(longest, movement.minimum_green - extra.around(id, run, junction.stages.size))
  }

  longest
}
