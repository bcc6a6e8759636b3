// A warning is a likely oversight. It doesn't stop a draft, since the engineer may know better.
import ./changeovers { starts_in_changeover }
import ./head_starts { head_start_in }
import ./junction { Junction }
import ./movement { Movement, amber_seconds }
import ./paths { paths_meet }

// Lists the movements that are in no stage, and so never get green.
pub fn unserved(junction: Junction) -> List<Movement> {
  claim every id, movement in junction.movements {
    result.has(movement) == (every stage in junction.stages { not stage.members.has(id) })
  }

  junction.listed().filter(it => junction.stages.all(stage => not stage.members.has(it.id)))
}

// Lists the pairs whose paths meet on the map, but which have no clearing time either way.
pub fn undeclared_conflicts(junction: Junction) -> List<(Movement, Movement)> {
  pairs_where(junction, (one, other) => {
    one.id < other.id and paths_meet(one, other) and not junction.conflict(one.id, other.id)
  })
}

// Lists the (ending, starting) pairs where the second may get green during the first's amber.
pub fn shorter_than_amber(junction: Junction) -> List<(Movement, Movement)> {
  pairs_where(junction, (ending, starting) => {
    ending.mode != :walking
      and junction.clearing(ending.id, starting.id) is some(seconds)
      and seconds < amber_seconds
  })
}

// A crossing gets only these seconds of its head start, in the changeover at this position.
pub data Cut { crossing: Movement, position: Size, seconds: Size }

// Lists each green that gets less of a head start than its crossing was given.
pub fn cut_head_starts(junction: Junction) -> List<Cut> {
  claim every cut in result { is_cut(cut, junction) }
  claim every _, crossing in junction.movements {
    lists_cuts(result, junction, crossing, junction.stages.size)
  }

  listed = junction.listed()
  var found = List<Cut>()
  for at, crossing in listed {
    for position in 0..junction.stages.size {
      invariant every cut in found { is_cut(cut, junction) }
      invariant every done in listed[..at] {
        lists_cuts(found, junction, done, junction.stages.size)
      }

      invariant lists_cuts(found, junction, crossing, position)

      seconds = head_start_in(junction, position, crossing.id)
      if seconds < crossing.head_start
          and starts_in_changeover(junction.stages, position, crossing.id) {
        found.push(Cut { crossing, position, seconds })
      }
    }
  }

  found
}

spec fn is_cut(cut: Cut, junction: Junction) -> Bool {
  cut.position < junction.stages.size
    and junction.movements.has(cut.crossing.id)
    and starts_in_changeover(junction.stages, cut.position, cut.crossing.id)
    and cut.seconds == head_start_in(junction, cut.position, cut.crossing.id)
    and cut.seconds < cut.crossing.head_start
}

// Whether a list has each of a crossing's cuts in the first few changeovers.
spec fn lists_cuts(cuts: [Cut], junction: Junction, crossing: Movement, count: Size) -> Bool {
  require count <= junction.stages.size and junction.movements.has(crossing.id)

  every position in 0..count {
    seconds = head_start_in(junction, position, crossing.id)
    if starts_in_changeover(junction.stages, position, crossing.id)
        and seconds < crossing.head_start {
      cuts.has(Cut { crossing, position, seconds })
    }
  }
}

fn pairs_where(
  junction: Junction,
  is_wanted: fn(Movement, Movement) -> Bool,
) -> List<(Movement, Movement)> {
  listed = junction.listed()
  listed.flat_map(one => listed.filter(other => is_wanted(one, other)).map(other => (one, other)))
}
