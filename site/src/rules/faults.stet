// A fault is something about a junction that rules out a timing chart.
import ./junction { Junction, Stage }
import ./movement { MovementId }

pub data Clash { one: MovementId, other: MovementId }

// Lists the pairs in a stage that mustn't have green together, with the lower id first.
pub fn clashes(junction: Junction, stage: Stage) -> List<Clash> {
  claim every clash in result {
    stage.members.has(clash.one)
      and stage.members.has(clash.other)
      and junction.conflict(clash.one, clash.other)
  }

  claim every one in stage.members {
    every other in stage.members {
      if one < other and junction.conflict(one, other) { result.has(Clash { one, other }) }
    }
  }

  var found = List<Clash>()
  for one in stage.members {
    for other in stage.members {
      if one < other and junction.conflict(one, other) { found.push(Clash { one, other }) }
    }
  }

  found
}

// Lists each (ending, starting) pair that has a time only in the other direction. It would be
// unsafe to guess such a time, whether as 0 or as the same both ways.
pub fn missing_times(junction: Junction) -> List<(MovementId, MovementId)> {
  claim every ending: MovementId {
    every starting: MovementId {
      result.has((ending, starting))
        == (junction.conflict(ending, starting) and junction.clearing(ending, starting) is none)
    }
  }

  junction.clearing_times.keys()
    .map(pair => (pair.1, pair.0))
    .filter(pair => not junction.clearing_times.has(pair))
}

pub fn can_be_timed(junction: Junction) -> Bool {
  claim result == is_faultless(junction)

  not junction.stages.is_empty()
    and missing_times(junction).is_empty()
    and junction.stages.all(
      stage => not stage.members.is_empty() and clashes(junction, stage).is_empty()
    )
}

pub spec fn is_faultless(junction: Junction) -> Bool {
  junction.stages.size > 0
    and (every stage in junction.stages { stage.members.size > 0 })
    and (every pair, _ in junction.clearing_times { junction.clearing_times.has((pair.1, pair.0)) })
    and keeps_conflicts_apart(junction)
}

pub spec fn keeps_conflicts_apart(junction: Junction) -> Bool {
  every stage in junction.stages {
    every pair, _ in junction.clearing_times {
      not (stage.members.has(pair.0) and stage.members.has(pair.1))
    }
  }
}
