// This says how far apart head starts and stretches have to keep two greens.
import ./junction { Junction }
import ./movement { MovementId }

// Returns the seconds that have to pass from one green to another, or none if they may overlap.
pub fn separation(junction: Junction, ending: MovementId, starting: MovementId) -> Int? {
  if junction.clearing(ending, starting) is some(seconds) { return seconds }
  if junction.stages.any(it => it.members.has(ending) and it.members.has(starting)) { return none }
  0
}

// Two movements that share no stage, and have no clearing time, are treated as though it were 0 s.
pub spec fn is_time_enough(
  junction: Junction,
  ending: MovementId,
  starting: MovementId,
  seconds: Int,
) -> Bool {
  if junction.clearing(ending, starting) is some(needed) {
    seconds >= needed
  } else {
    seconds >= 0 or share_a_stage(junction, ending, starting)
  }
}

pub spec fn share_a_stage(junction: Junction, one: MovementId, other: MovementId) -> Bool {
  any stage in junction.stages { stage.members.has(one) and stage.members.has(other) }
}
