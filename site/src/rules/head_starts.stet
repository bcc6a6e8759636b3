// A crossing turns green before its stage by its head start, or by as much as there's room for.
// That's the same with the switch on or off.
import ./changeovers { changeover_after, due_changeover, starts_in_changeover }
import ./junction { Junction }
import ./movement { MovementId }
import ./separation { is_time_enough, separation }

// Whether a crossing has all of its head start, or else as much as the stage before it leaves.
pub spec fn is_head_start(
  junction: Junction,
  position: Size,
  id: MovementId,
  seconds: Int,
) -> Bool {
  require position < junction.stages.size

  (seconds == 0 or can_start_ahead(junction, position, id, seconds))
    and not can_start_ahead(junction, position, id, seconds + 1)
}

spec fn can_start_ahead(junction: Junction, position: Size, id: MovementId, seconds: Int) -> Bool {
  require position < junction.stages.size

  starts_in_changeover(junction.stages, position, id)
    and seconds <= (junction.movements.get(id)?.head_start else 0)
    and every other in junction.stages[position].members {
      is_time_enough(junction, other, id, due_changeover(junction, position) - seconds)
    }
}

// Returns the head start that a crossing gets in a changeover. The stage before can't end sooner,
// and the changeover can't grow, so their clearing times may cut it short.
pub fn head_start_in(junction: Junction, position: Size, id: MovementId) -> Size {
  require position < junction.stages.size and junction.movements.has(id)
  claim is_head_start(junction, position, id, result)

  stages = junction.stages
  var seconds: Int = junction.movements[id].head_start
  if seconds == 0 or not starts_in_changeover(stages, position, id) { return 0 }
  before = stages[position]
  changeover = changeover_after(junction, position)
  for other in before.members {
    invariant 0 <= seconds <= junction.movements[id].head_start
    invariant not can_start_ahead(junction, position, id, seconds + 1)
    invariant every done in before.members {
      _rest.has(done) or is_time_enough(junction, done, id, changeover - seconds)
    }

    needed = separation(junction, other, id) else continue
    seconds = min(seconds, changeover - needed)
  }

  seconds
}
