// This adds up a movement's green. A draft's capacities come from it, and the search asks it of
// timelines that aren't drafts yet.
import ./changeovers { next }
import ./extra_green { ExtraGreen }
import ./junction { Stage }
import ./movement { MovementId }
import ./timeline { Timeline }

// Returns a movement's green in one cycle. It stays green through a changeover if it's in the
// stages on both sides, and otherwise has its extra green.
pub fn green_seconds(
  stages: [Stage],
  extra: ExtraGreen,
  timeline: Timeline,
  id: MovementId,
) -> Int {
  claim if stages.size == timeline.slots.size {
    result == green_before(stages, extra, timeline, id, stages.size)
  }

  var seconds = 0
  for at, slot in timeline.slots {
    invariant if stages.size == timeline.slots.size {
      seconds == green_before(stages, extra, timeline, id, at)
    }

    is_in_next = stages[next(at, stages.size)].members.has(id)
    if stages[at].members.has(id) {
      seconds += slot.green + (if is_in_next { slot.changeover } else { extra.late_end(at, id) })
    } else if is_in_next {
      seconds += extra.early_start(at, id)
    }
  }

  seconds
}

// Adds up a movement's green in the stages before a position, for the proof in proofs/draft.stet.
pub spec fn green_before(
  stages: [Stage],
  extra: ExtraGreen,
  timeline: Timeline,
  id: MovementId,
  position: Int,
) -> Int {
  require stages.size == timeline.slots.size and 0 <= position <= stages.size

  if position == 0 { return 0 }
  at = position - 1
  slot = timeline.slots[at]
  so_far = green_before(stages, extra, timeline, id, at)
  is_in_next = stages[next(at, stages.size)].members.has(id)
  if not stages[at].members.has(id) {
    return so_far + (if is_in_next { extra.early_start(at, id) } else { 0 })
  }

  so_far + slot.green + (if is_in_next { slot.changeover } else { extra.late_end(at, id) })
}
