// These are the main theorems. They follow from a Draft's claims, and say what those mean for
// someone who watches the signals second by second.
part of draft

// This is the harm that must never happen, as someone in the road would put it, with no word of
// stages. If I have green in some second, then nobody who could hit me has green in that second,
// or until I've had my time to clear, in this cycle or the next.
pub proof fn nobody_is_sent_into_traffic(
  draft: Draft,
  me: MovementId,
  them: MovementId,
  mine: Int,
  theirs: Int,
) {
  require draft.junction.conflict(me, them)
  require draft.is_green(me, mine) and draft.is_green(them, theirs)
  claim mine != theirs
  claim draft.junction.clearing(me, them) is some(seconds)
    and theirs + (if mine < theirs { 0 } else { draft.timeline.length }) >= mine + 1 + seconds

  // Each second lies in some stage's slot, and the rule for those two stages does the rest.
  prove every from in 0..draft.junction.stages.size {
    every to in 0..draft.junction.stages.size {
      if draft.is_green_in(from, me, mine) and draft.is_green_in(to, them, theirs) {
        mine != theirs
          and draft.junction.clearing(me, them) is some(seconds)
          and theirs + (if mine < theirs { 0 } else { draft.timeline.length }) >= mine + 1 + seconds
      }
    }
  } by {
    slots_leave_time_to_clear(draft, me, them, mine, theirs, from, to)
  }
}

// Nor do two movements meet that the engineer has kept in different stages, whether or not she gave
// them a clearing time.
pub proof fn strangers_are_never_green_together(
  draft: Draft,
  one: MovementId,
  other: MovementId,
  second: Int,
) {
  require not share_a_stage(draft.junction, one, other)
  claim not (draft.is_green(one, second) and draft.is_green(other, second))

  prove every from in 0..draft.junction.stages.size {
    every to in 0..draft.junction.stages.size {
      not (draft.is_green_in(from, one, second) and draft.is_green_in(to, other, second))
    }
  } by {
    slots_leave_time_to_clear(draft, one, other, second, second, from, to)
  }
}

// If a vehicle and a crossing that it turns over start with one stage, the crossing has had green
// for its whole head start by any second that the vehicle starts early.
pub proof fn nobody_steps_into_turning_traffic(
  draft: Draft,
  position: Size,
  vehicle: Movement,
  crossing: Movement,
  second: Int,
) {
  spec stages = draft.junction.stages
  spec movements = draft.junction.movements

  require movements.get(vehicle.id) == vehicle and movements.get(crossing.id) == crossing
  require turns_over(vehicle, crossing) and position < stages.size
  require starts_in_changeover(stages, position, vehicle.id)
    and starts_in_changeover(stages, position, crossing.id)
  require draft.timeline.slots[position].start <= second < draft.timeline.slots[position].end()

  claim every back in 0..=crossing.head_start {
    draft.is_green(crossing.id, second - back) or not draft.is_green(vehicle.id, second)
  }

  extra_green_is_known(draft, position, vehicle.id)
  extra_green_fits(draft, position, crossing.id)
}

// A crossing gets its whole head start on the chart, unless someone from the stage before would
// still be in its way. With the switch off, it starts no earlier than that.
pub proof fn crossings_get_their_head_start(
  draft: Draft,
  position: Size,
  crossing: Movement,
  early: Int,
) {
  spec junction = draft.junction
  spec slot = draft.timeline.slots[position]

  require junction.movements.get(crossing.id) == crossing and position < junction.stages.size
  require starts_in_changeover(junction.stages, position, crossing.id) and early > 0

  spec is_due = early <= crossing.head_start and every other in junction.stages[position].members {
    is_time_enough(junction, other, crossing.id, slot.changeover - early)
  }

  claim if is_due { draft.is_green(crossing.id, slot.end() - early) }
  claim if not is_due and not junction.is_stretched and slot.end() - early >= slot.start {
    not draft.is_green(crossing.id, slot.end() - early)
  }

  extra_green_is_known(draft, position, crossing.id)
}

// The list under the chart is drawn from `early_start`. Each number there is just how long before
// its stage a signal turns green, and one that has no number doesn't start early.
pub proof fn early_starts_are_as_drawn(draft: Draft, position: Size, id: MovementId) {
  spec slot = draft.timeline.slots[position]
  spec early =
    Int(draft.extra.head_starts.at(position, id)) + draft.extra.stretches.earlier.at(position, id)
  spec start = slot.end() - early

  require position < draft.junction.stages.size

  claim draft.extra.early_start(position, id) == early
  claim start == slot.end()
    or (starts_in_changeover(draft.junction.stages, position, id) and draft.turns_green(id, start))
  claim every second in slot.start..slot.end() {
    draft.junction.stages[position].members.has(id)
      or draft.is_green(id, second) == (second >= start)
  }

  extra_green_fits(draft, position, id)
  prove every second in slot.start..slot.end() {
    draft.is_green(id, second) == draft.is_green_in(position, id, second)
  }
}

// Signals that stayed red would harm nobody either, so this says that each stage does get its
// green.
pub proof fn stages_get_green(draft: Draft, position: Size, id: MovementId, second: Int) {
  require position < draft.junction.stages.size and draft.junction.stages[position].members.has(id)
  require 0 <= second - draft.timeline.slots[position].start < draft.timeline.slots[position].green
  claim draft.is_green(id, second)
}

// Someone who sets off as their signal turns green has it for their whole minimum, even if that
// goes on into the next cycle.
pub proof fn no_green_is_cut_short(draft: Draft, id: MovementId, start: Int, later: Int) {
  require draft.turns_green(id, start)
  require draft.junction.movements.get(id) is some(movement) and 0 <= later < movement.minimum_green
  claim draft.is_green(id, (start + later) % draft.timeline.length)

  stages = draft.junction.stages
  position = stage_at(draft.timeline, start, 0)
  first = if stages[position].members.has(id) { position } else { next(position, stages.size) }
  greens_start_with_a_stage(draft, id, start, position, first)
  run = Run { first, last: last_of_green(stages, id, Run { first, last: first }) }
  runs_are_green(draft, id, run, start, later)
}
