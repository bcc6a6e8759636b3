// Green is handed out a second at a time, and this file chooses the stage that gets each one. No
// safety rule depends on that choice.
import ./changeovers { next }
import ./extra_green { ExtraGreen }
import ./junction { Junction, Stage }
import ./minimums { Minimum }
import ./movement { MovementId }
import ./timeline { Run, Timeline }

// Returns a movement's green in one cycle. It stays green through a changeover if it's in the
// stages on both sides, and otherwise has its extra green.
pub fn green_seconds(
  stages: [Stage],
  extra: ExtraGreen,
  timeline: Timeline,
  id: MovementId,
) -> Int {
  claim if stages.size == timeline.slots.size {
    result == green_before(stages, extra, timeline, id, stages.size)
  }

  var seconds = 0
  for at, slot in timeline.slots {
    invariant if stages.size == timeline.slots.size {
      seconds == green_before(stages, extra, timeline, id, at)
    }

    is_in_next = stages[next(at, stages.size)].members.has(id)
    if stages[at].members.has(id) {
      seconds += slot.green + (if is_in_next { slot.changeover } else { extra.late_end(at, id) })
    } else if is_in_next {
      seconds += extra.early_start(at, id)
    }
  }

  seconds
}

// Adds up a movement's green in the stages before a position, for the proof in proofs/draft.stet.
pub spec fn green_before(
  stages: [Stage],
  extra: ExtraGreen,
  timeline: Timeline,
  id: MovementId,
  position: Int,
) -> Int {
  require stages.size == timeline.slots.size and 0 <= position <= stages.size

  if position == 0 { return 0 }
  at = position - 1
  slot = timeline.slots[at]
  so_far = green_before(stages, extra, timeline, id, at)
  is_in_next = stages[next(at, stages.size)].members.has(id)
  if not stages[at].members.has(id) {
    return so_far + (if is_in_next { extra.early_start(at, id) } else { 0 })
  }

  so_far + slot.green + (if is_in_next { slot.changeover } else { extra.late_end(at, id) })
}

// Returns the position of the stage in a run that needs a second most. That's the one that does
// most for the minimums that aren't met yet, then the busiest, and then the shortest.
pub fn neediest(
  junction: Junction,
  extra: ExtraGreen,
  timeline: Timeline,
  among: Run,
  minimums: [Minimum],
) -> Size {
  positions = List.filled_by(timeline.slots.size, at => Size(at)).filter(at => among.has(at))
  chosen = positions.max_by(
    at => (
      shortfall(timeline, minimums, at),
      pressures(junction, extra, timeline, junction.stages[at]),
      -Int(timeline.slots[at].green),
      -Int(at),
    )
  )
  chosen else panic("a run has at least one stage")
}

fn shortfall(timeline: Timeline, minimums: [Minimum], position: Size) -> Int {
  minimums.sum(it => if it.run.has(position) {
    max(0, it.seconds - timeline.duration(it.run))
  } else {
    0
  })
}

// Lists how hard each movement of a stage presses on its green, from the hardest down. If two
// stages share their busiest movement, comparing these lists lets the next one decide.
fn pressures(junction: Junction, extra: ExtraGreen, timeline: Timeline, stage: Stage) -> List<Int> {
  var found = List<Int>()
  for id, movement in junction.movements {
    if not stage.members.has(id) or movement.demand == 0 { continue }
    green = green_seconds(junction.stages, extra, timeline, id)
    found.push(movement.demand * 1_000_000_000 / (movement.flow * green))
  }

  found.sorted().reversed()
}
