part of draft

// A movement's green in the first few stages is as many seconds as it has up to their end.
proof fn greens_add_up(draft: Draft, id: MovementId, stages: Int) {
  require 0 <= stages <= draft.timeline.slots.size
  claim sharing.green_before(draft.junction.stages, draft.timeline, id, stages)
    == draft.count_green(
      id,
      0,
      if stages == 0 { 0 } else { draft.timeline.slots[stages - 1].end() },
    )

  if stages > 0 {
    greens_add_up(draft, id, stages - 1)
    slot = draft.timeline.slots[stages - 1]
    is_member = draft.junction.stages[stages - 1].members.has(id)
    is_in_next = draft.junction.stages[next(stages - 1, draft.junction.stages.size)].members.has(id)
    count_stretch(draft, id, slot.start, slot.green_end(), is_member)
    count_stretch(draft, id, slot.green_end(), slot.end(), is_member and is_in_next)
  }
}

proof fn count_stretch(draft: Draft, id: MovementId, from: Int, to: Int, is_green: Bool) {
  require 0 <= from <= to <= draft.timeline.length
  require every second in from..to { draft.is_green(id, second) == is_green }
  claim draft.count_green(id, 0, to)
    == draft.count_green(id, 0, from) + (if is_green { to - from } else { 0 })

  if from < to { count_stretch(draft, id, from, to - 1, is_green) }
}
