// These show that extra green fits its slot, and that a draft's totals are the seconds that it
// draws.
part of draft

internal proof fn extra_green_is_known(draft: Draft, position: Size, id: MovementId) {
  spec extra = draft.extra

  require position < draft.junction.stages.size

  claim is_head_start(draft.junction, position, id, extra.head_starts.at(position, id))
  claim is_latest_end(draft.junction, extra.head_starts, position, id, extra.late_end(position, id))
  claim is_earliest_start(
    draft.junction,
    extra.head_starts,
    extra.stretches,
    position,
    id,
    extra.stretches.earlier.at(position, id),
  )
}

internal proof fn extra_green_fits(draft: Draft, position: Size, id: MovementId) {
  spec later = draft.extra.late_end(position, id)
  spec earlier = draft.extra.early_start(position, id)
  spec head_start = draft.extra.head_starts.at(position, id)
  spec slot = draft.timeline.slots[position]

  require position < draft.junction.stages.size

  claim later <= slot.changeover and head_start <= earlier <= max(head_start, slot.changeover)
  claim slot.end() - earlier > slot.start
  claim later == 0 or ends_in_changeover(draft.junction.stages, position, id)
  claim earlier == 0 or starts_in_changeover(draft.junction.stages, position, id)
  claim draft.junction.is_stretched or (later == 0 and earlier == head_start)

  extra_green_is_known(draft, position, id)
}

// A movement's green in the first few stages is as many seconds as it has up to their end.
internal proof fn greens_add_up(draft: Draft, id: MovementId, stages: Int) {
  require 0 <= stages <= draft.timeline.slots.size
  claim green_before(draft.junction.stages, draft.extra, draft.timeline, id, stages)
    == draft.count_green(
      id,
      0,
      if stages == 0 { 0 } else { draft.timeline.slots[stages - 1].end() },
    )

  if stages > 0 {
    greens_add_up(draft, id, stages - 1)
    slot = draft.timeline.slots[stages - 1]
    is_member = draft.junction.stages[stages - 1].members.has(id)
    is_in_next = draft.junction.stages[next(stages - 1, draft.junction.stages.size)].members.has(id)
    extra_green_fits(draft, stages - 1, id)
    ended = slot.green_end() + draft.extra.late_end(stages - 1, id)
    begun = slot.end() - draft.extra.early_start(stages - 1, id)
    prove every second in slot.start..slot.end() {
      draft.is_green(id, second) == draft.is_green_in(stages - 1, id, second)
    }

    count_span(draft, id, slot.start, min(ended, begun), is_member)
    count_span(draft, id, min(ended, begun), begun, is_member and is_in_next)
    count_span(draft, id, begun, slot.end(), is_in_next)
  }
}

proof fn count_span(draft: Draft, id: MovementId, from: Int, to: Int, is_green: Bool) {
  require 0 <= from <= to <= draft.timeline.length
  require every second in from..to { draft.is_green(id, second) == is_green }
  claim draft.count_green(id, 0, to)
    == draft.count_green(id, 0, from) + (if is_green { to - from } else { 0 })

  if from < to { count_span(draft, id, from, to - 1, is_green) }
}
