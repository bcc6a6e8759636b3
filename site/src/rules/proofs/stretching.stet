part of draft

// These show that stretches that were worked out for stages of 5 s suit any timeline.

proof fn stretches_are_known(draft: Draft, position: Size, id: MovementId) {
  spec stretches = draft.stretches

  require position < draft.junction.stages.size

  claim is_head_start(draft.junction, position, id, stretches.head_starts.at(position, id))
  claim is_latest_end(
    draft.junction,
    stretches.head_starts,
    position,
    id,
    stretches.later.at(position, id),
  )
  claim is_earliest_start(
    draft.junction,
    stretches,
    position,
    id,
    stretches.earlier.at(position, id),
  )
}

proof fn stretches_fit(draft: Draft, position: Size, id: MovementId) {
  spec later = draft.stretches.later.at(position, id)
  spec earlier = draft.stretches.earlier.at(position, id)
  spec head_start = draft.stretches.head_starts.at(position, id)
  spec slot = draft.timeline.slots[position]

  require position < draft.junction.stages.size

  claim later <= slot.changeover and head_start <= earlier <= max(head_start, slot.changeover)
  claim slot.end() - earlier > slot.start
  claim later == 0 or ends_in_changeover(draft.junction.stages, position, id)
  claim earlier == 0 or starts_in_changeover(draft.junction.stages, position, id)
  claim draft.junction.is_stretched or (later == 0 and earlier == head_start)

  stretches_are_known(draft, position, id)
}

proof fn stretches_leave_time_to_clear(
  draft: Draft,
  me: MovementId,
  them: MovementId,
  from: Size,
  to: Size,
) {
  spec stages = draft.junction.stages

  require max(from, to) < stages.size and not share_a_stage(draft.junction, me, them)
  require stages[from].members.has(me) and stages[to].members.has(them)

  claim draft.timeline.gap(from, to)
      - draft.stretches.later.at(from, me)
      - draft.stretches.earlier.at(previous(to, stages.size), them)
    >= (draft.junction.clearing(me, them) else 0)

  stretches_are_known(draft, from, me)
  stretches_are_known(draft, previous(to, stages.size), them)
  stretches_fit(draft, previous(to, stages.size), them)
  gaps_only_grow(draft.junction, draft.timeline, from, to)
  prove has_time_to_clear(draft.junction, draft.stretches, draft.timeline, from, to)
}

proof fn gaps_only_grow(junction: Junction, timeline: Timeline, from: Size, to: Size) {
  require has_plain_slots(junction, timeline) and max(from, to) < junction.stages.size
  claim timeline.gap(from, to) >= bare_gap(junction, from, to)

  // A gap that goes round the cycle's end has a part on each side of it.
  if from < to {
    slots_only_grow(junction, timeline, from, to - 1)
  } else {
    slots_only_grow(junction, timeline, from, junction.stages.size - 1)
    if to > 0 { slots_only_grow(junction, timeline, 0, to - 1) }
  }
}

proof fn slots_only_grow(junction: Junction, timeline: Timeline, first: Size, last: Size) {
  require has_plain_slots(junction, timeline) and first <= last < junction.stages.size
  claim timeline.slots[last].end() - timeline.slots[first].green_end()
    >= bare_start(junction, last + 1) - (bare_start(junction, first) + 5)

  if first < last { slots_only_grow(junction, timeline, first, last - 1) }
}

// Stretches only add green, so a timeline that keeps the rules without them keeps them with them.
proof fn stretches_keep_the_rules(plain: Draft, junction: Junction, stretches: Stretches) {
  spec stages = junction.stages

  require identical(plain.junction, junction.unstretched()) and are_stretches(stretches, junction)

  claim keeps_the_rules(junction, stretches, plain.timeline)

  prove every at in 0..stages.size {
    every id: MovementId {
      plain.stretches.later.at(at, id) == 0
        and plain.stretches.earlier.at(at, id) <= stretches.earlier.at(at, id)
        and plain.stretches.head_starts.at(at, id) == stretches.head_starts.at(at, id)
    }
  } by {
    head_starts_stay(plain, junction, stretches, at, id)
  }
}

// With the switch off there are only head starts, and switching it on keeps them.
proof fn head_starts_stay(
  plain: Draft,
  junction: Junction,
  stretches: Stretches,
  position: Size,
  id: MovementId,
) {
  require identical(plain.junction, junction.unstretched()) and are_stretches(stretches, junction)
  require position < junction.stages.size

  claim plain.stretches.later.at(position, id) == 0
  claim plain.stretches.head_starts.at(position, id) == stretches.head_starts.at(position, id)
  claim plain.stretches.earlier.at(position, id) <= stretches.earlier.at(position, id)

  stretches_fit(plain, position, id)
  stretches_are_known(plain, position, id)
  prove due_changeover(junction, position) == due_changeover(plain.junction, position)
  prove is_head_start(junction, position, id, stretches.head_starts.at(position, id))
  prove is_earliest_start(junction, stretches, position, id, stretches.earlier.at(position, id))
}

proof fn stretches_raise_no_load(plain: Draft, draft: Draft, limit: Int) {
  require identical(plain.junction, draft.junction.unstretched())
  require identical(plain.timeline, draft.timeline) and is_within(plain, limit) and limit >= 0
  claim is_within(draft, limit)

  (cycle, count) = (draft.timeline.length, draft.junction.stages.size)
  prove every id, movement in plain.junction.movements {
    green = draft.count_green(id, 0, cycle)
    green == 0 or carries(movement, green, cycle, limit)
  } by {
    stretches_add_green(plain, draft, id, count)
    greens_add_up(plain, id, count)
    greens_add_up(draft, id, count)
  }
}

proof fn stretches_add_green(plain: Draft, draft: Draft, id: MovementId, count: Size) {
  spec stages = draft.junction.stages
  spec without = sharing.green_before(stages, plain.stretches, draft.timeline, id, count)
  spec stretched = sharing.green_before(stages, draft.stretches, draft.timeline, id, count)

  require identical(plain.junction, draft.junction.unstretched()) and count <= stages.size

  claim stretched >= without >= 0
  claim without > 0 or every at in 0..count { not stages[at].members.has(id) }
  claim stretched == 0 or any at in 0..stages.size { stages[at].members.has(id) }

  if count > 0 {
    head_starts_stay(plain, draft.junction, draft.stretches, count - 1, id)
    stretches_add_green(plain, draft, id, count - 1)
  }
}
