part of draft

// These show that stretches that were worked out for stages of 5 s suit any timeline.

proof fn extra_green_is_known(draft: Draft, position: Size, id: MovementId) {
  spec extra = draft.extra

  require position < draft.junction.stages.size

  claim is_head_start(draft.junction, position, id, extra.head_starts.at(position, id))
  claim is_latest_end(draft.junction, extra.head_starts, position, id, extra.late_end(position, id))
  claim is_earliest_start(
    draft.junction,
    extra.head_starts,
    extra.stretches,
    position,
    id,
    extra.stretches.earlier.at(position, id),
  )
}

proof fn extra_green_fits(draft: Draft, position: Size, id: MovementId) {
  spec later = draft.extra.late_end(position, id)
  spec earlier = draft.extra.early_start(position, id)
  spec head_start = draft.extra.head_starts.at(position, id)
  spec slot = draft.timeline.slots[position]

  require position < draft.junction.stages.size

  claim later <= slot.changeover and head_start <= earlier <= max(head_start, slot.changeover)
  claim slot.end() - earlier > slot.start
  claim later == 0 or ends_in_changeover(draft.junction.stages, position, id)
  claim earlier == 0 or starts_in_changeover(draft.junction.stages, position, id)
  claim draft.junction.is_stretched or (later == 0 and earlier == head_start)

  extra_green_is_known(draft, position, id)
}

proof fn extra_green_leaves_time_to_clear(
  draft: Draft,
  me: MovementId,
  them: MovementId,
  from: Size,
  to: Size,
) {
  spec stages = draft.junction.stages

  require max(from, to) < stages.size and not share_a_stage(draft.junction, me, them)
  require stages[from].members.has(me) and stages[to].members.has(them)

  claim draft.timeline.gap(from, to)
      - draft.extra.late_end(from, me)
      - draft.extra.early_start(previous(to, stages.size), them)
    >= (draft.junction.clearing(me, them) else 0)

  extra_green_is_known(draft, from, me)
  extra_green_is_known(draft, previous(to, stages.size), them)
  extra_green_fits(draft, previous(to, stages.size), them)
  gaps_only_grow(draft.junction, draft.timeline, from, to)
  prove has_time_to_clear(draft.junction, draft.extra, draft.timeline, from, to)
}

proof fn gaps_only_grow(junction: Junction, timeline: Timeline, from: Size, to: Size) {
  require has_plain_slots(junction, timeline) and max(from, to) < junction.stages.size
  claim timeline.gap(from, to) >= bare_gap(junction, from, to)

  // A gap that goes round the cycle's end has a part on each side of it.
  if from < to {
    slots_only_grow(junction, timeline, from, to - 1)
  } else {
    slots_only_grow(junction, timeline, from, junction.stages.size - 1)
    if to > 0 { slots_only_grow(junction, timeline, 0, to - 1) }
  }
}

proof fn slots_only_grow(junction: Junction, timeline: Timeline, first: Size, last: Size) {
  require has_plain_slots(junction, timeline) and first <= last < junction.stages.size
  claim timeline.slots[last].end() - timeline.slots[first].green_end()
    >= bare_start(junction, last + 1) - (bare_start(junction, first) + 5)

  if first < last { slots_only_grow(junction, timeline, first, last - 1) }
}

// Stretches only add green, so a timeline that keeps the rules without them keeps them with them.
proof fn stretches_keep_the_rules(plain: Draft, junction: Junction, extra: ExtraGreen) {
  spec stages = junction.stages

  require identical(plain.junction, junction.unstretched()) and is_extra_green(extra, junction)

  claim keeps_the_rules(junction, extra, plain.timeline)

  prove every at in 0..stages.size {
    every id: MovementId {
      plain.extra.late_end(at, id) == 0
        and plain.extra.early_start(at, id) <= extra.early_start(at, id)
        and plain.extra.head_starts.at(at, id) == extra.head_starts.at(at, id)
    }
  } by {
    head_starts_stay(plain, junction, extra, at, id)
  }
}

// With the switch off there are only head starts, and switching it on keeps them.
proof fn head_starts_stay(
  plain: Draft,
  junction: Junction,
  extra: ExtraGreen,
  position: Size,
  id: MovementId,
) {
  require identical(plain.junction, junction.unstretched()) and is_extra_green(extra, junction)
  require position < junction.stages.size

  claim plain.extra.late_end(position, id) == 0
  claim plain.extra.head_starts.at(position, id) == extra.head_starts.at(position, id)
  claim plain.extra.early_start(position, id) <= extra.early_start(position, id)

  extra_green_fits(plain, position, id)
  extra_green_is_known(plain, position, id)
  prove due_changeover(junction, position) == due_changeover(plain.junction, position)
  prove is_head_start(junction, position, id, extra.head_starts.at(position, id))
  prove is_earliest_start(
    junction,
    extra.head_starts,
    extra.stretches,
    position,
    id,
    extra.stretches.earlier.at(position, id),
  )
}

proof fn stretches_raise_no_load(plain: Draft, draft: Draft, limit: Int) {
  require identical(plain.junction, draft.junction.unstretched())
  require identical(plain.timeline, draft.timeline) and is_within(plain, limit) and limit >= 0
  claim is_within(draft, limit)

  (cycle, count) = (draft.timeline.length, draft.junction.stages.size)
  prove every id, movement in plain.junction.movements {
    green = draft.count_green(id, 0, cycle)
    green == 0 or carries(movement, green, cycle, limit)
  } by {
    stretches_add_green(plain, draft, id, count)
    greens_add_up(plain, id, count)
    greens_add_up(draft, id, count)
  }
}

proof fn stretches_add_green(plain: Draft, draft: Draft, id: MovementId, count: Size) {
  spec stages = draft.junction.stages
  spec without = green_before(stages, plain.extra, draft.timeline, id, count)
  spec stretched = green_before(stages, draft.extra, draft.timeline, id, count)

  require identical(plain.junction, draft.junction.unstretched()) and count <= stages.size

  claim stretched >= without >= 0
  claim without > 0 or every at in 0..count { not stages[at].members.has(id) }
  claim stretched == 0 or any at in 0..stages.size { stages[at].members.has(id) }

  if count > 0 {
    head_starts_stay(plain, draft.junction, draft.extra, count - 1, id)
    stretches_add_green(plain, draft, id, count - 1)
  }
}
