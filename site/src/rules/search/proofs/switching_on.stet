// These show that a split that was found with the switch off is no worse with it on.
part of planning

// Stretches only add green, so a timeline that keeps the rules without them keeps them with them.
proof fn stretches_keep_the_rules(plain: Draft, junction: Junction, extra: ExtraGreen) {
  spec stages = junction.stages

  require identical(plain.junction, junction.unstretched()) and is_extra_green(extra, junction)

  claim keeps_the_rules(junction, extra, plain.timeline)

  prove every at in 0..stages.size {
    every id: MovementId {
      plain.extra.late_end(at, id) == 0
        and plain.extra.early_start(at, id) <= extra.early_start(at, id)
        and plain.extra.head_starts.at(at, id) == extra.head_starts.at(at, id)
    }
  } by {
    head_starts_stay(plain, junction, extra, at, id)
  }
}

// With the switch off there are only head starts, and switching it on keeps them.
proof fn head_starts_stay(
  plain: Draft,
  junction: Junction,
  extra: ExtraGreen,
  position: Size,
  id: MovementId,
) {
  require identical(plain.junction, junction.unstretched()) and is_extra_green(extra, junction)
  require position < junction.stages.size

  claim plain.extra.late_end(position, id) == 0
  claim plain.extra.head_starts.at(position, id) == extra.head_starts.at(position, id)
  claim plain.extra.early_start(position, id) <= extra.early_start(position, id)

  extra_green_fits(plain, position, id)
  extra_green_is_known(plain, position, id)
  prove due_changeover(junction, position) == due_changeover(plain.junction, position)
  prove is_head_start(junction, position, id, extra.head_starts.at(position, id))
  prove is_earliest_start(
    junction,
    extra.head_starts,
    extra.stretches,
    position,
    id,
    extra.stretches.earlier.at(position, id),
  )
}

proof fn stretches_raise_no_load(plain: Draft, draft: Draft, limit: Int) {
  require identical(plain.junction, draft.junction.unstretched())
  require identical(plain.timeline, draft.timeline) and is_within(plain, limit) and limit >= 0
  claim is_within(draft, limit)

  (cycle, count) = (draft.timeline.length, draft.junction.stages.size)
  prove every id, movement in plain.junction.movements {
    green = draft.count_green(id, 0, cycle)
    green == 0 or carries(movement, green, cycle, limit)
  } by {
    stretches_add_green(plain, draft, id, count)
    greens_add_up(plain, id, count)
    greens_add_up(draft, id, count)
  }
}

proof fn stretches_add_green(plain: Draft, draft: Draft, id: MovementId, count: Size) {
  spec stages = draft.junction.stages
  spec without = green_before(stages, plain.extra, draft.timeline, id, count)
  spec stretched = green_before(stages, draft.extra, draft.timeline, id, count)

  require identical(plain.junction, draft.junction.unstretched()) and count <= stages.size

  claim stretched >= without >= 0
  claim without > 0 or every at in 0..count { not stages[at].members.has(id) }
  claim stretched == 0 or any at in 0..stages.size { stages[at].members.has(id) }

  if count > 0 {
    head_starts_stay(plain, draft.junction, draft.extra, count - 1, id)
    stretches_add_green(plain, draft, id, count - 1)
  }
}
