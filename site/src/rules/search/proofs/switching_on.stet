// These show that a split that was found with the switch off is no worse with it on.
part of planning

// Stretches only add green, so a timeline that keeps the rules without them keeps them with them.
proof fn stretches_keep_the_rules(unstretched: Draft, junction: Junction, extra: ExtraGreen) {
  spec stages = junction.stages

  require identical(unstretched.junction, junction.unstretched())
    and is_extra_green(extra, junction)

  claim keeps_the_rules(junction, extra, unstretched.timeline)

  prove every at in 0..stages.size {
    every id: MovementId {
      unstretched.extra.late_end(at, id) == 0
        and unstretched.extra.early_start(at, id) <= extra.early_start(at, id)
        and unstretched.extra.head_starts.at(at, id) == extra.head_starts.at(at, id)
    }
  } by {
    head_starts_stay(unstretched, junction, extra, at, id)
  }
}

// With the switch off there are only head starts, and switching it on keeps them.
proof fn head_starts_stay(
  unstretched: Draft,
  junction: Junction,
  extra: ExtraGreen,
  position: Size,
  id: MovementId,
) {
  require identical(unstretched.junction, junction.unstretched())
    and is_extra_green(extra, junction)
  require position < junction.stages.size

  claim unstretched.extra.late_end(position, id) == 0
  claim unstretched.extra.head_starts.at(position, id) == extra.head_starts.at(position, id)
  claim unstretched.extra.early_start(position, id) <= extra.early_start(position, id)

  extra_green_fits(unstretched, position, id)
  extra_green_is_known(unstretched, position, id)
  prove due_changeover(junction, position) == due_changeover(unstretched.junction, position)
  prove is_head_start(junction, position, id, extra.head_starts.at(position, id))
  prove is_earliest_start(
    junction,
    extra.head_starts,
    extra.stretches,
    position,
    id,
    extra.stretches.earlier.at(position, id),
  )
}

proof fn stretches_raise_no_load(unstretched: Draft, draft: Draft, limit: Int) {
  require identical(unstretched.junction, draft.junction.unstretched())
  require identical(unstretched.timeline, draft.timeline)
    and is_within(unstretched, limit)
    and limit >= 0
  claim is_within(draft, limit)

  (cycle, count) = (draft.timeline.length, draft.junction.stages.size)
  prove every id, movement in unstretched.junction.movements {
    green = draft.count_green(id, 0, cycle)
    green == 0 or carries(movement, green, cycle, limit)
  } by {
    stretches_add_green(unstretched, draft, id, count)
    greens_add_up(unstretched, id, count)
    greens_add_up(draft, id, count)
  }
}

proof fn stretches_add_green(unstretched: Draft, draft: Draft, id: MovementId, count: Size) {
  spec stages = draft.junction.stages
  spec without = green_before(stages, unstretched.extra, draft.timeline, id, count)
  spec stretched = green_before(stages, draft.extra, draft.timeline, id, count)

  require identical(unstretched.junction, draft.junction.unstretched()) and count <= stages.size

  claim stretched >= without >= 0
  claim without > 0 or every at in 0..count { not stages[at].members.has(id) }
  claim stretched == 0 or any at in 0..stages.size { stages[at].members.has(id) }

  if count > 0 {
    head_starts_stay(unstretched, draft.junction, draft.extra, count - 1, id)
    stretches_add_green(unstretched, draft, id, count - 1)
  }
}
