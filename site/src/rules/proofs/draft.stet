part of draft

proof fn extra_green_is_known(draft: Draft, position: Size, id: MovementId) {
  spec extra = draft.extra

  require position < draft.junction.stages.size

  claim is_head_start(draft.junction, position, id, extra.head_starts.at(position, id))
  claim is_latest_end(draft.junction, extra.head_starts, position, id, extra.late_end(position, id))
  claim is_earliest_start(
    draft.junction,
    extra.head_starts,
    extra.stretches,
    position,
    id,
    extra.stretches.earlier.at(position, id),
  )
}

proof fn extra_green_fits(draft: Draft, position: Size, id: MovementId) {
  spec later = draft.extra.late_end(position, id)
  spec earlier = draft.extra.early_start(position, id)
  spec head_start = draft.extra.head_starts.at(position, id)
  spec slot = draft.timeline.slots[position]

  require position < draft.junction.stages.size

  claim later <= slot.changeover and head_start <= earlier <= max(head_start, slot.changeover)
  claim slot.end() - earlier > slot.start
  claim later == 0 or ends_in_changeover(draft.junction.stages, position, id)
  claim earlier == 0 or starts_in_changeover(draft.junction.stages, position, id)
  claim draft.junction.is_stretched or (later == 0 and earlier == head_start)

  extra_green_is_known(draft, position, id)
}

// A movement's green in the first few stages is as many seconds as it has up to their end.
proof fn greens_add_up(draft: Draft, id: MovementId, stages: Int) {
  require 0 <= stages <= draft.timeline.slots.size
  claim green_before(draft.junction.stages, draft.extra, draft.timeline, id, stages)
    == draft.count_green(
      id,
      0,
      if stages == 0 { 0 } else { draft.timeline.slots[stages - 1].end() },
    )

  if stages > 0 {
    greens_add_up(draft, id, stages - 1)
    slot = draft.timeline.slots[stages - 1]
    is_member = draft.junction.stages[stages - 1].members.has(id)
    is_in_next = draft.junction.stages[next(stages - 1, draft.junction.stages.size)].members.has(id)
    extra_green_fits(draft, stages - 1, id)
    ended = slot.green_end() + draft.extra.late_end(stages - 1, id)
    begun = slot.end() - draft.extra.early_start(stages - 1, id)
    prove every second in slot.start..slot.end() {
      draft.is_green(id, second) == draft.is_green_in(stages - 1, id, second)
    }

    count_span(draft, id, slot.start, min(ended, begun), is_member)
    count_span(draft, id, min(ended, begun), begun, is_member and is_in_next)
    count_span(draft, id, begun, slot.end(), is_in_next)
  }
}

proof fn count_span(draft: Draft, id: MovementId, from: Int, to: Int, is_green: Bool) {
  require 0 <= from <= to <= draft.timeline.length
  require every second in from..to { draft.is_green(id, second) == is_green }
  claim draft.count_green(id, 0, to)
    == draft.count_green(id, 0, from) + (if is_green { to - from } else { 0 })

  if from < to { count_span(draft, id, from, to - 1, is_green) }
}

proof fn minimums_keep_the_rules(junction: Junction, extra: ExtraGreen, timeline: Timeline) {
  require is_faultless(junction) and meets_minimums(junction, extra, timeline)
  require is_extra_green(extra, junction)
  claim keeps_the_rules(junction, extra, timeline)

  prove every from in 0..junction.stages.size {
    every to in 0..junction.stages.size { has_time_to_clear(junction, extra, timeline, from, to) }
  } by {
    minimums_leave_time_to_clear(junction, extra, timeline, from, to)
  }

  prove every at, slot in timeline.slots {
    every id, _ in junction.movements { slot.end() - extra.head_starts.at(at, id) > slot.start }
  } by {
    run = Run { first: at, last: at }
    prove timeline.duration(run) >= least_duration(junction, extra, run)
  }
}

proof fn rules_meet_minimums(junction: Junction, extra: ExtraGreen, timeline: Timeline) {
  require keeps_the_rules(junction, extra, timeline)
  claim meets_minimums(junction, extra, timeline)

  count = junction.stages.size
  prove every run: Run {
    if run.first < count and run.last < count {
      timeline.duration(run) >= least_duration(junction, extra, run)
    }
  } by {
    rules_meet_minimum(junction, extra, timeline, run)
  }
}

proof fn rules_meet_minimum(junction: Junction, extra: ExtraGreen, timeline: Timeline, run: Run) {
  spec count = junction.stages.size

  require keeps_the_rules(junction, extra, timeline) and max(run.first, run.last) < count

  claim timeline.duration(run) >= least_duration(junction, extra, run)

  prove has_time_to_clear(
    junction,
    extra,
    timeline,
    previous(run.first, count),
    next(run.last, count),
  )
  prove previous(next(run.last, count), count) == run.last
}

// Neighbors are kept apart by their changeover, and any other two stages by the run between them.
proof fn minimums_leave_time_to_clear(
  junction: Junction,
  extra: ExtraGreen,
  timeline: Timeline,
  from: Size,
  to: Size,
) {
  require is_faultless(junction) and meets_minimums(junction, extra, timeline)
  require is_extra_green(extra, junction)
  require max(from, to) < junction.stages.size
  claim has_time_to_clear(junction, extra, timeline, from, to)

  count = junction.stages.size
  if from != to and to != next(from, count) {
    between = Run { first: next(from, count), last: previous(to, count) }
    prove timeline.duration(between) >= least_duration(junction, extra, between)
  } else {
    prove every id: MovementId {
      is_head_start(junction, from, id, extra.head_starts.at(from, id))
    }
  }
}

proof fn minimums_cover_each_stage(junction: Junction, extra: ExtraGreen, wanted: [Minimum]) {
  require are_minimums(wanted, junction, extra)
  claim covers_each_stage(wanted, junction.stages.size)

  prove every at in 0..junction.stages.size {
    run = Run { first: at, last: at }
    wanted.has(Minimum { run, seconds: least_duration(junction, extra, run) })
  }
}

proof fn replacing_meets_minimums(
  junction: Junction,
  extra: ExtraGreen,
  wanted: [Minimum],
  timeline: Timeline,
  other: Timeline,
) {
  require are_minimums(wanted, junction, extra) and has_plain_slots(junction, timeline)
  claim can_replace(other, timeline, wanted) == meets_minimums(junction, extra, other)

  if can_replace(other, timeline, wanted) {
    prove every at, slot in other.slots {
      other.duration(Run { first: at, last: at }) >= shortest_green and slot.green >= shortest_green
    }
  }
}
