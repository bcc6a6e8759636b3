// These show that a timeline keeps a draft's rules just if it meets the minimums.
part of planning

proof fn minimums_keep_the_rules(junction: Junction, extra: ExtraGreen, timeline: Timeline) {
  require is_faultless(junction) and meets_minimums(junction, extra, timeline)
  require is_extra_green(extra, junction)
  claim keeps_the_rules(junction, extra, timeline)

  prove every from in 0..junction.stages.size {
    every to in 0..junction.stages.size { has_time_to_clear(junction, extra, timeline, from, to) }
  } by {
    minimums_leave_time_to_clear(junction, extra, timeline, from, to)
  }

  prove every at, slot in timeline.slots {
    every id, _ in junction.movements { slot.end() - extra.head_starts.at(at, id) > slot.start }
  } by {
    run = Run { first: at, last: at }
    prove timeline.duration(run) >= least_duration(junction, extra, run)
  }
}

proof fn rules_meet_minimums(junction: Junction, extra: ExtraGreen, timeline: Timeline) {
  require keeps_the_rules(junction, extra, timeline)
  claim meets_minimums(junction, extra, timeline)

  count = junction.stages.size
  prove every run: Run {
    if run.first < count and run.last < count {
      timeline.duration(run) >= least_duration(junction, extra, run)
    }
  } by {
    rules_meet_minimum(junction, extra, timeline, run)
  }
}

proof fn rules_meet_minimum(junction: Junction, extra: ExtraGreen, timeline: Timeline, run: Run) {
  spec count = junction.stages.size

  require keeps_the_rules(junction, extra, timeline) and max(run.first, run.last) < count

  claim timeline.duration(run) >= least_duration(junction, extra, run)

  prove has_time_to_clear(
    junction,
    extra,
    timeline,
    previous(run.first, count),
    next(run.last, count),
  )
  prove previous(next(run.last, count), count) == run.last
}

// Neighbors are kept apart by their changeover, and any other two stages by the run between them.
proof fn minimums_leave_time_to_clear(
  junction: Junction,
  extra: ExtraGreen,
  timeline: Timeline,
  from: Size,
  to: Size,
) {
  require is_faultless(junction) and meets_minimums(junction, extra, timeline)
  require is_extra_green(extra, junction)
  require max(from, to) < junction.stages.size
  claim has_time_to_clear(junction, extra, timeline, from, to)

  count = junction.stages.size
  if from != to and to != next(from, count) {
    between = Run { first: next(from, count), last: previous(to, count) }
    prove timeline.duration(between) >= least_duration(junction, extra, between)
  } else {
    prove every id: MovementId {
      is_head_start(junction, from, id, extra.head_starts.at(from, id))
    }
  }
}

proof fn minimums_cover_each_stage(junction: Junction, extra: ExtraGreen, wanted: [Minimum]) {
  require are_minimums(wanted, junction, extra)
  claim covers_each_stage(wanted, junction.stages.size)

  prove every at in 0..junction.stages.size {
    run = Run { first: at, last: at }
    wanted.has(Minimum { run, seconds: least_duration(junction, extra, run) })
  }
}

proof fn replacing_meets_minimums(
  junction: Junction,
  extra: ExtraGreen,
  wanted: [Minimum],
  timeline: Timeline,
  other: Timeline,
) {
  require are_minimums(wanted, junction, extra) and honors_slot_lengths(junction, timeline)
  claim can_replace(other, timeline, wanted) == meets_minimums(junction, extra, other)

  if can_replace(other, timeline, wanted) {
    prove every at, slot in other.slots {
      other.duration(Run { first: at, last: at }) >= shortest_green and slot.green >= shortest_green
    }
  }
}
