// These show that a limit on load is just a set of minimums, if no movement has two greens.
part of planning

proof fn raising_keeps_minimums(
  draft: Draft,
  least: [Minimum],
  wanted: [Minimum],
  limit: Int,
  timeline: Timeline,
) {
  require are_minimums(least, draft.junction, draft.extra)
    and are_raised(wanted, least, draft, limit)
  claim covers_each_stage(wanted, draft.timeline.slots.size)
  claim if can_replace(timeline, draft.timeline, wanted) {
    meets_minimums(draft.junction, draft.extra, timeline)
  }

  minimums_cover_each_stage(draft.junction, draft.extra, least)
  replacing_meets_minimums(draft.junction, draft.extra, least, draft.timeline, timeline)
}

proof fn lower_loads_meet_minimums(draft: Draft, least: [Minimum], wanted: [Minimum], limit: Int) {
  require are_minimums(least, draft.junction, draft.extra)
    and are_raised(wanted, least, draft, limit)
  require limit > 0
  claim every rival: Draft {
    if has_single_greens(draft.junction.stages)
        and is_split_of(rival, draft)
        and is_within(rival, limit) {
      can_replace(rival.timeline, draft.timeline, wanted)
    }
  } by {
    rules_meet_minimums(rival.junction, rival.extra, rival.timeline)
    prove every at in 0..least.size {
      rival.timeline.duration(least[at].run) >= wanted[at].seconds
    } by {
      lower_load_meets_minimum(draft, least[at], wanted[at], limit, rival)
    }
  }
}

proof fn lower_load_meets_minimum(
  draft: Draft,
  before: Minimum,
  after: Minimum,
  limit: Int,
  rival: Draft,
) {
  require is_raised(after, before, draft, limit) and has_single_greens(draft.junction.stages)
  require is_split_of(rival, draft) and limit > 0 and is_within(rival, limit)
  require rival.timeline.duration(before.run) >= before.seconds
  claim rival.timeline.duration(before.run) >= after.seconds

  cycle = draft.timeline.length
  prove every id, movement in draft.junction.movements {
    green = draft.count_green(id, 0, cycle) - draft.timeline.duration(before.run) + after.seconds
    if is_whole_green(draft.junction.stages, id, before.run)
        and not carries(movement, green - 1, cycle, limit) {
      rival.timeline.duration(before.run) >= after.seconds
    }
  } by {
    one_green_is_its_run(draft, id, before.run)
    one_green_is_its_run(rival, id, before.run)
    gained = draft.extra.around(id, before.run, draft.junction.stages.size)
    more_green_carries(
      movement,
      rival.timeline.duration(before.run) + gained,
      after.seconds - 1 + gained,
      cycle,
      limit,
    )
  }
}

// No split helps a movement that's always green, so this needs the limit to be within reach.
proof fn minimums_give_lower_loads(
  draft: Draft,
  least: [Minimum],
  wanted: [Minimum],
  limit: Int,
  other: Draft,
) {
  require are_minimums(least, draft.junction, draft.extra)
    and are_raised(wanted, least, draft, limit)
  require is_split_of(other, draft) and can_replace(other.timeline, draft.timeline, wanted)
  require limit > 0

  spec stages = draft.junction.stages
  claim if has_single_greens(stages) and can_reach(draft, limit) { is_within(other, limit) }

  cycle = draft.timeline.length
  prove every id, movement in draft.junction.movements {
    green = other.count_green(id, 0, cycle)
    if has_single_greens(stages) and can_reach(draft, limit) {
      green == 0 or carries(movement, green, cycle, limit)
    }
  } by {
    if first_green(stages, id, 0) is some(run) {
      minimum = Minimum { run, seconds: least_duration(draft.junction, draft.extra, run) }
      prove least.has(minimum)
      if least.find(minimum) is some(at) {
        prove is_raised(wanted[at], least[at], draft, limit)
        one_green_is_its_run(draft, id, run)
        one_green_is_its_run(other, id, run)
      }
    } else {
      prove every rival: Draft {
        if is_split_of(rival, draft) {
          rival.count_green(id, 0, cycle) == other.count_green(id, 0, cycle)
        }
      } by {
        steady_signals_stay(other, rival, id)
      }
    }
  }
}

// Any demand is a load of at least 1%, however much green it gets.
proof fn no_split_removes_a_load(draft: Draft, limit: Int) {
  claim every rival: Draft {
    if has_single_greens(draft.junction.stages)
        and is_split_of(rival, draft)
        and limit <= 0
        and is_within(rival, limit) {
      is_within(draft, limit)
    }
  } by {
    cycle = draft.timeline.length
    prove every id, movement in draft.junction.movements {
      green = draft.count_green(id, 0, cycle)
      green == 0 or carries(movement, green, cycle, limit)
    } by {
      if first_green(draft.junction.stages, id, 0) is some(run) {
        one_green_is_its_run(rival, id, run)
      } else {
        steady_signals_stay(draft, rival, id)
      }
    }
  }
}

proof fn looser_limits_hold(draft: Draft, limit: Int, looser: Int) {
  claim if is_within(draft, limit) and looser >= limit { is_within(draft, looser) }
}

proof fn more_green_carries(movement: Movement, green: Int, more: Int, cycle: Int, limit: Int) {
  require limit >= 0
  claim if carries(movement, green, cycle, limit) and more >= green {
    carries(movement, more, cycle, limit)
  }
}

// Finds the first green that a movement begins, looking from one position on.
spec fn first_green(stages: [Stage], id: MovementId, from: Size) -> Run? {
  decreases stages.size - from
  claim if result is some(run) {
    max(run.first, run.last) < stages.size and is_whole_green(stages, id, run)
  } else {
    every at in from..stages.size { not starts_with_stage(stages, at, id) }
  }

  if from >= stages.size { return none }
  if not starts_with_stage(stages, from, id) { return first_green(stages, id, from + 1) }
  Run { first: from, last: last_of_green(stages, id, Run { first: from, last: from }) }
}

proof fn one_green_is_its_run(draft: Draft, id: MovementId, run: Run) {
  require has_single_greens(draft.junction.stages)
  require max(run.first, run.last) < draft.junction.stages.size
  require is_whole_green(draft.junction.stages, id, run)
  claim draft.count_green(id, 0, draft.timeline.length)
    == draft.timeline.duration(run) + draft.extra.around(id, run, draft.junction.stages.size)
  claim draft.timeline.duration(run) > 0

  stages = draft.junction.stages
  prove every at in 0..stages.size { stages[at].members.has(id) == run.has(at) } by {
    red_outside_the_run(stages, id, run, at)
  }

  run_adds_up(draft, id, run, stages.size)
  greens_add_up(draft, id, stages.size)
}

proof fn red_outside_the_run(stages: [Stage], id: MovementId, run: Run, at: Size) {
  require has_single_greens(stages) and max(at, max(run.first, run.last)) < stages.size
  require is_whole_green(stages, id, run)
  decreases if at > run.last { Int(at) } else { at + stages.size }
  claim run.has(at) or not stages[at].members.has(id)

  if not run.has(at) and at != next(run.last, stages.size) {
    red_outside_the_run(stages, id, run, previous(at, stages.size))
  }
}

// This is a run's green in the first few stages, whether or not it goes round the cycle's end.
proof fn run_adds_up(draft: Draft, id: MovementId, run: Run, count: Size) {
  spec stages = draft.junction.stages
  spec slots = draft.timeline.slots
  spec before = previous(run.first, stages.size)

  require max(run.first, run.last) < stages.size and 0 < count <= stages.size
  require not run.has(next(run.last, stages.size))
  require every at in 0..stages.size { stages[at].members.has(id) == run.has(at) }

  claim green_before(stages, draft.extra, draft.timeline, id, count)
    == (if count > run.last { slots[run.last].green_end() } else { slots[count - 1].end() })
      - (if count > run.first { Int(slots[run.first].start) } else { slots[count - 1].end() })
      + (if run.first <= run.last { 0 } else { slots[count - 1].end() })
      + (if count > run.last { draft.extra.late_end(run.last, id) } else { 0 })
      + (if count > before { draft.extra.early_start(before, id) } else { 0 })

  if count > 1 { run_adds_up(draft, id, run, count - 1) }
}

// A movement that never turns green is always green or always red, whatever the split.
proof fn steady_signals_stay(draft: Draft, other: Draft, id: MovementId) {
  spec stages = draft.junction.stages

  require is_split_of(other, draft)
  require every at in 0..stages.size { not starts_with_stage(stages, at, id) }

  claim other.count_green(id, 0, draft.timeline.length)
    == draft.count_green(id, 0, draft.timeline.length)

  prove every at in 0..stages.size { stages[at].members.has(id) == stages[0].members.has(id) } by {
    green_reaches_back(stages, id, 0, at)
  }

  steady_adds_up(draft, id, stages.size)
  steady_adds_up(other, id, stages.size)
  greens_add_up(draft, id, stages.size)
  greens_add_up(other, id, stages.size)
}

proof fn green_reaches_back(stages: [Stage], id: MovementId, earlier: Size, later: Size) {
  require earlier <= later < stages.size
  require every at in 0..stages.size { not starts_with_stage(stages, at, id) }
  claim stages[earlier].members.has(id) or not stages[later].members.has(id)

  if earlier < later { green_reaches_back(stages, id, earlier, later - 1) }
}

proof fn steady_adds_up(draft: Draft, id: MovementId, count: Size) {
  spec stages = draft.junction.stages

  require 0 < count <= stages.size
  require every at in 0..stages.size { stages[at].members.has(id) == stages[0].members.has(id) }

  claim green_before(stages, draft.extra, draft.timeline, id, count)
    == (if stages[0].members.has(id) { draft.timeline.slots[count - 1].end() } else { 0 })

  if count > 1 { steady_adds_up(draft, id, count - 1) }
}
