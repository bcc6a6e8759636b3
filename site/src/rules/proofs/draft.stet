part of draft

// A movement's green in the first few stages is as many seconds as it has up to their end.
proof fn greens_add_up(draft: Draft, id: MovementId, stages: Int) {
  require 0 <= stages <= draft.timeline.slots.size
  claim green_before(draft.junction.stages, draft.extra, draft.timeline, id, stages)
    == draft.count_green(
      id,
      0,
      if stages == 0 { 0 } else { draft.timeline.slots[stages - 1].end() },
    )

  if stages > 0 {
    greens_add_up(draft, id, stages - 1)
    slot = draft.timeline.slots[stages - 1]
    is_member = draft.junction.stages[stages - 1].members.has(id)
    is_in_next = draft.junction.stages[next(stages - 1, draft.junction.stages.size)].members.has(id)
    extra_green_fits(draft, stages - 1, id)
    ended = slot.green_end() + draft.extra.late_end(stages - 1, id)
    begun = slot.end() - draft.extra.early_start(stages - 1, id)
    prove every second in slot.start..slot.end() {
      draft.is_green(id, second) == draft.is_green_in(stages - 1, id, second)
    }

    count_span(draft, id, slot.start, min(ended, begun), is_member)
    count_span(draft, id, min(ended, begun), begun, is_member and is_in_next)
    count_span(draft, id, begun, slot.end(), is_in_next)
  }
}

proof fn count_span(draft: Draft, id: MovementId, from: Int, to: Int, is_green: Bool) {
  require 0 <= from <= to <= draft.timeline.length
  require every second in from..to { draft.is_green(id, second) == is_green }
  claim draft.count_green(id, 0, to)
    == draft.count_green(id, 0, from) + (if is_green { to - from } else { 0 })

  if from < to { count_span(draft, id, from, to - 1, is_green) }
}

// Finds the slot that has a second, looking from one position on.
spec fn stage_at(timeline: Timeline, second: Int, from: Size) -> Size {
  require from < timeline.slots.size and timeline.slots[from].start <= second < timeline.length
  decreases timeline.slots.size - from
  claim result < timeline.slots.size
    and timeline.slots[result].start <= second < timeline.slots[result].end()

  if second < timeline.slots[from].end() { from } else { stage_at(timeline, second, from + 1) }
}

proof fn greens_start_with_a_stage(
  draft: Draft,
  id: MovementId,
  second: Int,
  position: Size,
  first: Size,
) {
  spec stages = draft.junction.stages

  require position < draft.timeline.slots.size and draft.turns_green(id, second)
  require draft.timeline.slots[position].start <= second < draft.timeline.slots[position].end()
  require first
    == if stages[position].members.has(id) { position } else { next(position, stages.size) }

  claim second == start_of_green(draft, id, first)
  claim stages[first].members.has(id) and not stages[previous(first, stages.size)].members.has(id)

  before = previous(position, stages.size)
  extra_green_fits(draft, position, id)
  extra_green_fits(draft, before, id)
  prove draft.is_green_in(position, id, second)
  prove not draft.is_green_in(position, id, second - 1)
  if stages[position].members.has(id) {
    prove second == draft.timeline.slots[position].start
    prove not draft.is_green_in(before, id, draft.timeline.slots[before].end() - 1)
  }
}

// A green that starts earlier than the first stage does so at the end of the cycle.
spec fn start_of_green(draft: Draft, id: MovementId, first: Size) -> Int {
  require first < draft.timeline.slots.size

  second = draft.timeline.slots[first].start
    - draft.extra.early_start(previous(first, draft.timeline.slots.size), id)
  if second < 0 { second + draft.timeline.length } else { second }
}

// Follows a movement's green from the stages that it begins with to the last that it has.
spec fn last_of_green(stages: [Stage], id: MovementId, begun: Run) -> Size {
  require begun.first < stages.size and begun.last < stages.size
  require not stages[previous(begun.first, stages.size)].members.has(id)
  require every at in 0..stages.size { not begun.has(at) or stages[at].members.has(id) }
  decreases Int(begun.first)
    - begun.last
    + (if begun.first <= begun.last { stages.size } else { 0 })
  claim result < stages.size
    and is_whole_green(stages, id, Run { first: begun.first, last: result })

  after = next(begun.last, stages.size)
  if not stages[after].members.has(id) { return begun.last }
  last_of_green(stages, id, Run { first: begun.first, last: after })
}

proof fn runs_are_green(draft: Draft, id: MovementId, run: Run, start: Int, later: Int) {
  spec count = draft.timeline.slots.size
  spec cycle = draft.timeline.length

  require run.first < count and run.last < count and is_whole_green(draft.junction.stages, id, run)
  require start == start_of_green(draft, id, run.first)
  require 0 <= later < draft.timeline.duration(run) + draft.extra.around(id, run, count)

  claim draft.is_green(id, (start + later) % cycle)

  extra_green_fits(draft, previous(run.first, count), id)
  extra_green_fits(draft, run.last, id)
  prove 0 <= start < cycle and later < cycle
  second = if start + later < cycle { start + later } else { start + later - cycle }
  prove second == (start + later) % cycle
  position = stage_at(draft.timeline, second, 0)
  prove draft.is_green_in(position, id, second)
}

proof fn minimums_keep_the_rules(junction: Junction, extra: ExtraGreen, timeline: Timeline) {
  require is_faultless(junction) and meets_minimums(junction, extra, timeline)
  require is_extra_green(extra, junction)
  claim keeps_the_rules(junction, extra, timeline)

  prove every from in 0..junction.stages.size {
    every to in 0..junction.stages.size { has_time_to_clear(junction, extra, timeline, from, to) }
  } by {
    minimums_leave_time_to_clear(junction, extra, timeline, from, to)
  }

  prove every at, slot in timeline.slots {
    every id, _ in junction.movements { slot.end() - extra.head_starts.at(at, id) > slot.start }
  } by {
    run = Run { first: at, last: at }
    prove timeline.duration(run) >= least_duration(junction, extra, run)
  }
}

proof fn rules_meet_minimums(junction: Junction, extra: ExtraGreen, timeline: Timeline) {
  require keeps_the_rules(junction, extra, timeline)
  claim meets_minimums(junction, extra, timeline)

  count = junction.stages.size
  prove every run: Run {
    if run.first < count and run.last < count {
      timeline.duration(run) >= least_duration(junction, extra, run)
    }
  } by {
    rules_meet_minimum(junction, extra, timeline, run)
  }
}

proof fn rules_meet_minimum(junction: Junction, extra: ExtraGreen, timeline: Timeline, run: Run) {
  spec count = junction.stages.size

  require keeps_the_rules(junction, extra, timeline) and max(run.first, run.last) < count

  claim timeline.duration(run) >= least_duration(junction, extra, run)

  prove has_time_to_clear(
    junction,
    extra,
    timeline,
    previous(run.first, count),
    next(run.last, count),
  )
  prove previous(next(run.last, count), count) == run.last
}

// Neighbors are kept apart by their changeover, and any other two stages by the run between them.
proof fn minimums_leave_time_to_clear(
  junction: Junction,
  extra: ExtraGreen,
  timeline: Timeline,
  from: Size,
  to: Size,
) {
  require is_faultless(junction) and meets_minimums(junction, extra, timeline)
  require is_extra_green(extra, junction)
  require max(from, to) < junction.stages.size
  claim has_time_to_clear(junction, extra, timeline, from, to)

  count = junction.stages.size
  if from != to and to != next(from, count) {
    between = Run { first: next(from, count), last: previous(to, count) }
    prove timeline.duration(between) >= least_duration(junction, extra, between)
  } else {
    prove every id: MovementId {
      is_head_start(junction, from, id, extra.head_starts.at(from, id))
    }
  }
}

proof fn minimums_cover_each_stage(junction: Junction, extra: ExtraGreen, wanted: [Minimum]) {
  require are_minimums(wanted, junction, extra)
  claim covers_each_stage(wanted, junction.stages.size)

  prove every at in 0..junction.stages.size {
    run = Run { first: at, last: at }
    wanted.has(Minimum { run, seconds: least_duration(junction, extra, run) })
  }
}

proof fn replacing_meets_minimums(
  junction: Junction,
  extra: ExtraGreen,
  wanted: [Minimum],
  timeline: Timeline,
  other: Timeline,
) {
  require are_minimums(wanted, junction, extra) and has_plain_slots(junction, timeline)
  claim can_replace(other, timeline, wanted) == meets_minimums(junction, extra, other)

  if can_replace(other, timeline, wanted) {
    prove every at, slot in other.slots {
      other.duration(Run { first: at, last: at }) >= shortest_green and slot.green >= shortest_green
    }
  }
}

// A green that's in the next stage ends with that one or later, which has the time to clear.
proof fn slots_leave_time_to_clear(
  draft: Draft,
  me: MovementId,
  them: MovementId,
  mine: Int,
  theirs: Int,
  from: Size,
  to: Size,
) {
  spec stages = draft.junction.stages

  require max(from, to) < stages.size and not share_a_stage(draft.junction, me, them)
  require draft.is_green_in(from, me, mine) and draft.is_green_in(to, them, theirs)

  claim mine != theirs
  claim theirs + (if mine < theirs { 0 } else { draft.timeline.length })
    >= mine + 1 + (draft.junction.clearing(me, them) else 0)

  (after_from, after_to) = (next(from, stages.size), next(to, stages.size))
  extra_green_fits(draft, from, me)
  extra_green_fits(draft, to, them)
  ending = if stages[after_from].members.has(me) { after_from } else { from }
  starting = if stages[to].members.has(them) { to } else { after_to }
  extra_green_leaves_time_to_clear(draft, me, them, ending, starting)

  // In one changeover, the green that ends is over before the other starts.
  if from == to and stages[from].members.has(them) {
    extra_green_leaves_time_to_clear(draft, them, me, from, after_from)
  }
}
