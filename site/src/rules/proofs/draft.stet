part of draft

// A movement's green in the first few stages is as many seconds as it has up to their end.
proof fn greens_add_up(draft: Draft, id: MovementId, stages: Int) {
  require 0 <= stages <= draft.timeline.slots.size
  claim sharing.green_before(draft.junction.stages, draft.stretches, draft.timeline, id, stages)
    == draft.count_green(
      id,
      0,
      if stages == 0 { 0 } else { draft.timeline.slots[stages - 1].end() },
    )

  if stages > 0 {
    greens_add_up(draft, id, stages - 1)
    slot = draft.timeline.slots[stages - 1]
    is_member = draft.junction.stages[stages - 1].members.has(id)
    is_in_next = draft.junction.stages[next(stages - 1, draft.junction.stages.size)].members.has(id)
    count_stretch(draft, id, slot.start, slot.green_end(), is_member)
    count_stretch(draft, id, slot.green_end(), slot.end(), is_member and is_in_next)
  }
}

proof fn count_stretch(draft: Draft, id: MovementId, from: Int, to: Int, is_green: Bool) {
  require 0 <= from <= to <= draft.timeline.length
  require every second in from..to { draft.is_green(id, second) == is_green }
  claim draft.count_green(id, 0, to)
    == draft.count_green(id, 0, from) + (if is_green { to - from } else { 0 })

  if from < to { count_stretch(draft, id, from, to - 1, is_green) }
}

// Finds the slot that has a second, looking from one position on.
spec fn stage_at(timeline: Timeline, second: Int, from: Size) -> Size {
  require from < timeline.slots.size and timeline.slots[from].start <= second < timeline.length
  decreases timeline.slots.size - from
  claim result < timeline.slots.size
    and timeline.slots[result].start <= second < timeline.slots[result].end()

  if second < timeline.slots[from].end() { from } else { stage_at(timeline, second, from + 1) }
}

proof fn greens_start_with_a_stage(draft: Draft, id: MovementId, second: Int, position: Size) {
  require position < draft.timeline.slots.size and draft.turns_green(id, second)
  require draft.timeline.slots[position].start <= second < draft.timeline.slots[position].end()

  spec stages = draft.junction.stages
  claim second == draft.timeline.slots[position].start
  claim stages[position].members.has(id)
    and not stages[previous(position, stages.size)].members.has(id)

  prove draft.is_green_in(position, id, second)
  prove not draft.is_green_in(position, id, second - 1)
  before = previous(position, stages.size)
  prove not draft.is_green_in(before, id, draft.timeline.slots[before].end() - 1)
}

// Follows a movement's green from the stages that it begins with to the last that it has.
spec fn last_of_green(stages: [Stage], id: MovementId, begun: Run) -> Size {
  require begun.first < stages.size and begun.last < stages.size
  require not stages[previous(begun.first, stages.size)].members.has(id)
  require every at in 0..stages.size { not begun.has(at) or stages[at].members.has(id) }
  decreases Int(begun.first)
    - begun.last
    + (if begun.first <= begun.last { stages.size } else { 0 })
  claim result < stages.size
    and is_whole_green(stages, id, Run { first: begun.first, last: result })

  after = next(begun.last, stages.size)
  if not stages[after].members.has(id) { return begun.last }
  last_of_green(stages, id, Run { first: begun.first, last: after })
}

proof fn runs_are_green(draft: Draft, id: MovementId, run: Run, later: Int) {
  require run.first < draft.timeline.slots.size and run.last < draft.timeline.slots.size
  require is_whole_green(draft.junction.stages, id, run)
    and 0 <= later < draft.timeline.duration(run)

  spec reached = draft.timeline.slots[run.first].start + later
  claim draft.is_green(id, reached % draft.timeline.length)

  second = if reached < draft.timeline.length { reached } else { reached - draft.timeline.length }
  position = stage_at(draft.timeline, second, 0)
  prove draft.is_green_in(position, id, second)
}

proof fn minimums_keep_the_rules(junction: Junction, stretches: Stretches, timeline: Timeline) {
  require is_faultless(junction) and meets_minimums(junction, stretches, timeline)
  claim keeps_the_rules(junction, stretches, timeline)

  prove every from in 0..junction.stages.size {
    every to in 0..junction.stages.size { has_time_to_clear(junction, timeline, from, to) }
  } by {
    minimums_leave_time_to_clear(junction, stretches, timeline, from, to)
  }
}

// Neighbors are kept apart by their changeover, and any other two stages by the run between them.
proof fn minimums_leave_time_to_clear(
  junction: Junction,
  stretches: Stretches,
  timeline: Timeline,
  from: Size,
  to: Size,
) {
  require is_faultless(junction) and meets_minimums(junction, stretches, timeline)
  require max(from, to) < junction.stages.size
  claim has_time_to_clear(junction, timeline, from, to)

  count = junction.stages.size
  if from != to and to != next(from, count) {
    between = Run { first: next(from, count), last: previous(to, count) }
    prove timeline.duration(between) >= least_duration(junction, stretches, between)
  }
}

proof fn minimums_cover_each_stage(junction: Junction, stretches: Stretches, wanted: [Minimum]) {
  require are_minimums(wanted, junction, stretches)
  claim covers_each_stage(wanted, junction.stages.size)

  prove every at in 0..junction.stages.size {
    run = Run { first: at, last: at }
    wanted.has(Minimum { run, seconds: least_duration(junction, stretches, run) })
  }
}

proof fn replacing_meets_minimums(
  junction: Junction,
  stretches: Stretches,
  wanted: [Minimum],
  timeline: Timeline,
  other: Timeline,
) {
  require are_minimums(wanted, junction, stretches) and has_plain_slots(junction, timeline)
  claim can_replace(other, timeline, wanted) == meets_minimums(junction, stretches, other)

  if can_replace(other, timeline, wanted) {
    prove every at, slot in other.slots {
      other.duration(Run { first: at, last: at }) >= shortest_green and slot.green >= shortest_green
    }
  }
}

// A green that goes on through a changeover ends with the next stage, which has the time to clear.
proof fn slots_leave_time_to_clear(
  draft: Draft,
  me: MovementId,
  them: MovementId,
  mine: Int,
  theirs: Int,
  from: Size,
  to: Size,
) {
  require max(from, to) < draft.junction.stages.size and draft.junction.conflict(me, them)
  require draft.is_green_in(from, me, mine) and draft.is_green_in(to, them, theirs)
  claim from != to and (mine < theirs) == (from < to) and mine != theirs
  claim draft.junction.clearing(me, them) is some(seconds)
    and theirs + (if from < to { 0 } else { draft.timeline.length }) >= mine + 1 + seconds

  prove draft.junction.clearing_times.has((me, them))
  prove has_time_to_clear(draft.junction, draft.timeline, from, to)
  prove has_time_to_clear(
    draft.junction,
    draft.timeline,
    next(from, draft.junction.stages.size),
    to,
  )
}
