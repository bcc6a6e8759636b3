// These are the steps of the theorems in ../guarantees.stet.
part of draft

// A green that's in the next stage ends with that one or later, which has the time to clear.
proof fn slots_leave_time_to_clear(
  draft: Draft,
  me: MovementId,
  them: MovementId,
  mine: Int,
  theirs: Int,
  from: Size,
  to: Size,
) {
  spec stages = draft.junction.stages

  require max(from, to) < stages.size and not share_a_stage(draft.junction, me, them)
  require draft.is_green_in(from, me, mine) and draft.is_green_in(to, them, theirs)

  claim mine != theirs
  claim theirs + (if mine < theirs { 0 } else { draft.timeline.length })
    >= mine + 1 + (draft.junction.clearing(me, them) else 0)

  (after_from, after_to) = (next(from, stages.size), next(to, stages.size))
  extra_green_fits(draft, from, me)
  extra_green_fits(draft, to, them)
  ending = if stages[after_from].members.has(me) { after_from } else { from }
  starting = if stages[to].members.has(them) { to } else { after_to }
  extra_green_leaves_time_to_clear(draft, me, them, ending, starting)

  // In one changeover, the green that ends is over before the other starts.
  if from == to and stages[from].members.has(them) {
    extra_green_leaves_time_to_clear(draft, them, me, from, after_from)
  }
}

// Stretches that were worked out for stages of 5 s suit any timeline, since its gaps are no
// shorter.
proof fn extra_green_leaves_time_to_clear(
  draft: Draft,
  me: MovementId,
  them: MovementId,
  from: Size,
  to: Size,
) {
  spec stages = draft.junction.stages

  require max(from, to) < stages.size and not share_a_stage(draft.junction, me, them)
  require stages[from].members.has(me) and stages[to].members.has(them)

  claim draft.timeline.gap(from, to)
      - draft.extra.late_end(from, me)
      - draft.extra.early_start(previous(to, stages.size), them)
    >= (draft.junction.clearing(me, them) else 0)

  extra_green_is_known(draft, from, me)
  extra_green_is_known(draft, previous(to, stages.size), them)
  extra_green_fits(draft, previous(to, stages.size), them)
  gaps_only_grow(draft.junction, draft.timeline, from, to)
  prove has_time_to_clear(draft.junction, draft.extra, draft.timeline, from, to)
}

proof fn gaps_only_grow(junction: Junction, timeline: Timeline, from: Size, to: Size) {
  require honors_slot_lengths(junction, timeline) and max(from, to) < junction.stages.size
  claim timeline.gap(from, to) >= bare_gap(junction, from, to)

  // A gap that goes round the cycle's end has a part on each side of it.
  if from < to {
    slots_only_grow(junction, timeline, from, to - 1)
  } else {
    slots_only_grow(junction, timeline, from, junction.stages.size - 1)
    if to > 0 { slots_only_grow(junction, timeline, 0, to - 1) }
  }
}

proof fn slots_only_grow(junction: Junction, timeline: Timeline, first: Size, last: Size) {
  require honors_slot_lengths(junction, timeline) and first <= last < junction.stages.size
  claim timeline.slots[last].end() - timeline.slots[first].green_end()
    >= bare_start(junction, last + 1) - (bare_start(junction, first) + 5)

  if first < last { slots_only_grow(junction, timeline, first, last - 1) }
}

// Finds the slot that has a second, looking from one position on.
spec fn stage_at(timeline: Timeline, second: Int, from: Size) -> Size {
  require from < timeline.slots.size and timeline.slots[from].start <= second < timeline.length
  decreases timeline.slots.size - from
  claim result < timeline.slots.size
    and timeline.slots[result].start <= second < timeline.slots[result].end()

  if second < timeline.slots[from].end() { from } else { stage_at(timeline, second, from + 1) }
}

proof fn greens_start_with_a_stage(
  draft: Draft,
  id: MovementId,
  second: Int,
  position: Size,
  first: Size,
) {
  spec stages = draft.junction.stages

  require position < draft.timeline.slots.size and draft.turns_green(id, second)
  require draft.timeline.slots[position].start <= second < draft.timeline.slots[position].end()
  require first
    == if stages[position].members.has(id) { position } else { next(position, stages.size) }

  claim second == start_of_green(draft, id, first)
  claim stages[first].members.has(id) and not stages[previous(first, stages.size)].members.has(id)

  before = previous(position, stages.size)
  extra_green_fits(draft, position, id)
  extra_green_fits(draft, before, id)
  prove draft.is_green_in(position, id, second)
  prove not draft.is_green_in(position, id, second - 1)
  if stages[position].members.has(id) {
    prove second == draft.timeline.slots[position].start
    prove not draft.is_green_in(before, id, draft.timeline.slots[before].end() - 1)
  }
}

// A green that starts earlier than the first stage does so at the end of the cycle.
spec fn start_of_green(draft: Draft, id: MovementId, first: Size) -> Int {
  require first < draft.timeline.slots.size

  second = draft.timeline.slots[first].start
    - draft.extra.early_start(previous(first, draft.timeline.slots.size), id)
  if second < 0 { second + draft.timeline.length } else { second }
}

// Follows a movement's green from the stages that it begins with to the last that it has.
internal spec fn last_of_green(stages: [Stage], id: MovementId, begun: Run) -> Size {
  require begun.first < stages.size and begun.last < stages.size
  require not stages[previous(begun.first, stages.size)].members.has(id)
  require every at in 0..stages.size { not begun.has(at) or stages[at].members.has(id) }
  decreases Int(begun.first)
    - begun.last
    + (if begun.first <= begun.last { stages.size } else { 0 })
  claim result < stages.size
    and is_whole_green(stages, id, Run { first: begun.first, last: result })

  after = next(begun.last, stages.size)
  if not stages[after].members.has(id) { return begun.last }
  last_of_green(stages, id, Run { first: begun.first, last: after })
}

proof fn runs_are_green(draft: Draft, id: MovementId, run: Run, start: Int, later: Int) {
  spec count = draft.timeline.slots.size
  spec cycle = draft.timeline.length

  require run.first < count and run.last < count and is_whole_green(draft.junction.stages, id, run)
  require start == start_of_green(draft, id, run.first)
  require 0 <= later < draft.timeline.duration(run) + draft.extra.around(id, run, count)

  claim draft.is_green(id, (start + later) % cycle)

  extra_green_fits(draft, previous(run.first, count), id)
  extra_green_fits(draft, run.last, id)
  prove 0 <= start < cycle and later < cycle
  second = if start + later < cycle { start + later } else { start + later - cycle }
  prove second == (start + later) % cycle
  position = stage_at(draft.timeline, second, 0)
  prove draft.is_green_in(position, id, second)
}
