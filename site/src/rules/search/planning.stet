// This is the search for a split of the cycle into stages. It has four steps:
//
// 1. shortest_draft gives the stages only what their minimums call for.
// 2. add_second hands out the rest of the cycle, a second at a time.
// 3. resplit_while_load_falls moves seconds between stages, for as long as the highest load falls.
// 4. With the switch on, no_worse_than also tries the split that's found with it off.
//
// No safety rule rests on the search, since a Draft can't be made without a proof of those rules.
import ../capacity { Peak, carries, highest_load }
import ../changeovers { due_changeover, is_whole_green, next, previous, starts_with_stage }
import ../draft {
  Draft, extra_green_fits, extra_green_is_known, greens_add_up, has_time_to_clear,
  honors_slot_lengths, keeps_the_rules, last_of_green,
}
import ../extra_green { ExtraGreen, extra_green_of, is_extra_green }
import ../faults { can_be_timed, is_faultless }
import ../green_time { green_before }
import ../head_starts { is_head_start }
import ../junction { Junction, Stage, max_cycle, min_cycle }
import ../movement { Movement, MovementId, shortest_green }
import ../stretches { bare_timeline, is_earliest_start }
import ../timeline { Run, Timeline }
import ./minimums { Minimum, are_minimums, least_duration, minimums }
import ./raising { are_raised, is_raised, raised_for_load }
import ./sharing
import ./shortening { can_replace, covers_each_stage, shortened }

part proofs/lowest_load
part proofs/shortest_cycle
part proofs/switching_on

pub type Outcome = faulty | too_short(needed: Size) | ready(Draft)

// Times a junction for the cycle that it asks for.
pub fn plan(junction: Junction) -> Outcome {
  claim terminates
  claim (result is :faulty) == not is_faultless(junction)

  // A cycle is refused only if no timing fits it, and the one that's offered instead does fit.
  claim if result is :too_short(needed) {
    needed > junction.cycle and is_shortest_cycle(junction, extra_green_of(junction), needed)
  }

  claim if result is :ready(draft) {
    identical(draft.junction, junction)
      and draft.timeline.slots.sum(slot => Int(slot.green) + slot.changeover) == junction.cycle
  }

  claim if result is :ready(draft) and has_single_greens(junction.stages) { is_best_split(draft) }

  // These two are what stretching_is_never_worse rests on.
  claim junction.is_stretched or identical(result, split(junction))
  claim if junction.is_stretched and split(junction.unstretched()) is :ready(unstretched) {
    result is :ready(draft) and is_no_worse(draft, unstretched)
  }

  outcome = split(junction)
  if not junction.is_stretched { return outcome }
  :ready(unstretched) = split(junction.unstretched()) else return outcome
  proof stretches_keep_the_rules(unstretched, junction, extra_green_of(junction))
  if outcome is :ready(draft) { :ready(no_worse_than(unstretched, draft)) } else { outcome }
}

// Switching the stretches on never raises the highest load, or loses the chart.
pub proof fn stretching_is_never_worse(junction: Junction) {
  require junction.is_stretched
  claim if plan(junction.unstretched()) returns :ready(unstretched)
      and plan(junction) returns outcome {
    outcome is :ready(draft) and is_no_worse(draft, unstretched)
  }
}

// Splits the cycle for the switch as it stands, without trying the other way.
fn split(junction: Junction) -> Outcome {
  claim (result is :faulty) == not is_faultless(junction)
  claim if result is :too_short(needed) {
    needed > junction.cycle and is_shortest_cycle(junction, extra_green_of(junction), needed)
  }

  claim if result is :ready(draft) {
    identical(draft.junction, junction) and draft.timeline.length == junction.cycle
  }

  claim if result is :ready(draft) and has_single_greens(junction.stages) { is_best_split(draft) }

  var draft = shortest_draft(junction) else return :faulty
  if draft.timeline.length > junction.cycle { return :too_short(draft.timeline.length) }
  while draft.timeline.length < junction.cycle { add_second(edit draft) }
  :ready(resplit_while_load_falls(draft, minimums(junction, draft.extra)))
}

// Lists the highest load for each cycle length that has a draft. Calling `plan` for each would be
// too slow, so this retraces its steps, and has to give just the loads that it would. If you change
// one, change the other. No claim ties them together, but planning.tests and best_split.tests do.
pub fn peaks(junction: Junction) -> List<Peak> {
  without = if junction.is_stretched { split_each_cycle(junction.unstretched()) } else { [] }
  split_each_cycle(junction).map(draft => {
    cycle = draft.timeline.length
    if without.first_where(it => it.timeline.length == cycle) is some(unstretched) {
      return Peak { cycle, load: highest_load(no_worse_than(unstretched, draft)) }
    }

    Peak { cycle, load: highest_load(draft) }
  })
}

// Returns what `split` would for each cycle length that fits, and has to keep to its steps. It's
// quicker because each length goes on from the seconds that were handed out for the one before.
fn split_each_cycle(junction: Junction) -> List<Draft> {
  claim every draft in result { identical(draft.junction, junction) }

  var draft = shortest_draft(junction) else return []
  least = minimums(junction, draft.extra)
  var found = List<Draft>()
  while draft.timeline.length <= max_cycle {
    if draft.timeline.length >= min_cycle { found.push(resplit_while_load_falls(draft, least)) }
    add_second(edit draft)
  }

  found
}

// Times a junction with only as much green as its minimums call for.
pub fn shortest_draft(junction: Junction) -> Draft? {
  claim (result is none) == not is_faultless(junction)
  claim if result is some(draft) {
    identical(draft.junction, junction) and identical(draft.extra, extra_green_of(junction))
  }

  claim if result is some(draft) {
    is_shortest_cycle(junction, draft.extra, draft.timeline.length)
  }

  if not can_be_timed(junction) { return none }
  extra = extra_green_of(junction)
  timeline = shortest_timeline(junction, extra)
  proof minimums_keep_the_rules(junction, extra, timeline)

  // The minimums ask for no more than the rules do, so they don't waste a second.
  prove every other: Timeline {
    if keeps_the_rules(junction, extra, other) { meets_minimums(junction, extra, other) }
  } by {
    rules_meet_minimums(junction, extra, other)
  }

  Draft(junction, extra, timeline)
}

fn shortest_timeline(junction: Junction, extra: ExtraGreen) -> Timeline {
  require junction.stages.size > 0
  claim meets_minimums(junction, extra, result)
  claim every other: Timeline {
    not meets_minimums(junction, extra, other) or other.length >= result.length
  }

  wanted = minimums(junction, extra)
  proof minimums_cover_each_stage(junction, extra, wanted)
  bare = bare_timeline(junction)
  timeline = fitted_to_minimums(junction, extra, bare, wanted)
  proof replacing_meets_minimums(junction, extra, wanted, bare, timeline)
  timeline
}

// Returns the shortest timeline that has the same changeovers as `start`, and meets the minimums.
fn fitted_to_minimums(
  junction: Junction,
  extra: ExtraGreen,
  start: Timeline,
  wanted: [Minimum],
) -> Timeline {
  proved require covers_each_stage(wanted, start.slots.size)
  claim can_replace(result, start, wanted)
  claim every other: Timeline {
    not can_replace(other, start, wanted) or other.length >= result.length
  }

  var timeline = start
  for minimum in wanted {
    while timeline.duration(minimum.run) < minimum.seconds {
      timeline.lengthen(sharing.neediest(junction, extra, timeline, minimum.run, wanted))
    }
  }

  // Where greens overlap, a second that was handed out early may have been better spent elsewhere.
  while shortened(timeline, wanted) is some(shorter) { timeline = shorter }
  timeline
}

// Gives one more second to the stage that needs it most.
pub fn add_second(edit draft: Draft) {
  claim draft.timeline.length == old draft.timeline.length + 1
  claim identical(draft.junction, old draft.junction) and identical(draft.extra, old draft.extra)
  claim every run: Run {
    max(run.first, run.last) >= draft.timeline.slots.size
      or draft.timeline.duration(run) >= (old draft.timeline).duration(run)
  }

  all_stages = Run { first: 0, last: draft.timeline.slots.size - 1 }
  position = sharing.neediest(draft.junction, draft.extra, draft.timeline, all_stages, [])
  draft.lengthen(position)
}

// A second that was handed out early may be needed more elsewhere, so this splits a draft's cycle
// afresh for as long as that lowers the highest load. `least` is the junction's minimums, which are
// too slow to work out for each point of the plot.
fn resplit_while_load_falls(draft: Draft, least: [Minimum]) -> Draft {
  proved require are_minimums(least, draft.junction, draft.extra)
  claim is_split_of(result, draft)
  claim identical(result, draft) or highest_load(result) < highest_load(draft)
  claim if has_single_greens(draft.junction.stages) { is_best_split(result) }

  var best = draft
  while resplit_for_lower_load(best, least) is some(better) {
    decreases highest_load(best)

    best = better
  }

  best
}

// Looks for a split of the same cycle with a lower highest load. A limit on load is a minimum for
// each green, so there's one if the shortest timeline that meets those fits the cycle.
fn resplit_for_lower_load(draft: Draft, least: [Minimum]) -> Draft? {
  proved require are_minimums(least, draft.junction, draft.extra)
  claim if result is some(better) {
    is_split_of(better, draft) and highest_load(better) < highest_load(draft)
  } else if has_single_greens(draft.junction.stages) {
    is_best_split(draft)
  }

  limit = highest_load(draft) - 1
  proof no_split_removes_a_load(draft, limit)
  if limit <= 0 { return none }

  wanted = raised_for_load(least, draft, limit)
  proof lower_loads_meet_minimums(draft, least, wanted, limit)
  proof raising_keeps_minimums(draft, least, wanted, limit, draft.timeline)
  timeline = fitted_to_minimums(draft.junction, draft.extra, draft.timeline, wanted)
  if timeline.length > draft.timeline.length { return none }

  proof raising_keeps_minimums(draft, least, wanted, limit, timeline)
  proof minimums_keep_the_rules(draft.junction, draft.extra, timeline)
  var other = Draft(draft.junction, draft.extra, timeline)
  while other.timeline.length < draft.timeline.length { add_second(edit other) }

  // The limit can still be passed by a movement that's always green, or that has several greens.
  reached = highest_load(other)
  proof minimums_give_lower_loads(draft, least, wanted, limit, other)
  proof looser_limits_hold(other, limit, reached - 1)
  if reached > limit { return none }
  other
}

// Where a movement has two greens, a split isn't always the best. So the one that was found without
// stretches may be better even with them, and this returns that if so.
fn no_worse_than(unstretched: Draft, draft: Draft) -> Draft {
  proved require identical(unstretched.junction, draft.junction.unstretched())
  proved require unstretched.timeline.length == draft.timeline.length
  claim is_split_of(result, draft) and is_no_worse(result, unstretched)
  claim identical(result, draft) or not is_best_split(draft)

  proof stretches_keep_the_rules(unstretched, draft.junction, draft.extra)
  kept = Draft(draft.junction, draft.extra, unstretched.timeline)
  (kept_load, own_load) = (highest_load(kept), highest_load(draft))
  proof looser_limits_hold(kept, kept_load, own_load - 1)
  prove every limit: Int {
    if limit >= 0 and is_within(unstretched, limit) {
      is_within(kept, limit) and (kept_load < own_load or is_within(draft, limit))
    }
  } by {
    stretches_raise_no_load(unstretched, kept, limit)
  }

  if kept_load < own_load { kept } else { draft }
}

// Whether some timeline of this length keeps the rules, and no shorter one does.
spec fn is_shortest_cycle(junction: Junction, extra: ExtraGreen, length: Size) -> Bool {
  (any timeline: Timeline {
    keeps_the_rules(junction, extra, timeline) and timeline.length == length
  })
    and every other: Timeline {
      not keeps_the_rules(junction, extra, other) or other.length >= length
    }
}

spec fn meets_minimums(junction: Junction, extra: ExtraGreen, timeline: Timeline) -> Bool {
  stages = junction.stages
  honors_slot_lengths(junction, timeline) and every run: Run {
    if run.first < stages.size and run.last < stages.size {
      timeline.duration(run) >= least_duration(junction, extra, run)
    }
  }
}

// Whether no other split of this cycle keeps the rules and has a lower highest load.
spec fn is_best_split(draft: Draft) -> Bool { not can_reach(draft, highest_load(draft) - 1) }

spec fn can_reach(draft: Draft, limit: Int) -> Bool {
  any other: Draft { is_split_of(other, draft) and is_within(other, limit) }
}

// Whether every movement that the chart gives green has a load of at most this, in percent.
spec fn is_within(draft: Draft, limit: Int) -> Bool {
  every id, movement in draft.junction.movements {
    green = draft.count_green(id, 0, draft.timeline.length)
    green == 0 or carries(movement, green, draft.timeline.length, limit)
  }
}

// Whether a draft keeps within each limit on load that another does.
spec fn is_no_worse(draft: Draft, other: Draft) -> Bool {
  every limit: Int {
    if limit >= 0 and is_within(other, limit) { is_within(draft, limit) }
  }
}

spec fn is_split_of(other: Draft, draft: Draft) -> Bool {
  identical(other.junction, draft.junction)
    and identical(other.extra, draft.extra)
    and other.timeline.length == draft.timeline.length
}

// Whether no movement turns green twice in a cycle.
spec fn has_single_greens(stages: [Stage]) -> Bool {
  every id: MovementId {
    every one in 0..stages.size {
      every other in 0..one {
        not (starts_with_stage(stages, one, id) and starts_with_stage(stages, other, id))
      }
    }
  }
}
