// A draft is a junction with its timing. The chart is drawn from a Draft and nothing else, and only
// this file can make or change one, so the claims below hold for every chart.
import ./capacity { are_raised, carries, highest_load, is_raised, raised_for_load }
import ./changeovers {
  due_changeover, ends_in_changeover, is_whole_green, next, previous, seconds_between,
  starts_with_stage, starts_in_changeover,
}
import ./extra_green { ExtraGreen, extra_green_of, is_extra_green }
import ./faults { can_be_timed, is_faultless }
import ./green_time { green_before }
import ./head_starts { is_head_start }
import ./junction { Junction, Stage }
import ./minimums { Minimum, are_minimums, least_duration, minimums }
import ./movement { Movement, MovementId, shortest_green }
import ./paths { turns_over }
import ./separation { is_time_enough, share_a_stage }
import ./sharing
import ./shortening { can_replace, covers_each_stage, shortened }
import ./stretches { bare_gap, bare_start, bare_timeline, is_earliest_start, is_latest_end }
import ./timeline { Run, Timeline }

part guarantees
part proofs/draft
part proofs/guarantees
part proofs/splits
part proofs/switching_on

pub type Draft {
  pub readonly junction: Junction,
  pub readonly extra: ExtraGreen,
  pub readonly timeline: Timeline,
}
  claim @timeline.slots.size == @junction.stages.size
  // No conflicting movements share a stage, and each conflict has a time in both directions.
  claim is_faultless(@junction)
  claim is_extra_green(@extra, @junction)
  claim honors_clearing_times(@junction, @extra, @timeline)
  claim holds_head_starts(@junction, @extra, @timeline)
  claim honors_minimum_greens(@junction, @extra, @timeline)
  claim has_plain_slots(@junction, @timeline)

spec fn keeps_the_rules(junction: Junction, extra: ExtraGreen, timeline: Timeline) -> Bool {
  timeline.slots.size == junction.stages.size
    and honors_clearing_times(junction, extra, timeline)
    and holds_head_starts(junction, extra, timeline)
    and honors_minimum_greens(junction, extra, timeline)
    and has_plain_slots(junction, timeline)
}

// Whether some timeline of this length keeps the rules, and no shorter one does.
spec fn is_shortest_cycle(junction: Junction, extra: ExtraGreen, length: Size) -> Bool {
  (any timeline: Timeline {
    keeps_the_rules(junction, extra, timeline) and timeline.length == length
  })
    and every other: Timeline {
      not keeps_the_rules(junction, extra, other) or other.length >= length
    }
}

// This covers any two stages, whether or not they're neighbors, and wraps round the cycle's end.
// That stretches keep the times too is shown by nobody_is_sent_into_traffic.
spec fn honors_clearing_times(junction: Junction, extra: ExtraGreen, timeline: Timeline) -> Bool {
  require timeline.slots.size == junction.stages.size

  every from in 0..junction.stages.size {
    every to in 0..junction.stages.size { has_time_to_clear(junction, extra, timeline, from, to) }
  }
}

spec fn has_time_to_clear(
  junction: Junction,
  extra: ExtraGreen,
  timeline: Timeline,
  from: Size,
  to: Size,
) -> Bool {
  require timeline.slots.size == junction.stages.size and max(from, to) < junction.stages.size

  next_start = Int(timeline.slots[to].start) + (if from < to { 0 } else { timeline.length })
  every pair, seconds in junction.clearing_times {
    if junction.stages[from].members.has(pair.0) and junction.stages[to].members.has(pair.1) {
      next_start - extra.head_starts.at(previous(to, junction.stages.size), pair.1)
        >= timeline.slots[from].green_end() + seconds
    }
  }
}

// A head start begins after the stage before it does, so it never runs into an earlier green.
spec fn holds_head_starts(junction: Junction, extra: ExtraGreen, timeline: Timeline) -> Bool {
  every at, slot in timeline.slots {
    every id, _ in junction.movements { slot.end() - extra.head_starts.at(at, id) > slot.start }
  }
}

spec fn honors_minimum_greens(junction: Junction, extra: ExtraGreen, timeline: Timeline) -> Bool {
  require timeline.slots.size == junction.stages.size

  every run: Run {
    every id, movement in junction.movements {
      if run.first < junction.stages.size
          and run.last < junction.stages.size
          and is_whole_green(junction.stages, id, run) {
        timeline.duration(run) + extra.around(id, run, junction.stages.size)
          >= movement.minimum_green
      }
    }
  }
}

// No stage is too short to flash, and no changeover is longer than its two stages need.
spec fn has_plain_slots(junction: Junction, timeline: Timeline) -> Bool {
  stages = junction.stages
  timeline.slots.size == stages.size and every at, slot in timeline.slots {
    slot.green >= shortest_green
      and slot.changeover == seconds_between(junction, stages[at], stages[next(at, stages.size)])
  }
}

// Whether no other split of this cycle keeps the rules and has a lower highest load.
spec fn is_best_split(draft: Draft) -> Bool { not can_reach(draft, highest_load(draft) - 1) }

spec fn can_reach(draft: Draft, limit: Int) -> Bool {
  any other: Draft { is_split_of(other, draft) and is_within(other, limit) }
}

// Whether every movement that the chart gives green has a load of at most this, in percent.
spec fn is_within(draft: Draft, limit: Int) -> Bool {
  every id, movement in draft.junction.movements {
    green = draft.count_green(id, 0, draft.timeline.length)
    green == 0 or carries(movement, green, draft.timeline.length, limit)
  }
}

// Whether a draft keeps within each limit on load that another does.
spec fn is_no_worse(draft: Draft, other: Draft) -> Bool {
  every limit: Int {
    if limit >= 0 and is_within(other, limit) { is_within(draft, limit) }
  }
}

spec fn is_split_of(other: Draft, draft: Draft) -> Bool {
  identical(other.junction, draft.junction)
    and identical(other.extra, draft.extra)
    and other.timeline.length == draft.timeline.length
}

// Whether no movement turns green twice in a cycle.
spec fn has_single_greens(stages: [Stage]) -> Bool {
  every id: MovementId {
    every one in 0..stages.size {
      every other in 0..one {
        not (starts_with_stage(stages, id, one) and starts_with_stage(stages, id, other))
      }
    }
  }
}

pub type Outcome = faulty | too_short(needed: Size) | ready(Draft)

// Times a junction for the cycle that it asks for.
pub fn plan(junction: Junction) -> Outcome {
  claim terminates
  claim (result is :faulty) == not is_faultless(junction)

  // A cycle is refused only if no timing fits it, and the one that's offered instead does fit.
  claim if result is :too_short(needed) {
    needed > junction.cycle and is_shortest_cycle(junction, extra_green_of(junction), needed)
  }

  claim if result is :ready(draft) {
    identical(draft.junction, junction)
      and draft.timeline.slots.sum(slot => Int(slot.green) + slot.changeover) == junction.cycle
  }

  claim if result is :ready(draft) and has_single_greens(junction.stages) { is_best_split(draft) }

  // These two are what stretching_is_never_worse rests on.
  claim junction.is_stretched or identical(result, split(junction))
  claim if junction.is_stretched and split(junction.unstretched()) is :ready(plain) {
    result is :ready(draft) and is_no_worse(draft, plain)
  }

  outcome = split(junction)
  if not junction.is_stretched { return outcome }
  :ready(plain) = split(junction.unstretched()) else return outcome
  proof stretches_keep_the_rules(plain, junction, extra_green_of(junction))
  if outcome is :ready(draft) { :ready(no_worse_than(plain, draft)) } else { outcome }
}

// Splits the cycle for the switch as it stands, without trying the other way.
fn split(junction: Junction) -> Outcome {
  claim (result is :faulty) == not is_faultless(junction)
  claim if result is :too_short(needed) {
    needed > junction.cycle and is_shortest_cycle(junction, extra_green_of(junction), needed)
  }

  claim if result is :ready(draft) {
    identical(draft.junction, junction) and draft.timeline.length == junction.cycle
  }

  claim if result is :ready(draft) and has_single_greens(junction.stages) { is_best_split(draft) }

  var draft = tightest(junction) else return :faulty
  if draft.timeline.length > junction.cycle { return :too_short(draft.timeline.length) }
  while draft.timeline.length < junction.cycle { draft.add_second() }
  :ready(balanced(draft, minimums(junction, draft.extra)))
}

// Where a movement has two greens, a split isn't always the best. So the one that was found without
// stretches may be better even with them, and this returns that if so.
pub fn no_worse_than(plain: Draft, draft: Draft) -> Draft {
  proved require identical(plain.junction, draft.junction.unstretched())
  proved require plain.timeline.length == draft.timeline.length
  claim is_split_of(result, draft) and is_no_worse(result, plain)
  claim identical(result, draft) or not is_best_split(draft)

  proof stretches_keep_the_rules(plain, draft.junction, draft.extra)
  kept = Draft { ..draft, timeline: plain.timeline }
  (kept_load, own_load) = (highest_load(kept), highest_load(draft))
  proof looser_limits_hold(kept, kept_load, own_load - 1)
  prove every limit: Int {
    if limit >= 0 and is_within(plain, limit) {
      is_within(kept, limit) and (kept_load < own_load or is_within(draft, limit))
    }
  } by {
    stretches_raise_no_load(plain, kept, limit)
  }

  if kept_load < own_load { kept } else { draft }
}

// A second that was handed out early may be needed more elsewhere, so this splits a draft's cycle
// afresh for as long as that lowers the highest load. `least` is the junction's minimums, which are
// too slow to work out for each point of the plot.
pub fn balanced(draft: Draft, least: [Minimum]) -> Draft {
  proved require are_minimums(least, draft.junction, draft.extra)
  claim is_split_of(result, draft)
  claim identical(result, draft) or highest_load(result) < highest_load(draft)
  claim if has_single_greens(draft.junction.stages) { is_best_split(result) }

  var best = draft
  while eased(best, least) is some(better) {
    decreases highest_load(best)

    best = better
  }

  best
}

// Looks for a split of the same cycle with a lower highest load. A limit on load is a minimum for
// each green, so there's one if the shortest timeline that meets those fits the cycle.
fn eased(draft: Draft, least: [Minimum]) -> Draft? {
  proved require are_minimums(least, draft.junction, draft.extra)
  claim if result is some(better) {
    is_split_of(better, draft) and highest_load(better) < highest_load(draft)
  } else if has_single_greens(draft.junction.stages) {
    is_best_split(draft)
  }

  limit = highest_load(draft) - 1
  proof no_split_removes_a_load(draft, limit)
  if limit <= 0 { return none }

  wanted = raised_for_load(least, draft, limit)
  proof lower_loads_meet_minimums(draft, least, wanted, limit)
  proof raising_keeps_minimums(draft, least, wanted, limit, draft.timeline)
  timeline = refitted(draft.junction, draft.extra, draft.timeline, wanted)
  if timeline.length > draft.timeline.length { return none }

  proof raising_keeps_minimums(draft, least, wanted, limit, timeline)
  proof minimums_keep_the_rules(draft.junction, draft.extra, timeline)
  var other = Draft { ..draft, timeline }
  while other.timeline.length < draft.timeline.length { other.add_second() }

  // The limit can still be passed by a movement that's always green, or that has several greens.
  reached = highest_load(other)
  proof minimums_give_lower_loads(draft, least, wanted, limit, other)
  proof looser_limits_hold(other, limit, reached - 1)
  if reached > limit { return none }
  other
}

// Times a junction with only as much green as its minimums call for.
pub fn tightest(junction: Junction) -> Draft? {
  claim (result is none) == not is_faultless(junction)
  claim if result is some(draft) {
    identical(draft.junction, junction) and identical(draft.extra, extra_green_of(junction))
  }

  claim if result is some(draft) {
    is_shortest_cycle(junction, draft.extra, draft.timeline.length)
  }

  if not can_be_timed(junction) { return none }
  extra = extra_green_of(junction)
  timeline = shortest_timeline(junction, extra)
  proof minimums_keep_the_rules(junction, extra, timeline)

  // The minimums ask for no more than the rules do, so they don't waste a second.
  prove every other: Timeline {
    if keeps_the_rules(junction, extra, other) { meets_minimums(junction, extra, other) }
  } by {
    rules_meet_minimums(junction, extra, other)
  }

  Draft { junction, extra, timeline }
}

fn shortest_timeline(junction: Junction, extra: ExtraGreen) -> Timeline {
  require junction.stages.size > 0
  claim meets_minimums(junction, extra, result)
  claim every other: Timeline {
    not meets_minimums(junction, extra, other) or other.length >= result.length
  }

  wanted = minimums(junction, extra)
  proof minimums_cover_each_stage(junction, extra, wanted)
  bare = bare_timeline(junction)
  timeline = refitted(junction, extra, bare, wanted)
  proof replacing_meets_minimums(junction, extra, wanted, bare, timeline)
  timeline
}

// Returns the shortest timeline that has the same changeovers as `start`, and meets the minimums.
fn refitted(junction: Junction, extra: ExtraGreen, start: Timeline, wanted: [Minimum]) -> Timeline {
  proved require covers_each_stage(wanted, start.slots.size)
  claim can_replace(result, start, wanted)
  claim every other: Timeline {
    not can_replace(other, start, wanted) or other.length >= result.length
  }

  var timeline = start
  for minimum in wanted {
    while timeline.duration(minimum.run) < minimum.seconds {
      timeline.lengthen(sharing.neediest(junction, extra, timeline, minimum.run, wanted))
    }
  }

  // Where greens overlap, a second that was handed out early may have been better spent elsewhere.
  while shortened(timeline, wanted) is some(shorter) { timeline = shorter }
  timeline
}

spec fn meets_minimums(junction: Junction, extra: ExtraGreen, timeline: Timeline) -> Bool {
  stages = junction.stages
  has_plain_slots(junction, timeline) and every run: Run {
    if run.first < stages.size and run.last < stages.size {
      timeline.duration(run) >= least_duration(junction, extra, run)
    }
  }
}

pub fn Draft.add_second(edit self) {
  claim @timeline.length == old @timeline.length + 1 and identical(@junction, old @junction)
  claim identical(@extra, old @extra)
  claim every run: Run {
    max(run.first, run.last) >= @timeline.slots.size
      or @timeline.duration(run) >= (old @timeline).duration(run)
  }

  all_stages = Run { first: 0, last: @timeline.slots.size - 1 }
  @timeline.lengthen(sharing.neediest(@junction, @extra, @timeline, all_stages, []))
}

pub fn Draft.green_seconds(self, id: MovementId) -> Int {
  claim result == @count_green(id, 0, @timeline.length)

  proof greens_add_up(self, id, @timeline.slots.size)
  green_time.green_seconds(@junction.stages, @extra, @timeline, id)
}

// Counts the seconds in a part of the cycle that the chart draws green.
pub spec fn Draft.count_green(self, id: MovementId, from: Int, to: Int) -> Int {
  require 0 <= from and to <= @timeline.length

  range_list(from, to).count(second => @is_green(id, second))
}

// Whether a movement has green from this second of the cycle to the next.
pub fn Draft.is_green(self, id: MovementId, second: Int) -> Bool {
  any at in 0..@junction.stages.size { @is_green_in(at, id, second) }
}

fn Draft.is_green_in(self, position: Size, id: MovementId, second: Int) -> Bool {
  require position < @junction.stages.size

  stages = @junction.stages
  slot = @timeline.slots[position]
  if second < slot.start or second >= slot.end() { return false }
  is_in_next = stages[next(position, stages.size)].members.has(id)
  if stages[position].members.has(id) {
    is_in_next or second < slot.green_end() + @extra.late_end(position, id)
  } else {
    is_in_next and second >= slot.end() - @extra.early_start(position, id)
  }
}

// Switching the stretches on never raises the highest load, or loses the chart.
pub proof fn stretching_is_never_worse(junction: Junction) {
  require junction.is_stretched
  claim if plan(junction.unstretched()) returns :ready(plain) and plan(junction) returns outcome {
    outcome is :ready(draft) and is_no_worse(draft, plain)
  }
}

pub spec fn Draft.turns_green(self, id: MovementId, second: Int) -> Bool {
  0 <= second < @timeline.length
    and @is_green(id, second)
    and not @is_green(id, if second == 0 { @timeline.length - 1 } else { second - 1 })
}
