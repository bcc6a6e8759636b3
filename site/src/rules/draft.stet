// A draft is a junction with its timing. The chart is drawn from a Draft and nothing else, and only
// this file can make or change one, so the claims below hold for every chart. guarantees.stet has
// what follows from them, and search/ finds the timing.
import ./changeovers {
  ends_in_changeover, is_whole_green, next, previous, seconds_between, starts_in_changeover,
}
import ./extra_green { ExtraGreen, is_extra_green }
import ./faults { is_faultless }
import ./green_time { green_before }
import ./head_starts { is_head_start }
import ./junction { Junction, Stage }
import ./movement { Movement, MovementId, shortest_green }
import ./paths { turns_over }
import ./separation { is_time_enough, share_a_stage }
import ./stretches { bare_gap, bare_start, is_earliest_start, is_latest_end }
import ./timeline { Run, Timeline }

part guarantees
part proofs/draft
part proofs/guarantees

pub type Draft {
  pub readonly junction: Junction,
  pub readonly extra: ExtraGreen,
  pub readonly timeline: Timeline,
}
  claim @timeline.slots.size == @junction.stages.size
  // No conflicting movements share a stage, and each conflict has a time in both directions.
  claim is_faultless(@junction)
  claim is_extra_green(@extra, @junction)
  claim honors_clearing_times(@junction, @extra, @timeline)
  claim holds_head_starts(@junction, @extra, @timeline)
  claim honors_minimum_greens(@junction, @extra, @timeline)
  claim honors_slot_lengths(@junction, @timeline)

internal spec fn keeps_the_rules(
  junction: Junction,
  extra: ExtraGreen,
  timeline: Timeline,
) -> Bool {
  timeline.slots.size == junction.stages.size
    and honors_clearing_times(junction, extra, timeline)
    and holds_head_starts(junction, extra, timeline)
    and honors_minimum_greens(junction, extra, timeline)
    and honors_slot_lengths(junction, timeline)
}

// This covers any two stages, whether or not they're neighbors, and wraps round the cycle's end.
// That stretches keep the times too is shown by nobody_is_sent_into_traffic.
spec fn honors_clearing_times(junction: Junction, extra: ExtraGreen, timeline: Timeline) -> Bool {
  require timeline.slots.size == junction.stages.size

  every from in 0..junction.stages.size {
    every to in 0..junction.stages.size { has_time_to_clear(junction, extra, timeline, from, to) }
  }
}

internal spec fn has_time_to_clear(
  junction: Junction,
  extra: ExtraGreen,
  timeline: Timeline,
  from: Size,
  to: Size,
) -> Bool {
  require timeline.slots.size == junction.stages.size and max(from, to) < junction.stages.size

  next_start = Int(timeline.slots[to].start) + (if from < to { 0 } else { timeline.length })
  every pair, seconds in junction.clearing_times {
    if junction.stages[from].members.has(pair.0) and junction.stages[to].members.has(pair.1) {
      next_start - extra.head_starts.at(previous(to, junction.stages.size), pair.1)
        >= timeline.slots[from].green_end() + seconds
    }
  }
}

// A head start begins after the stage before it does, so it never runs into an earlier green.
spec fn holds_head_starts(junction: Junction, extra: ExtraGreen, timeline: Timeline) -> Bool {
  every at, slot in timeline.slots {
    every id, _ in junction.movements { slot.end() - extra.head_starts.at(at, id) > slot.start }
  }
}

spec fn honors_minimum_greens(junction: Junction, extra: ExtraGreen, timeline: Timeline) -> Bool {
  require timeline.slots.size == junction.stages.size

  every run: Run {
    every id, movement in junction.movements {
      if run.first < junction.stages.size
          and run.last < junction.stages.size
          and is_whole_green(junction.stages, id, run) {
        timeline.duration(run) + extra.around(id, run, junction.stages.size)
          >= movement.minimum_green
      }
    }
  }
}

// No stage is too short to flash, and no changeover is longer than its two stages need.
internal spec fn honors_slot_lengths(junction: Junction, timeline: Timeline) -> Bool {
  stages = junction.stages
  timeline.slots.size == stages.size and every at, slot in timeline.slots {
    slot.green >= shortest_green
      and slot.changeover == seconds_between(junction, stages[at], stages[next(at, stages.size)])
  }
}

// This is the only way to make a draft, and each caller has to prove that it keeps the rules.
internal fn Draft.new(
  take junction: Junction,
  take extra: ExtraGreen,
  take timeline: Timeline,
) -> Draft {
  proved require is_faultless(junction) and is_extra_green(extra, junction)
  proved require keeps_the_rules(junction, extra, timeline)

  Draft { junction, extra, timeline }
}

// Gives one stage a second more, which can't break any rule.
internal fn Draft.lengthen(edit self, position: Size) {
  require position < @timeline.slots.size
  claim @timeline.length == old @timeline.length + 1 and identical(@junction, old @junction)
  claim identical(@extra, old @extra)
  claim every run: Run {
    max(run.first, run.last) >= @timeline.slots.size
      or @timeline.duration(run) >= (old @timeline).duration(run)
  }

  @timeline.lengthen(position)
}

pub fn Draft.green_seconds(self, id: MovementId) -> Int {
  claim result == @count_green(id, 0, @timeline.length)

  proof greens_add_up(self, id, @timeline.slots.size)
  green_time.green_seconds(@junction.stages, @extra, @timeline, id)
}

// Counts the seconds in a part of the cycle that the chart draws green.
pub spec fn Draft.count_green(self, id: MovementId, from: Int, to: Int) -> Int {
  require 0 <= from and to <= @timeline.length

  range_list(from, to).count(second => @is_green(id, second))
}

// Whether a movement has green from this second of the cycle to the next.
pub fn Draft.is_green(self, id: MovementId, second: Int) -> Bool {
  any at in 0..@junction.stages.size { @is_green_in(at, id, second) }
}

fn Draft.is_green_in(self, position: Size, id: MovementId, second: Int) -> Bool {
  require position < @junction.stages.size

  stages = @junction.stages
  slot = @timeline.slots[position]
  if second < slot.start or second >= slot.end() { return false }
  is_in_next = stages[next(position, stages.size)].members.has(id)
  if stages[position].members.has(id) {
    is_in_next or second < slot.green_end() + @extra.late_end(position, id)
  } else {
    is_in_next and second >= slot.end() - @extra.early_start(position, id)
  }
}

pub spec fn Draft.turns_green(self, id: MovementId, second: Int) -> Bool {
  0 <= second < @timeline.length
    and @is_green(id, second)
    and not @is_green(id, if second == 0 { @timeline.length - 1 } else { second - 1 })
}
