import random
import ./random_junctions { ShrinkableJunction, random_with_all_modes, random_with_head_starts }
import ./search/planning { add_second, shortest_draft }

fn expect_rules_kept(draft: Draft) {
  cycle = Int(draft.timeline.length)
  for id, movement in draft.junction.movements {
    lit = List.filled_by(cycle, second => draft.is_green(id, second))
    expect lit.count(it => it) == draft.green_seconds(id)
    for second in 0..cycle {
      if not lit[second] or lit[(second + 1) % cycle] { continue }
      for back in 0..movement.minimum_green { expect lit[(second - back).floor_mod(cycle)] }
      for other, _ in draft.junction.movements {
        clearing = draft.junction.clearing(id, other) else continue
        for later in 0..=clearing { expect not draft.is_green(other, (second + later) % cycle) }
      }
    }
  }
}

test "someone who watches the signals with a stopwatch sees every rule kept" (
  generated: ShrinkableJunction,
) {
  expect_rules_kept(generated.draft())
}

test "stretched greens keep every rule, and keep strangers and turning traffic back" {
  set_time_limit(120s)
  var chance = random.new(each(0..200))
  junction = match each(0..3) {
    0 => random_with_all_modes(edit chance)
    1 => random_with_head_starts(edit chance)
    else => random_with_head_starts(edit chance).unstretched()
  }

  var draft = shortest_draft(junction) else panic("it has no faults")
  for _ in 0..chance.below(2) * chance.below(30) { add_second(edit draft) }
  expect_rules_kept(draft)
  (stages, cycle) = (junction.stages, Int(draft.timeline.length))
  for one, vehicle in junction.movements {
    for other, crossing in junction.movements {
      if not stages.any(it => it.members.has(one) and it.members.has(other)) {
        for at in 0..cycle {
          expect not (draft.is_green(one, at) and draft.is_green(other, at))
        }
      }

      for at, slot in draft.timeline.slots {
        (before, after) = (stages[at].members, stages[(at + 1) % stages.size].members)
        start_together = [one, other].all(it => after.has(it) and not before.has(it))
        if not start_together or not turns_over(vehicle, crossing) { continue }
        for second in slot.start..slot.end() {
          if not draft.is_green(one, second) { continue }
          for back in 0..=crossing.head_start { expect draft.is_green(other, second - back) }
        }
      }
    }
  }
}
