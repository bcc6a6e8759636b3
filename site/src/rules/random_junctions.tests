// These make up junctions that can be timed. Choose one by what the test needs:
//
// - ShrinkableJunction is the usual choice. Stet generates it as a test's parameter, and shrinks
//   one that fails. It has only cars.
// - random_with_all_modes has crossings and turns too, for tests of stretches.
// - random_with_head_starts is the same, with head starts.
// - random_with_overlapping_greens is hard to split well, and small enough to try every split.
// - random_with_shared_crossing may have a cheaper order of stages that's worse in other ways.
import random
import ./draft { Draft }
import ./helpers { car, junction_of, stretched, with_shared_crossing }
import ./junction { ClearingTime, CycleTime, Junction }
import ./movement { Arm, Demand, Heading, MinimumGreen, Mode, Movement, Span }
import ./search/planning { add_second, shortest_draft }

pub type FewIds = Int where 1 <= it <= 6

pub data ShrinkableJunction {
  movements: [(Demand, MinimumGreen); 6],
  conflicts: List<(FewIds, FewIds, ClearingTime, ClearingTime)>,
  stages: List<[FewIds; 3]>,
  spare_seconds: ClearingTime,
  is_stretched: Bool,
}

pub fn ShrinkableJunction.junction(self) -> Junction {
  var junction = junction_of([[1]], [])
  junction.is_stretched = @is_stretched
  for at, movement in @movements { junction.put_movement(car(at + 1, movement.0, movement.1)) }
  for (one, other, there, back) in @conflicts {
    junction.set_clearing(one, other, there)
    junction.set_clearing(other, one, back)
  }

  for at, wanted in @stages[..min(@stages.size, 7)] {
    junction.add_stage()
    for id in wanted {
      if every other in junction.stages[at + 1].members { not junction.conflict(id, other) } {
        junction.place(id, at + 1)
      }
    }
  }

  junction
}

pub fn ShrinkableJunction.draft(self) -> Draft {
  var draft = shortest_draft(@junction()) else panic("it has no faults")
  for _ in 0..@spare_seconds { add_second(edit draft) }
  draft
}

// The switch is on. A movement may have no stage or several greens, and two that share no stage may
// have no clearing time.
pub fn random_with_all_modes(edit chance: random.Rng) -> Junction {
  count = 1 + chance.below(6)
  var junction = junction_of(List.filled_by(count, at => [at + 1]), [])
  for id in 1..=count + chance.below(6) {
    junction.put_movement(Movement {
      ..car(id, chance.below(700), 5 + chance.below(16)),
      mode: Mode.all[min(3, chance.below(6))],
      arm: Arm.all[chance.below(4)],
      heading: Heading.all[chance.below(7)],
      span: Span.all[chance.below(3)],
    })

    for _ in 0..chance.below(3) { junction.place(id, chance.below(count)) }
  }

  for one in junction.movements.keys() {
    for other in 1..one {
      if junction.stages.any(it => it.members.has(one) and it.members.has(other)) { continue }
      if chance.below(4) == 0 { continue }
      for (ending, starting) in [(one, other), (other, one)] {
        longest = if chance.below(10) == 0 { 30 } else { 10 }
        junction.set_clearing(ending, starting, chance.below(longest))
      }
    }
  }

  stretched(junction)
}

// Most crossings have a head start.
pub fn random_with_head_starts(edit chance: random.Rng) -> Junction {
  var junction = random_with_all_modes(edit chance)
  for crossing in junction.listed().filter(it => it.mode == :walking) {
    junction.put_movement(Movement { ..crossing, head_start: chance.below(11) })
  }

  junction
}

// Each stage has a movement of its own, and most share another with the stage that's `reach` on. So
// with a reach of 1 every movement has one green, and with 2 it may have two.
pub fn random_with_overlapping_greens(
  edit chance: random.Rng,
  count: Size,
  reach: Size,
  is_stretched: Bool,
  has_head_starts: Bool,
) -> Junction {
  var junction = junction_of(List.filled(count, []), [])
  junction.is_stretched = is_stretched
  for at in 0..count {
    junction.put_movement(
      car(at + 1, min(1, chance.below(4)) * chance.below(700), 5 + chance.below(4))
    )
    junction.place(at + 1, at)
    if chance.below(4) == 0 { continue }
    wide = car(at + 11, chance.below(2) * chance.below(900), 15 + chance.below(15))
    junction.put_movement(Movement { ..wide, flow: 1000 + chance.below(3000) })
    for step in [0, reach, reach + chance.below(4) / 3] {
      junction.place(wide.id, (at + step) % count)
    }
  }

  for one in junction.movements.keys() {
    for other in junction.movements.keys() {
      if junction.stages.any(it => it.members.has(one) and it.members.has(other)) { continue }
      junction.set_clearing(one, other, chance.below(if chance.below(8) == 0 { 20 } else { 4 }))
    }
  }

  for movement in junction.listed() {
    if not has_head_starts or chance.below(2) == 0 { continue }
    junction.put_movement(Movement { ..movement, mode: :walking, head_start: chance.below(11) })
  }

  shortest = shortest_draft(junction)?.timeline.length else panic("it has no faults")
  junction.cycle = CycleTime.of(shortest + chance.below(12))
    else return random_with_overlapping_greens(
      edit chance,
      count,
      reach,
      is_stretched,
      has_head_starts,
    )
  junction
}

// The demands, minimum greens, clearing times, order and cycle vary.
pub fn random_with_shared_crossing(edit chance: random.Rng) -> Junction {
  var junction = with_shared_crossing(55 + chance.below(50))
  demand = chance.below(3) * 150
  for id in 1..=4 {
    junction.put_movement(car(id, demand, 5 + chance.below(6)))
    for other in 1..=4 { junction.set_clearing(id, other, 3 + chance.below(8)) }
  }

  junction.move_stage(1, 1 + chance.below(2))
  junction
}
