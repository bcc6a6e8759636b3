import random
import ../example { example }
import ../helpers { car, junction_of, stretched, three_stages, two_stages, with_head_start }
import ../junction { CycleTime }
import ../movement { Demand }
import ../random_junctions {
  FewIds, ShrinkableJunction, random_with_all_modes, random_with_head_starts,
}

fn slots_of(junction: Junction) -> List<(Size, Size)> {
  :ready(draft) = plan(junction) else return []
  draft.timeline.slots.map(slot => (slot.green, slot.changeover))
}

test "green is shared in proportion to demand" {
  var junction = junction_of([[1], [2]], [(1, 2, 4), (2, 1, 8)])
  junction.put_movement(car(1, demand: 600))
  junction.put_movement(car(2, demand: 300))
  expect slots_of(junction) == [(52, 4), (26, 8)]
}

test "with no demand, green is shared evenly" {
  expect slots_of(junction_of([[1], [2]], [(1, 2, 4), (2, 1, 7)])) == [(40, 4), (39, 7)]
  expect slots_of(junction_of([[1]], [])) == [(90, 0)]
}

test "no other split of two stages has a lower peak" (one: Demand, other: Demand) {
  var junction = junction_of([[1], [2]], [(1, 2, 4), (2, 1, 6)])
  junction.put_movement(car(1, demand: one))
  junction.put_movement(car(2, demand: other))
  :ready(draft) = plan(junction) else panic("it fits in 90 seconds")
  for green in 5..=75 {
    expect highest_load(draft) <= max((one * 5).ceil_div(green), (other * 5).ceil_div(80 - green))
  }
}

test "a clash gives no draft" {
  expect plan(junction_of([[1, 2]], [(1, 2, 4), (2, 1, 8)])) is :faulty
}

test "a quiet stage is held for a clearing time that passes over it and the cycle's end" {
  var junction = junction_of([[1], [2], [3]], [(1, 2, 4), (2, 1, 25)])
  junction.put_movement(car(1, demand: 600))
  expect slots_of(junction) == [(56, 4), (5, 0), (25, 0)]
}

test "a cycle that's a second too short is refused" {
  var junction = junction_of([[1], [2]], [(1, 2, 10), (2, 1, 11)])
  junction.cycle = 30
  expect plan(junction) is :too_short(31)
  junction.cycle = 31
  expect slots_of(junction) == [(5, 10), (5, 11)]
}

test "minimum greens that overlap in a ring share their seconds" {
  var junction = junction_of([[1, 2], [2, 3], [3, 1]], [])
  for id in 1..=3 { junction.put_movement(car(id, minimum_green: 30)) }
  expect shortest_draft(junction)?.timeline.length == 45
}

// K4 and K5 share the fifth stage, and K1 and K2 the second. So K3's 5 s, K4's 30 and K1's 20 are
// all that's needed, but handing out seconds one at a time took 62.
test "a cycle is drafted if any split of its greens fits" {
  var junction = junction_of([[1, 5], [1, 2], [2, 3], [4], [4, 5]], [])
  for (id, demand, minimum_green) in [
    (1, 300, 20), (2, 100, 20), (3, 400, 5), (4, 0, 30), (5, 100, 25),
  ] {
    junction.put_movement(car(id, demand, minimum_green))
  }

  junction.cycle = 55
  :ready(draft) = plan(junction) else panic("it fits in 55 seconds")
  expect [1, 2, 3, 4].map(id => draft.green_seconds(id)) == [20, 20, 5, 30]
  junction.cycle = 54
  expect plan(junction) is :too_short(55)
}

// Returns the highest load with the switch on, and then with it off.
fn loads_of(junction: Junction) -> List<Int> {
  [true, false].filter_map(is_on => {
    var switched = copy junction
    switched.is_stretched = is_on
    if plan(switched) is :ready(draft) { some(highest_load(draft)) } else { none }
  })
}

test "stretches lower the example's highest load and its shortest cycle" {
  junction = stretched(example())
  expect slots_of(junction).map(it => it.1) == [7, 8, 6, 12] and loads_of(junction) == [68, 77]
  expect shortest_draft(junction)?.timeline.length == 62
    and shortest_draft(example())?.timeline.length == 66
}

test "the split counts stretched seconds" {
  var junction = two_stages()
  expect slots_of(junction) == [(17, 10), (26, 7)] and loads_of(junction) == [77, 96]
  junction.put_movement(Movement { ..junction.movements[1], heading: :ahead_right })
  expect loads_of(junction) == [84, 96]
  junction.put_movement(Movement { ..junction.movements[3], span: :entry })
  expect slots_of(junction) == [(17, 10), (26, 7)] and loads_of(junction) == [77, 96]
  expect slots_of(three_stages()).map(it => it.1) == [10, 4, 4]
  expect loads_of(three_stages()) == [42, 48]
}

// K1 has two greens, so the split isn't always the best. Counting the stretches from the start
// leads to a highest load of 119%, where the split without them has 116%.
test "switching on doesn't raise the highest load, even if a movement has two greens" {
  var junction = junction_of([[1, 2, 4], [2, 3, 5], [2, 3], [1], [4, 5]], [])
  for (id, demand, minimum_green) in [
    (1, 795, 5), (2, 354, 21), (3, 529, 5), (4, 803, 25), (5, 517, 5),
  ] {
    junction.put_movement(car(id, demand, minimum_green))
  }

  for (one, other) in [(1, 3), (1, 5), (3, 4)] {
    junction.set_clearing(one, other, 4)
    junction.set_clearing(other, one, 4)
  }

  junction.cycle = 59
  expect loads_of(junction) == [116, 116]
  expect peaks(stretched(junction)).first_where(it => it.cycle == 59)?.load == 116
}

test "a cycle's peak is what its draft really has" (
  generated: ShrinkableJunction,
  cycle: CycleTime,
) {
  var junction = generated.junction()
  peak = peaks(junction).first_where(it => it.cycle == cycle)?.load
  junction.cycle = cycle
  if plan(junction) is :ready(draft) {
    expect peak == highest_load(draft)
  } else {
    expect peak is none
  }
}

test "switching on never raises a point of the plot, or loses one" {
  set_time_limit(120s)
  var chance = random.new(each(0..40))
  junction = if each(false, true) {
    random_with_head_starts(edit chance)
  } else {
    random_with_all_modes(edit chance)
  }

  switched_on = peaks(junction)
  for unstretched in peaks(junction.unstretched()) {
    expect switched_on.any(it => it.cycle == unstretched.cycle and it.load <= unstretched.load)
  }
}

test "stretched seconds count towards a minimum green" {
  var junction = two_stages()
  junction.put_movement(car(1, demand: 600, minimum_green: 20))
  junction.cycle = 36
  expect slots_of(junction) == [(11, 10), (8, 7)]
  junction.cycle = 35
  expect plan(junction) is :too_short(36)
  junction.is_stretched = false
  expect plan(junction) is :too_short(45)
}

test "a stage is held for a clearing time that passes over it, with the switch on or off" {
  var junction = three_stages(k1_to_k3: 25)
  junction.is_stretched = each(true, false)
  junction.cycle = 46
  expect plan(junction) is :too_short(47)
  junction.cycle = 47
  expect slots_of(junction) == [(10, 10), (11, 4), (8, 4)]
}

test "a stage is held for a head start too, if the crossing's clearing time passes over it" {
  var junction = with_head_start(
    junction_of([[1], [2], [3]], [(1, 3, 20), (3, 1, 4), (2, 3, 0), (3, 2, 0)]),
    "K3",
    3,
  )
  junction.is_stretched = each(true, false)

  // B to C takes no time, so there's no room for the head start until K4 makes some.
  expect shortest_draft(junction)?.timeline.slots.map(it => it.green) == [5, 20, 5]
  junction.put_movement(car(4))
  junction.place(4, 2)
  for (ending, starting) in [(2, 4), (4, 2)] { junction.set_clearing(ending, starting, 6) }
  draft = shortest_draft(junction) else panic("it has no faults")
  expect draft.timeline.slots.map(it => it.green) == [5, 17, 5]
  expect draft.is_green(3, 25) and not draft.is_green(3, 24)
}

test "a head start begins in the stage before if nothing there is in its way, for each green" {
  var junction = with_head_start(junction_of([[1, 2], [1], [1, 2], [1]], []), "K2", 8)
  junction.is_stretched = each(true, false)
  draft = shortest_draft(junction) else panic("it has no faults")
  expect draft.timeline.slots.map(it => it.green) == [5, 9, 5, 9]
  expect List.filled_by(28, at => at).filter(at => not draft.is_green(2, at)) == [5, 19]
}

type Seconds = Int where 5 <= it <= 20

// Once the first stage's green is chosen, the least for each of the others follows from it.
test "four stages with overlapping greens get the shortest cycle there is" (
  need: [Seconds; 8],
  demand: [FewIds; 4],
) {
  var junction = junction_of([[1, 2, 5], [2, 3, 6], [3, 4, 7], [4, 1, 8]], [])
  for id in 1..=4 {
    junction.put_movement(car(id, minimum_green: need[id - 1] + 10))
  }

  for id in 5..=8 {
    junction.put_movement(car(id, demand: demand[id - 5], minimum_green: need[id - 1]))
  }

  var best = 999
  for a in need[4]..=30 {
    b = max(Int(need[5]), need[1] + 10 - a)
    c = max(Int(need[6]), need[2] + 10 - b)
    d = max(max(Int(need[7]), need[3] + 10 - c), need[0] + 10 - a)
    best = min(best, a + b + c + d)
  }

  expect Int(shortest_draft(junction)?.timeline.length else 0) == best
}
