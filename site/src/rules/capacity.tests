import ./draft { plan }
import ./helpers { car, junction_of }
import ./movement { Demand }
import ./random_junctions { ShrinkableJunction }

test "one vehicle too many is an overload" {
  expect capacity(car(1), 20, 70) == 514
  expect load(car(1, demand: 514), 20, 70) == 100
  expect load(car(1, demand: 515), 20, 70) == 101
}

test "the suggested cycle is the shortest comfortable one, or else the least loaded" {
  easy = [Peak { cycle: 50, load: 86 }, Peak { cycle: 51, load: 85 }, Peak { cycle: 52, load: 70 }]
  hard = [Peak { cycle: 50, load: 99 }, Peak { cycle: 51, load: 95 }, Peak { cycle: 52, load: 95 }]
  expect suggested(easy)?.cycle == 51 and suggested(hard)?.cycle == 51
  expect suggested([]) is none
}

test "a cycle's peak is what its draft really has" (
  generated: ShrinkableJunction,
  cycle: CycleTime,
) {
  var junction = generated.junction()
  peak = peaks(junction).first_where(it => it.cycle == cycle)?.load
  junction.cycle = cycle
  if plan(junction) is :ready(draft) {
    expect peak == highest_load(draft)
  } else {
    expect peak is none
  }
}

test "no other split of two stages has a lower peak" (one: Demand, other: Demand) {
  var junction = junction_of([[1], [2]], [(1, 2, 4), (2, 1, 6)])
  junction.put_movement(car(1, demand: one))
  junction.put_movement(car(2, demand: other))
  :ready(draft) = plan(junction) else panic("it fits in 90 seconds")
  for green in 5..=75 {
    expect highest_load(draft) <= max((one * 5).ceil_div(green), (other * 5).ceil_div(80 - green))
  }
}
