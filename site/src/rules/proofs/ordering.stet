part of ordering

spec fn is_square(costs: [List<Int>]) -> Bool {
  every row in costs { row.size == costs.size }
}

spec fn completes(order: [Int], begun: [Int], count: Int) -> Bool {
  are_positions(order, count) and order.size == count and begun.is_prefix_of(order)
}

spec fn cost(costs: [List<Int>], order: [Int]) -> Int {
  require is_square(costs) and are_positions(order, costs.size)

  range_list(0, order.size).sum(at => costs[order[at]][order[next(at, order.size)]])
}

proof fn costs_are_losses(junction: Junction, costs: [List<Int>], order: [Int]) {
  require is_square(costs)
    and costs.size == junction.stages.size
    and are_positions(order, costs.size)
  require every from in 0..costs.size {
    every to in 0..costs.size {
      costs[from][to] == seconds_between(junction, junction.stages[from], junction.stages[to])
    }
  }

  claim cost(costs, order) == loss(junction, order)
}

proof fn reordering_loses(junction: Junction, reordered: Junction, order: [Int]) {
  require are_positions(order, junction.stages.size) and order.size == reordered.stages.size
  require differ_only_in_stages(reordered, junction)
  require every at, from in order { identical(reordered.stages[at], junction.stages[from]) }
  claim lost_seconds(reordered) == loss(junction, order)
}

// A cycle loses the same from wherever it's begun, so only orders with one first stage need trying.
proof fn any_stage_can_be_first(costs: [List<Int>], order: List<Int>, least: Int) {
  require is_square(costs) and are_positions(order, costs.size) and order.size == costs.size > 0
  require every other: List<Int> {
    if are_positions(other, costs.size) and other.size == costs.size and other[0] == 0 {
      cost(costs, other) >= least
    }
  }

  claim cost(costs, order) >= least

  pigeonhole_in_range(order, at => at, 0, costs.size)
  if order.find(0) is some(first) { turning_costs_nothing(costs, order, first) }
}

proof fn turning_costs_nothing(costs: [List<Int>], order: List<Int>, first: Int) {
  require is_square(costs) and are_positions(order, costs.size) and 0 <= first < order.size

  spec turned = order[first..] + order[..first]
  claim are_positions(turned, costs.size) and cost(costs, turned) == cost(costs, order)

  legs = range_list(0, order.size).map(at => costs[order[at]][order[next(at, order.size)]])
  turned_legs =
    range_list(0, turned.size).map(at => costs[turned[at]][turned[next(at, turned.size)]])
  prove turned_legs == legs[first..] + legs[..first]
  prove turned_legs.sum() == legs.sum()
}
