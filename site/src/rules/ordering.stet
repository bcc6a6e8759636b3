// This searches for the order of stages that loses the least time in changeovers.
import ./changeovers { changeovers, next, seconds_between }
import ./junction { Junction, differ_only_in_stages }

part proofs/ordering

// Returns the junction with its stages in the best order, or none if they already are. A cycle has
// no real beginning, so the first stage stays first. That leaves at most 5040 orders to try.
pub fn better_order(junction: Junction) -> Junction? {
  claim if result is some(reordered) {
    is_permutation(reordered.stages, junction.stages) and differ_only_in_stages(reordered, junction)
  }

  spec count = junction.stages.size
  spec best = result else junction
  claim if result is some(reordered) { lost_seconds(reordered) < lost_seconds(junction) }
  claim every order: List<Int> {
    if are_positions(order, count) and order.size == count {
      loss(junction, order) >= lost_seconds(best)
    }
  }

  stages = junction.stages
  if stages.is_empty() { return none }
  costs = stages.map(from => stages.map(to => Int(seconds_between(junction, from, to))))
  (lost, order) = cheapest(costs, [0])

  // The search went by the table of costs, and tried only orders that keep the first stage first.
  prove every other: List<Int> {
    if are_positions(other, count) and other.size == count { loss(junction, other) >= lost }
  } by {
    any_stage_can_be_first(costs, other, lost)
  }

  if lost >= lost_seconds(junction) { return none }

  var reordered = junction
  for to, from in order {
    // Without the first of these, the proof needs a long search.
    invariant reordered.stages.size == count and is_permutation(reordered.stages, stages)
    invariant every done in 0..to { identical(reordered.stages[done], stages[order[done]]) }

    reordered.move_stage(stages[from].id, to)
  }

  proof costs_are_losses(junction, costs, order)
  proof reordering_loses(junction, reordered, order)
  reordered
}

pub fn lost_seconds(junction: Junction) -> Int { changeovers(junction).sum() }

// Whether these are different positions among `count` stages.
spec fn are_positions(order: [Int], count: Int) -> Bool {
  order.all_distinct(at => at) and every at in order { 0 <= at < count }
}

// Returns the seconds that changeovers would take, with the stages at these positions in turn.
spec fn loss(junction: Junction, order: [Int]) -> Int {
  require are_positions(order, junction.stages.size)

  stages = junction.stages
  range_list(0, order.size).sum(
    at => Int(seconds_between(junction, stages[order[at]], stages[order[next(at, order.size)]]))
  )
}

// Returns the least loss of any order that begins with these positions, and that order.
fn cheapest(costs: [List<Int>], begun: List<Int>) -> (Int, List<Int>) {
  proved require is_square(costs) and are_positions(begun, costs.size)
  claim completes(result.1, begun, costs.size) and result.0 == cost(costs, result.1)
  claim every order: List<Int> {
    if completes(order, begun, costs.size) { cost(costs, order) >= result.0 }
  }

  count = costs.size
  var best: (Int, List<Int>)? = none
  for at in 0..count {
    invariant every order: List<Int> {
      if completes(order, begun, count) and begun.size < count and order[begun.size] < at {
        best is some(found) and cost(costs, order) >= found.0
      }
    }

    if begun.has(at) { continue }
    tried = cheapest(costs, (copy begun) + [at])
    if best is some(found) and found.0 <= tried.0 { continue }
    best = tried
  }

  if best is some(found) { return found }
  proof pigeonhole_in_range(begun, at => at, 0, count)
  (List.filled_by(count, at => costs[begun[at]][begun[next(at, count)]]).sum(), begun)
}
