// This searches for the order of stages that loses the least time in changeovers.
import ./changeovers { changeovers, seconds_between }
import ./junction { Junction, differ_only_in_stages }

// Returns the junction with its stages in the best order, or none if they already are. A cycle has
// no real beginning, so the first stage stays first. That leaves at most 5040 orders to try.
pub fn better_order(junction: Junction) -> Junction? {
  claim if result is some(reordered) {
    is_permutation(reordered.stages, junction.stages) and differ_only_in_stages(reordered, junction)
  }

  stages = junction.stages
  if stages.is_empty() { return none }
  costs = stages.map(from => stages.map(to => Int(seconds_between(junction, from, to))))
  (lost, order) = cheapest(costs, [0])
  if lost >= lost_seconds(junction) { return none }

  var reordered = junction
  for to, from in order { reordered.move_stage(stages[from].id, to) }
  reordered
}

pub fn lost_seconds(junction: Junction) -> Int { changeovers(junction).sum() }

// Returns the least loss of any order that begins with these positions, and that order.
fn cheapest(costs: [List<Int>], begun: List<Int>) -> (Int, List<Int>) {
  count = costs.size
  unused = List.filled_by(count, at => Int(at)).filter(at => not begun.has(at))
  if unused.map(at => cheapest(costs, (copy begun) + [at])).min() is some(best) { return best }
  (List.filled_by(count, at => costs[begun[at]][begun[(at + 1) % count]]).sum(), begun)
}
