import ./helpers { junction_of, letters }
import ./junction { StageId }
import ./random_junctions { ShrinkableJunction }

test "the changeover back to the first stage counts" {
  junction = junction_of([[1], [2], [3]], [(3, 1, 9), (1, 3, 4)])
  expect better_order(junction).map(letters) == "ACB"
  expect better_order(junction_of([], [])) is none
}

test "no shuffle beats the best order" (
  generated: ShrinkableJunction,
  moves: List<(StageId, StageId)>,
) {
  var junction = generated.junction()
  best = better_order(junction) else copy junction
  expect best.stages.sorted_by(it => it.id) == junction.stages
  for (stage, to) in moves {
    junction.move_stage(stage, to)
    expect lost_seconds(junction) >= lost_seconds(best)
  }
}
