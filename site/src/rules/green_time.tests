import ./helpers { junction_of }

test "a movement keeps the changeover between two of its stages" {
  stages = junction_of([[1, 2], [2, 3], [1]], []).stages
  timeline = Timeline([1, 2, 4], 10)
  expect green_seconds(stages, ExtraGreen {}, timeline, 1) == 24
  expect green_seconds(stages, ExtraGreen {}, timeline, 2) == 21
  expect green_seconds(stages, ExtraGreen {}, timeline, 3) == 10
}
