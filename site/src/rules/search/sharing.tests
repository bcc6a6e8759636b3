import ../helpers { car, junction_of }

const all_three = Run { first: 0, last: 2 }

test "if two stages share the busiest movement, their next busiest decides" {
  var junction = junction_of([[1, 2], [1, 3], [4]], [])
  junction.put_movement(car(1, demand: 900))
  junction.put_movement(car(2, demand: 100))
  junction.put_movement(car(3, demand: 200))
  junction.put_movement(car(4, demand: 300))
  expect neediest(junction, ExtraGreen {}, Timeline([0, 0, 0], 5), all_three, []) == 1
}

test "a stage that helps two minimums comes before a busier one" {
  var junction = junction_of([[1], [2], [3]], [])
  junction.put_movement(car(1, demand: 900))
  minimums = [
    Minimum { run: Run { first: 0, last: 1 }, seconds: 30 },
    Minimum { run: Run { first: 1, last: 2 }, seconds: 30 },
  ]
  expect neediest(junction, ExtraGreen {}, Timeline([0, 0, 0], 5), all_three, minimums) == 1
}
