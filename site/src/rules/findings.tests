import ./helpers { car, junction_of }
import ./movement { Mode, Movement }

test "each unserved movement is named once, and only people on foot as a crossing" {
  var junction = junction_of([[1]], [])
  for at, mode in Mode.all {
    junction.put_movement(Movement { ..car(at + 2), label: "{mode.prefix}9", mode })
  }

  expect review(junction).filter(it => not it.is_about_times).map(it => it.text) == [
    "Unserved crossing, where people never get green: F9 (north arm).",
    "In no stage, so never green: K9, T9, R9.",
  ]
}

test "every clash of every stage is named" {
  junction = junction_of(
    [[1, 2, 3], [4], [3, 4]],
    [(1, 2, 4), (2, 1, 4), (3, 1, 4), (1, 3, 4), (3, 4, 4), (4, 3, 4)],
  )
  expect review(junction).map(it => it.text)
    == ["Clash in stage A: K1 with K2, K1 with K3.", "Clash in stage C: K3 with K4."]
}
