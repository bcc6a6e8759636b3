import ./helpers { car, junction_of, with_head_start }
import ./movement { Mode, Movement }

test "each unserved movement is named once, and only people on foot as a crossing" {
  var junction = junction_of([[1]], [])
  for at, mode in Mode.all {
    junction.put_movement(Movement { ..car(at + 2), label: "{mode.prefix}9", mode })
  }

  expect review(junction).filter(it => not it.is_about_times).map(it => it.text) == [
    "Unserved crossing, where people never get green: F9 (north arm).",
    "In no stage, so never green: K9, T9, R9.",
  ]
}

test "every clash of every stage is named" {
  junction = junction_of(
    [[1, 2, 3], [4], [3, 4]],
    [(1, 2, 4), (2, 1, 4), (3, 1, 4), (1, 3, 4), (3, 4, 4), (4, 3, 4)],
  )
  expect review(junction).map(it => it.text)
    == ["Clash in stage A: K1 with K2, K1 with K3.", "Clash in stage C: K3 with K4."]
}

test "a head start is warned of before just the stages where it's cut short" {
  var junction = junction_of([[1, 4], [2], [1], [3]], [])
  for (one, other, seconds) in [(1, 2, 5), (1, 3, 4), (3, 4, 6)] {
    junction.set_clearing(one, other, seconds)
    junction.set_clearing(other, one, seconds)
  }

  lead = "Head start cut short, since the changeover has no room for it"
  expect stage_warnings(with_head_start(junction, "K1", 0)) == []
  expect stage_warnings(with_head_start(junction, "K1", 2))
    == ["{lead}: K1 gets 0 of its 2 s before stage C."]
  expect stage_warnings(with_head_start(junction, "K1", 3))
    == ["{lead}: K1 gets 0 of its 3 s before stage C, K1 gets 2 of its 3 s before stage A."]
}
