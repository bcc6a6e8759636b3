import ./helpers { car, junction_of }
import ./search/planning { shortest_draft }

test "a green that goes round the cycle's end flashes only where it really ends" {
  junction = junction_of([[1], [2], [1, 3]], [(1, 2, 4), (2, 1, 6)])
  draft = shortest_draft(junction) else panic("it has no faults")
  expect greens(draft, car(1)) == [Green { start: 20, end: 5 }]
  expect bands(draft, car(1)).map(it => "{it.start} {it.aspect.name}")
    == ["0 green", "1 flashing", "5 amber", "8 red", "18 red_amber", "20 green"]
  expect bands(draft, car(3))[0] == Band { aspect: :amber, start: 0, end: 3 }
}

test "a movement may be green twice, or always" {
  draft = shortest_draft(junction_of([[1, 2], [2], [1, 2], [2]], [])) else panic("it has no faults")
  expect greens(draft, car(1)) == [Green { start: 0, end: 5 }, Green { start: 10, end: 15 }]
  expect greens(draft, car(2)).is_empty()
  expect bands(draft, car(2)) == [Band { aspect: :green, start: 0, end: 20 }]
}
