import ../changeovers { changeovers }
import ../extra_green { extra_green_of }
import ../random_junctions { ShrinkableJunction }
import ./minimums { minimums }
import ./planning { shortest_draft }

fn at_least(first: Size, last: Size, seconds: Int) -> Minimum {
  Minimum { run: Run { first, last }, seconds }
}

// Three greens of 10 s are the only split of 30 that meets these.
test "a second comes out of the stage that can spare it" {
  wanted = [
    at_least(0, 0, 10), at_least(1, 1, 10), at_least(2, 2, 5), at_least(1, 2, 20),
    at_least(2, 0, 27),
  ]
  var timeline = Timeline([4, 0, 7], 10)
  expect shortened(timeline, wanted) is none
  timeline.lengthen(1)
  expect shortened(timeline, wanted) == Timeline([4, 0, 7], 10)
}

// Few drafts need shortening, so this starts from greens that are far too long.
test "a long cycle shortens to that of the shortest draft" (generated: ShrinkableJunction) {
  junction = generated.junction()
  wanted = minimums(junction, extra_green_of(junction))
  var timeline = Timeline(changeovers(junction), 60)
  while shortened(timeline, wanted) is some(shorter) { timeline = shorter }
  expect timeline.length == shortest_draft(junction)?.timeline.length
}
