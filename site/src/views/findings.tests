import test_tabs { css, open_tab }
import ../pages { flagged, open_with, small, toggle }
import ../rules/helpers { car, junction_of }
import ../rules/movement { Heading, Mode, Movement }

with test_tabs

test "clashes are named until they're mended" {
  tab = open_with(small())
  toggle(tab, "F3", "A")
  expect flagged(tab) == ["Clash in stage A: K1 with F3."]
  toggle(tab, "F3", "A")
  expect flagged(tab) == ["No clashes, and every movement has a stage."]
}

test "an empty stage, an unserved crossing and unserved traffic are each flagged" {
  tab = open_with(small())
  tab.click("Remove stage C")
  toggle(tab, "K2", "B")
  expect flagged(tab) == [
    "Stage B is empty. Give it a movement, or remove it.",
    "Unserved crossing, where people never get green: F3 (north arm).",
    "In no stage, so never green: K2.",
  ]
  expect tab.texts(css(".unserved")) == ["K2", "F3"]
}

test "missing and doubtful clearing times are flagged" {
  var junction = small()
  junction.set_clearing(2, 1, none)
  junction.set_clearing(1, 3, none)
  junction.set_clearing(3, 1, none)
  junction.set_clearing(2, 3, 2)
  expect flagged(open_with(junction)) == [
    "A conflict needs a clearing time each way. Missing: K2 → K1.",
    "Paths meet on the map, but no clearing time keeps them apart: K1 with F3.",
    "Clearing time shorter than the 3 s of amber: K2 → F3.",
  ]
}

test "a left turn is warned of an oncoming tram but not of a car, and the chart is still drawn" {
  var junction = junction_of([[1, 2]], [])
  junction.put_movement(Movement { ..car(1), heading: each(Heading.left, Heading.ahead_left) })
  (mode, expected) = each(
    (Mode.tram, "Paths meet on the map, but no clearing time keeps them apart: K1 with T2."),
    (Mode.car, "No clashes, and every movement has a stage."),
  )
  junction.put_movement(Movement { ..car(2), label: "{mode.prefix}2", mode, arm: :south })
  tab = open_with(junction)
  expect flagged(tab) == [expected] and tab.count(css(".chart")) == 1
}

test "the example has nothing flagged" {
  expect flagged(open_tab("/")) == ["No clashes, and every movement has a stage."]
}
