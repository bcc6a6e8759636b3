import test_tabs { css }
import ../pages { largest_stretched, lines_under_chart, open_with }
import ../rules/example { example }
import ../rules/helpers { stretched, three_stages, two_stages }

with test_tabs

test "the example's stretches are listed for each changeover, on the screen and on paper" {
  tab = open_with(stretched(example()))
  tab.set_printing(each(false, true))
  expect tab.is_visible("Ends later by") and tab.is_visible("Starts earlier by")
  expect lines_under_chart(tab) == [
    "A to B | K1 2 s, T2 1 s, F4 1 s | none",
    "B to C | K2 2 s | K3 1 s",
    "C to D | K4 1 s | F1 2 s, F3 1 s",
    "D to A | K5 5 s, K6 5 s, K7 8 s, R1 3 s, F3 1 s | T1 1 s",
  ]
}

test "with no head start, there's a list just while the switch is on and there's a chart" {
  tab = open_with(two_stages())
  expect lines_under_chart(tab) == ["A to B | K1 6 s | none", "B to A | none | K1 3 s"]
  for change in ["Stretch greens into changeovers", "Add a stage"] {
    tab.click(change)
    expect tab.count(css(".stretches")) == 0
    tab.click("Undo")
  }

  tab.click("Remove stage B")
  expect lines_under_chart(tab) == ["A to A | none | none"]
}

test "the list follows the stages' order, and not the cycle" {
  var junction = three_stages()
  junction.move_stage(2, 1)
  tab = open_with(junction)
  expect lines_under_chart(tab).map(it => it[..6]) == ["A to C", "C to B", "B to A"]
  tab.click("Use that order")
  for cycle in ["60", "120"] {
    tab.type("Cycle slider", cycle)
    expect lines_under_chart(tab)
      == ["A to B | K1 7 s | K4 3 s", "B to C | K4 4 s | none", "C to A | none | none"]
  }
}

test "the largest junction's list is whole, and fits a phone" {
  set_time_limit(120s)
  tab = open_with(largest_stretched())
  tab.resize(390, 800)
  expect lines_under_chart(tab).size == 8
    and tab.count(css(".stretches td:nth-child(2) .tag")) == 24
  for part in ["html", ".stretches", ".stretches td"] {
    expect not tab.overflows_horizontally(css(part))
  }
}
