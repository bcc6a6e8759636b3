import test_tabs { BrowserTab, css }
import ../pages { open_with, with_wide_crossings }
import ../rules/junction { CycleTime, Junction }

with test_tabs

// The order that loses least parts A from B, so that F1 needs its 25 s twice.
fn with_shared_crossing(cycle: CycleTime) -> Junction {
  var junction = with_wide_crossings([[1, 5], [2, 5], [3], [4]], 200)
  junction.set_clearing(1, 2, 7)
  junction.set_clearing(2, 1, 7)
  junction.set_clearing(4, 2, 6)
  junction.cycle = cycle
  junction
}

fn warnings(tab: BrowserTab) -> List<Text> { tab.texts(css(".order-advice .warning")) }

test "an order that would lose the chart is offered with a warning" {
  tab = open_with(with_shared_crossing(70))
  expect tab.count(css(".chart")) == 1
  expect tab.is_visible("This order loses 22 s in changeovers. A → C → B → D would lose 20 s.")
  expect warnings(tab) == ["That order needs 86 s, so it doesn't fit a cycle of 70 s."]
  tab.click("Use that order")
  expect tab.count(css(".chart")) == 0 and tab.is_visible("Lengthen the cycle to 86 s")
}

test "an order that would raise the highest load is offered with a warning" {
  tab = open_with(with_shared_crossing(90))
  expect tab.has_text(css(".verdict"), "The highest load is 59%")
  expect warnings(tab) == ["That order would raise the highest load to 100%, from 59%."]
  tab.click("Use that order")
  expect tab.texts(css(".verdict")) == ["All demand is met. The highest load is 100%, on K3, K4."]
}
