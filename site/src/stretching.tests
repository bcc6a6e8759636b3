// These tests use the switch that stretches greens, and read back what the page then shows.
import test_tabs { BrowserTab, css, open_tab }
import ./pages {
  bands, example_from_before, flagged, marks, open_file, open_with, reopen_with, saved,
}
import ./rules/example { example }
import ./rules/helpers { car, stretched, three_stages, two_stages }

with test_tabs

const switch = "Stretch greens into changeovers"

fn expect_state(tab: BrowserTab, is_on: Bool, load: Int) {
  expect tab.is_checked(switch) == is_on
  expect tab.has_text(css(".verdict"), "The highest load is {load}%")
}

test "the example's load, its shortest cycle and the suggested one follow the switch" {
  tab = open_tab("/")
  expect_state(tab, false, 77)
  expect tab.is_visible("Use 80 s")
  tab.click(switch)
  expect_state(tab, true, 68)
  expect tab.texts(css(".slots > span")) == ["7", "8", "6", "12"] and tab.is_visible("Use 68 s")
  tab.type("Cycle slider", "61")
  expect tab.is_visible("Lengthen the cycle to 62 s")
  tab.click(switch)
  expect tab.is_visible("Lengthen the cycle to 66 s")
}

test "the chart, its times and its marks show the stretched greens" {
  tab = open_with(two_stages())
  expect tab.texts(css(".sum")) == ["43 s of stages + 17 s of changeovers = 60 s"]
  expect tab.texts(css(".slots > *")) == ["A 17", "10", "B 26", "7"]
  expect tab.texts(css(".signal .times")) == ["57–23", "27–53", "0–17"]
  expect tab.texts(css(".total")) == ["26 s", "26 s", "17 s"]
  expect bands(tab, "K1") == [
    "0–19 s: green",
    "19–23 s: flashing green",
    "23–26 s: amber",
    "26–55 s: red",
    "55–57 s: red and amber",
    "57–60 s: green",
  ]
  tab.click("Check the clearing times after K1")
  expect marks(tab, "K2") == ["4 ≤ 4"]
  expect_state(tab, true, 77)
  tab.click(switch)
  expect_state(tab, false, 96)
}

test "the playing map shows the stretched greens" {
  tab = open_with(two_stages())

  // K2 has amber from 53 to 56.
  for (second, aspect, reds) in [
    (18, "green", 2), (22, "flashing", 2), (23, "amber", 2), (55, "red_amber", 1), (57, "green", 2),
  ] {
    tab.type("Second of the cycle", "{second}")
    expect tab.count(css(".player .shows-{aspect}")) == 1
    expect tab.count(css(".player .shows-red")) == reds
    expect tab.has_text(css(".now"), "Changeover")
  }
}

test "a cycle that fits only with stretches has a chart, and a shorter one is refused" {
  var junction = two_stages()
  junction.put_movement(car(1, demand: 600, minimum_green: 20))
  junction.cycle = 35
  tab = open_with(junction)
  tab.click("Lengthen the cycle to 36 s")
  expect tab.texts(css(".slots b")) == ["A 11", "B 8"]
    and tab.texts(css(".signal .times"))[0] == "33–17"
  tab.click(switch)
  expect tab.count(css(".chart")) == 0 and tab.is_visible("Lengthen the cycle to 45 s")
}

test "movements that are only kept apart by stretching don't count as conflicting" {
  tab = open_with(three_stages())
  (findings, stored) = (flagged(tab), saved(tab)?.clearing_times)
  tab.click("Check the clearing times after K4")
  expect tab.count(css(".gap")) == 0
  tab.click(switch)
  expect flagged(tab) == findings and saved(tab)?.clearing_times == stored
}

test "what's said beside an offered order counts its stretches" {
  var junction = three_stages()
  junction.move_stage(2, 1)
  tab = open_with(junction)
  expect tab.is_visible("This order loses 20 s in changeovers. A → B → C would lose 18 s.")
  expect tab.texts(css(".outlook")) == ["With that order, the highest load would be 42%."]
  tab.click("Use that order")
  expect_state(tab, true, 42)
}

test "the switch is undone, saved, downloaded and opened with the junction" {
  tab = open_tab("/")
  tab.click(switch)
  tab.click("Undo")
  expect_state(tab, false, 77)
  tab.click(switch)
  tab.reload()
  expect_state(tab, true, 68)
  tab.click("Download")
  tab.click("New")
  tab.click(each("Empty junction", "Example junction"))
  tab.click("Replace")
  tab.click("3 · Stages and cycle")
  expect not tab.is_checked(switch)
  open_file(tab, tab.downloads()[0].body)
  expect_state(tab, true, 68)
  open_file(tab, example_from_before(:switch).bytes)
  tab.click("Replace")
  expect_state(tab, false, 77)
}

test "the switch is off for what the browser had saved before there was one" {
  tab = reopen_with(example_from_before(:switch).replace("Mühlgasse", "Ring"))
  expect tab.value("Junction name") == "Lindengürtel / Ring"
  expect_state(tab, false, 77)
}

test "every tab shows the same switch, and the keys undo it while it has the focus" {
  (first, second) = (open_tab("/"), open_tab("/"))
  first.click(switch)
  expect_state(second, true, 68)
  first.press("ctrl+z")
  for tab in [first, second] { expect_state(tab, false, 77) }
  first.press("ctrl+shift+z")
  expect saved(second) == stretched(example())
}
