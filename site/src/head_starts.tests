// These tests give crossings head starts, and read back what the page then shows.
import test_tabs { BrowserTab, css, open_tab }
import ./pages {
  bands, example_from_before, flagged, green_times, lines_under_chart, marks, messages, open_file,
  open_with, reopen_with, saved,
}
import ./rules/example { example }
import ./rules/helpers { stretched, turning_traffic, with_head_start }
import ./rules/movement { Movement }

with test_tabs

fn enter_head_start(tab: BrowserTab, label: Str, seconds: Int) {
  tab.click("1 · Movements")
  tab.click("Edit {label}")
  tab.type("Head start, s", "{seconds}")
  tab.click("Save")
  tab.click("3 · Stages and cycle")
}

fn has_highest_load(tab: BrowserTab, percent: Int) -> Bool {
  tab.has_text(css(".verdict"), "The highest load is {percent}%")
}

test "two of the example's crossings start before the first stage" {
  tab = open_tab("/")
  enter_head_start(tab, "F2", 2)
  enter_head_start(tab, "F4", 3)
  expect tab.texts(css(".slots > *")) == ["A 27", "7", "B 5", "8", "C 8", "6", "D 17", "12"]
  expect ["F2", "F4", "K1", "K2"].map(it => green_times(tab, it))
    == ["88–39", "87–27", "0–27", "0–39"]
  expect has_highest_load(tab, 77)
    and flagged(tab) == ["No clashes, and every movement has a stage."]
  for is_printing in [true, false] {
    tab.set_printing(is_printing)
    expect lines_under_chart(tab) == [
      "A to B | none | none",
      "B to C | none | none",
      "C to D | none | none",
      "D to A | none | F2 2 s, F4 3 s",
    ]
  }

  tab.type("Cycle slider", "63")
  expect tab.is_visible("Lengthen the cycle to 64 s") and lines_under_chart(tab).is_empty()
}

test "a head start is green in the chart, in the capacity and on the playing map" {
  tab = open_with(turning_traffic())
  expect tab.texts(css(".slots > *")) == ["A 21", "10", "B 21", "9"]
  expect tab.texts(css(".signal .times")) == ["0–21", "31–52", "0–21", "58–21"]
  expect tab.texts(css(".total")) == ["21 s", "21 s", "21 s", "24 s"]
  expect bands(tab, "F1")
    == ["0–17 s: green", "17–21 s: flashing green", "21–58 s: red", "58–61 s: green"]
  expect tab.has_text(css(".reserves"), "1573") and has_highest_load(tab, 65)
  tab.click("Check the clearing times after K2")
  expect marks(tab, "F1") == ["5 ≤ 6"]
  for (second, greens) in [(57, 0), (58, 1)] {
    tab.type("Second of the cycle", "{second}")
    expect tab.count(css(".player .shows-green")) == greens
  }
}

test "a head start counts towards a minimum green" {
  var junction = turning_traffic()
  junction.put_movement(Movement { ..junction.movements[4], minimum_green: 20 })
  junction.cycle = 43
  tab = open_with(junction)
  tab.click("Lengthen the cycle to 44 s")
  expect tab.texts(css(".slots b")) == ["A 17", "B 8"] and green_times(tab, "F1") == "41–17"
  enter_head_start(tab, "F1", 0)
  expect tab.is_visible("Lengthen the cycle to 47 s")
}

test "with greens stretched, turning traffic starts the head start after its crossing" {
  var junction = stretched(turning_traffic())
  junction.cycle = 60
  tab = open_with(junction)
  expect lines_under_chart(tab)
    == ["A to B | K1 6 s, K3 6 s | none", "B to A | none | K1 1 s, F1 4 s"]
  expect tab.texts(css(".slots b")) == ["A 17", "B 24"] and has_highest_load(tab, 56)
  expect tab.texts(css(".signal .times")) == ["59–23", "27–51", "0–23", "56–17"]
  enter_head_start(tab, "F1", 0)
  expect green_times(tab, "K1").starts_with("56–") and green_times(tab, "F1").starts_with("56–")
  expect has_highest_load(tab, 54)
}

// K2 needs 5 s of the changeover's 9 before F1, which leaves 4.
test "a head start that would break a clearing time is cut short, and the page says so" {
  var junction = with_head_start(turning_traffic(), "F1", 6)
  junction.is_stretched = each(false, true)
  tab = open_with(junction)
  expect tab.texts(css(".slots > span")) == ["10", "9"]
  expect green_times(tab, "F1").starts_with("57–") and green_times(tab, "K1").starts_with("0–")
  tab.click("Check the clearing times after K2")
  expect marks(tab, "F1") == ["5 ≤ 5"]
  for is_printing in [true, false] {
    tab.set_printing(is_printing)
    expect lines_under_chart(tab)[1] == "B to A | none | F1 4 s"
    expect tab.is_visible(
      "Head start cut short, since the changeover has no room for it: F1 gets 4 of its 6 s before stage A."
    )
  }

  enter_head_start(tab, "F1", 4)
  expect flagged(tab) == ["No clashes, and every movement has a stage."]
}

test "one warning names each of the example's head starts that's cut short" {
  tab = open_tab("/")
  crossings: List<Text> = ["F1", "F2", "F3", "F4"]
  for label in crossings { enter_head_start(tab, label, 4) }
  tab.click("Stretch greens into changeovers")
  expect tab.texts(css(".slots b")) == ["A 27", "B 6", "C 7", "D 17"]
  expect crossings.map(it => green_times(tab, it)) == ["59–78", "87–40", "59–79", "86–28"]
  expect flagged(tab) == [
    "Head start cut short, since the changeover has no room for it: F1 gets 2 of its 4 s before stage D, F2 gets 3 of its 4 s before stage A, F3 gets 2 of its 4 s before stage D.",
  ]
  expect tab.texts(css(".verdict")) == ["All demand is met. The highest load is 71%, on K2."]
  expect tab.is_visible("Use 72 s")
}

test "a crossing that's in every stage or in none has no early start to list" {
  var junction = turning_traffic()
  for (ending, starting) in [(2, 4), (4, 2)] { junction.set_clearing(ending, starting, none) }
  times = each("always", "never")
  if times == "always" { junction.place(4, 1) } else { junction.take_out(4, 0) }
  tab = open_with(junction)
  expect green_times(tab, "F1") == times
  expect lines_under_chart(tab) == ["A to B | none | none", "B to A | none | none"]
}

test "a head start is undone, saved, downloaded and opened with its crossing" {
  tab = open_tab("/")
  enter_head_start(tab, "F4", 3)
  tab.click("Undo")
  expect green_times(tab, "F4") == "0–27" and tab.count(css(".stretches")) == 0
  enter_head_start(tab, "F4", 3)
  tab.reload()
  expect green_times(tab, "F4") == "87–27"
  tab.click("Download")
  tab.click("New")
  tab.click("Empty junction")
  tab.click("Replace")
  file = tab.downloads()[0].body.utf8_lossy()
  open_file(tab, file.bytes)
  expect green_times(tab, "F4") == "87–27"
  open_file(tab, file.replace(`"head_start":3`, `"head_start":11`).bytes)
  expect messages(tab)[0].starts_with("That file isn't a junction")
  expect saved(tab) == with_head_start(example(), "F4", 3)
  open_file(tab, example_from_before(:head_starts).bytes)
  tab.click("Replace")
  expect green_times(tab, "F4") == "0–27" and saved(tab) == example()
}

test "what the browser had saved before there were head starts has none" {
  tab = reopen_with(example_from_before(:head_starts).replace("Mühlgasse", "Ring"))
  expect tab.value("Junction name") == "Lindengürtel / Ring"
  expect green_times(tab, "F4") == "0–27" and tab.count(css(".stretches")) == 0
}
