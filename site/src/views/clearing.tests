import test_tabs { BrowserTab, css, open_tab, wait }
import ../pages { enter, flagged, green_times, messages, open_with, small, time_refusal }
import ../rules/helpers { car }

with test_tabs

const labels: List<Text> = ["K1", "K2", "F3"]
const at_first: List<Text> = ["x,6,4", "3,x,5", "9,7,x"]

fn open_matrix() -> BrowserTab {
  tab = open_with(small())
  tab.click("2 · Clearing times")
  tab
}

fn open_example() -> BrowserTab {
  tab = open_tab("/")
  tab.click("2 · Clearing times")
  tab
}

fn sums(tab: BrowserTab) -> List<Text> {
  tab.click("3 · Stages and cycle")
  tab.texts(css(".sum"))
}

fn rows(tab: BrowserTab) -> List<Text> {
  labels.map(
    from => labels.map(to => if from == to { "x" } else { tab.value("{from} to {to}") }).join(",")
  )
}

test "rows are the greens that end, and columns those that start" {
  tab = open_matrix()
  expect rows(tab) == at_first
  expect tab.texts(css(".matrix thead th")) == ["Ends ↓", "K1", "K2", "F3"]
  expect tab.value(css(".matrix tr:has(.mode-walking) > :nth-child(2) input")) == "9"
  tab.click("F3 to K1")
  expect tab.texts(css(".direction")) == ["F3 ends, K1 starts 9 s", "K1 ends, F3 starts 4 s"]
  expect tab.texts(css(".arrow")) == ["K1", "F3"]
}

test "a time changes only its own direction, and is kept on leaving the screen" {
  tab = open_matrix()
  tab.type("F3 to K1", "12")
  tab.click("3 · Stages and cycle")
  expect tab.texts(css(".slots > *")) == ["A 18", "6", "B 9", "5", "C 10", "12"]
  tab.click("2 · Clearing times")
  expect rows(tab) == ["x,6,4", "3,x,5", "12,7,x"]
}

test "the keys move between cells, and typing replaces a time" {
  tab = open_matrix()
  tab.click("K2 to K1")
  for key in ["right", "right", "8", "up", "left", "enter", "down", "1", "0", "enter"] {
    tab.press(key)
  }

  tab.reload()
  tab.click("2 · Clearing times")
  expect rows(tab) == ["x,6,4", "3,x,8", "9,10,x"]
}

test "half a conflict holds back the chart, and no conflict where paths meet is doubted" {
  tab = open_matrix()
  enter(tab, "K1 to F3", "")
  expect tab.attribute(css(".missing"), "aria-label") == "K1 to F3"
  tab.click("3 · Stages and cycle")
  expect tab.count(css(".chart")) == 0
  tab.click("Edit times")
  enter(tab, "F3 to K1", "")
  expect tab.count(css(".doubtful")) == 2
  expect flagged(tab)
    == ["Paths meet on the map, but no clearing time keeps them apart: K1 with F3."]
}

test "a time that isn't 0 to 60 whole seconds is turned down, and the old one stays" {
  tab = open_matrix()
  for text in ["61", "-1", "4.5", "x"] {
    enter(tab, "K1 to K2", text)
    expect rows(tab) == at_first and tab.is_disabled("Undo")
  }
}

test "a time with decimals is refused, however the entry is ended" {
  set_time_limit(240s)
  tab = open_example()
  tab.type("F1 to K1", "14,5")
  match each("enter", "up", "down", "left", "right", "tab", "cell", "screen") {
    "cell" => tab.click("F3 to K2")
    "screen" => {
      tab.click("3 · Stages and cycle")
      tab.click("2 · Clearing times")
    }
    key => tab.press(key)
  }

  expect tab.value("F1 to K1") == "12" and tab.is_disabled("Undo")
  expect messages(tab) == [time_refusal("F1 to K1", "14,5")]
  expect sums(tab) == ["57 s of stages + 33 s of changeovers = 90 s"]
  expect messages(tab) == [time_refusal("F1 to K1", "14,5")]
}

test "a new conflict is shown only once its times have been taken" {
  tab = open_example()
  enter(tab, "K1 to F4", "4,5")
  enter(tab, "F4 to K1", "7.5", key: "right")
  expect tab.value("K1 to F4") == "" and tab.value("F4 to K1") == ""
  expect messages(tab) == [time_refusal("K1 to F4", "4,5"), time_refusal("F4 to K1", "7.5")]
  enter(tab, "K1 to F4", "5")
  enter(tab, "F4 to K1", "8", key: "right")
  tab.click("3 · Stages and cycle")
  expect flagged(tab) == ["Clash in stage A: K1 with F4."] and tab.count(css(".chart")) == 0
}

test "a time is refused in the bottom row, and typing then replaces the old one" {
  tab = open_example()
  enter(tab, "F4 to K4", "61")
  expect tab.value("F4 to K4") == "6" and messages(tab) == [time_refusal("F4 to K4", "61")]
  for key in ["0", "enter"] { tab.press(key) }
  expect tab.value("F4 to K4") == "0"
}

test "an arrow key that has nowhere to go still ends a good entry" {
  tab = open_matrix()
  enter(tab, "F3 to K1", "12", key: each("left", "down"))
  expect tab.texts(css(".direction b")) == ["12 s", "4 s"] and tab.is_focused("F3 to K1")
}

test "a refusal can still be read after later entries, and is no step to undo" {
  tab = open_example()
  enter(tab, "F1 to K1", "14,5")
  enter(tab, "F3 to K1", "10")
  expect tab.value("F1 to K1") == "12" and tab.value("F3 to K1") == "10"
  wait(10m)
  expect messages(tab) == [time_refusal("F1 to K1", "14,5")]
  tab.click("Undo")
  expect tab.value("F3 to K1") == "9" and tab.is_disabled("Undo")
  tab.click("Dismiss")
  expect messages(tab).is_empty()
}

fn is_in_sight(tab: BrowserTab, message: Str) -> Bool {
  list = tab.bounding_box(css(".toasts"))
  box = tab.bounding_box(css(".toast > *", text: message))
  list.y <= box.y and box.y + box.height <= list.y + list.height
}

test "a long run of refusals scrolls, brings a new one into sight, and isn't printed" {
  set_time_limit(120s)
  tab = open_matrix()
  for seconds in 1..=12 { enter(tab, "K1 to K2", "{seconds},5") }
  expect not is_in_sight(tab, time_refusal("K1 to K2", "1,5"))
  tab.scroll_by(css(".toasts"), 0.0, 2000.0)
  expect is_in_sight(tab, time_refusal("K1 to K2", "1,5"))
  enter(tab, "K2 to K1", "x")
  expect is_in_sight(tab, time_refusal("K2 to K1", "x"))
  tab.set_printing(true)
  expect rows(tab) == at_first and messages(tab).is_empty()
}

test "a good time is taken with no message, and Enter moves down" {
  tab = open_example()
  enter(tab, "F1 to K1", "15")
  expect messages(tab).is_empty() and tab.is_focused("F2 to K1")
  expect sums(tab) == ["54 s of stages + 36 s of changeovers = 90 s"]
  expect tab.texts(css(".slots > :last-child")) == ["15"]
}

test "a whole matrix is pasted from a spreadsheet as one step" {
  tab = open_matrix()
  tab.paste("K1 to K1", "X\t\t11\n\tX\t0\n13\t14\tX\n")
  expect rows(tab) == ["x,,11", ",x,0", "13,14,x"]
  tab.click("Undo")
  expect rows(tab) == at_first
}

test "a cell keeps its direction where the labels aren't in the order they were entered" {
  var junction = small()
  junction.put_movement(Movement { ..car(1), label: "K9" })
  tab = open_with(junction)
  tab.click("2 · Clearing times")
  tab.paste("K2 to K9", "\u{a0}11\t12\r\nX\t１３\r\n")
  enter(tab, "F3 to K2", "14")
  expect ["K2 to K9", "K2 to F3", "K9 to K2", "K9 to F3", "F3 to K2", "F3 to K9"].map(
    cell => tab.value(cell)
  ) == ["11", "12", "6", "13", "14", "9"]
  tab.click("3 · Stages and cycle")
  expect tab.texts(css(".changeover strong")) == ["6 s", "12 s", "9 s"]
}

test "a lone value is pasted as if it were typed, and a copied cell at once" {
  tab = open_matrix()
  tab.paste("K1 to K2", "14,5")
  tab.press("enter")
  expect messages(tab) == [time_refusal("K1 to K2", "14,5")] and rows(tab) == at_first
  tab.paste("K1 to K2", "15\r\n")
  expect rows(tab) == ["x,15,4", "3,x,5", "9,7,x"] and tab.is_enabled("Undo")
}

test "a block that's pasted over a half-typed time replaces it" {
  tab = open_matrix()
  tab.type("K1 to K2", "7")
  tab.paste("K1 to K2", "20\t21")
  expect rows(tab)[0] == "x,20,21"
  tab.press("enter")
  expect rows(tab)[0] == "x,20,21"
}

test "a block puts back the time that was half typed over or deleted" {
  set_time_limit(240s)
  (key, block) = each(("1", "12\t9\t12\r\n"), ("1", "12\r\n"), ("delete", "12\t9\t12\r\n"))
  tab = open_example()
  tab.click("F1 to K1")
  tab.press(key)
  tab.paste("F1 to K1", block)
  expect tab.value("F1 to K1") == "12"
  tab.press("tab")
  expect tab.value("F1 to K1") == "12"
  tab.reload()
  tab.click("2 · Clearing times")
  expect tab.value("F1 to K1") == "12"
  tab.click("3 · Stages and cycle")
  expect green_times(tab, "F1") == "61–78"
  expect green_times(tab, "K1") == "0–27"
}

test "a pasted blank replaces a half-typed time, and Undo doesn't bring such a time back" {
  tab = open_example()
  tab.type("K1 to K2", "5")
  tab.paste("K1 to K2", "\t\r\n")
  expect tab.value("K1 to K2") == "" and flagged(tab).is_empty()
  tab.type("F1 to K1", "1")
  tab.paste("F1 to K1", "13\t9\t12\r\n")
  expect tab.value("F1 to K1") == "13"
  tab.click("Undo")
  expect tab.value("F1 to K1") == "12" and tab.is_disabled("Undo")
}

const at_k1_k5: List<Text> = ["K1 to K5", "K1 to K6", "K2 to K5", "K2 to K6"]

test "empty lines after a block with tabs clear nothing, and needn't fit" {
  tab = open_example()
  tab.paste("K1 to K5", "7\t7\n\n")
  expect at_k1_k5.map(cell => tab.value(cell)) == ["7", "7", "6", "4"]
  tab.paste("F4 to K4", "7\t7\r\n\r\n\r\n")
  expect tab.value("F4 to K4") == "7" and tab.value("F4 to K5") == "7" and messages(tab).is_empty()
}

test "a line of just tabs clears its times, and so does an empty line in a single column" {
  tab = open_example()
  tab.paste("K1 to K5", "7\t7\n\t\n")
  expect at_k1_k5.map(cell => tab.value(cell)) == ["7", "7", "", ""]
  for cell in at_k1_k5[2..] { expect tab.attribute(cell, "placeholder") == "?" }
  expect tab.count(css(".missing")) == 2
  tab.click("Undo")
  tab.paste("K1 to K5", "7\n\n")
  expect at_k1_k5.map(cell => tab.value(cell)) == ["7", "6", "", "4"]
}

test "a block that's too large or has a bad entry changes nothing" {
  tab = open_matrix()
  tab.paste("K1 to K2", "1\t2\t3")
  expect tab.is_visible("Nothing was pasted, because the block runs past the edge of the matrix.")
  tab.paste("K1 to K2", "1\t4,5")
  expect tab.is_visible("{time_refusal("K1 to F3", "4,5")} Nothing was pasted.")
  expect rows(tab) == at_first
}

test "a refused block's message names the bad entry's cell, and stays" {
  tab = open_example()
  tab.paste("F1 to K1", "13\t10\n\t\n4,5\t12\n")
  wait(10s)
  expect messages(tab) == ["{time_refusal("F3 to K1", "4,5")} Nothing was pasted."]
  expect tab.value("F1 to K1") == "12" and tab.is_disabled("Undo")
}

test "Ctrl+Z in a cell takes back a pasted block, and leaves an earlier time alone" {
  tab = open_example()
  enter(tab, "F1 to K1", "15")
  tab.paste("K1 to K4", "1\t2\t3\n")
  tab.press("ctrl+z")
  expect ["F1 to K1", "K1 to K4"].map(cell => tab.value(cell)) == ["15", "5"]
  expect sums(tab) == ["54 s of stages + 36 s of changeovers = 90 s"]
}

test "Ctrl+Z in a cell takes back a time that was entered, as well as its text" {
  tab = open_example()
  enter(tab, "F1 to K1", "5")
  tab.press("ctrl+z")
  expect tab.value("F1 to K1") == "12" and tab.is_disabled("Undo")
}
