// These test the matrix's layout, and typing into it. matrix_pasting.tests shares their helpers.
import random
import test_tabs { BrowserTab, css, open_tab, wait }
import ../pages { enter, flagged, messages, open_with, saved, small, time_refusal }
import ../rules/junction { Junction }
import ./entering { each_session }

with test_tabs

pub const labels: List<Text> = ["K1", "K2", "F3"]
pub const at_first: List<Text> = ["x,6,4", "3,x,5", "9,7,x"]

pub fn open_matrix() -> BrowserTab {
  tab = open_with(small())
  tab.click("2 · Clearing times")
  tab
}

pub fn open_example() -> BrowserTab {
  tab = open_tab("/")
  tab.click("2 · Clearing times")
  tab
}

pub fn sums(tab: BrowserTab) -> List<Text> {
  tab.click("3 · Stages and cycle")
  tab.texts(css(".sum"))
}

pub fn rows(tab: BrowserTab) -> List<Text> {
  labels.map(
    from => labels.map(to => if from == to { "x" } else { tab.value("{from} to {to}") }).join(",")
  )
}

// Each of the small junction's cells is at the matrix's edge for some key.
pub table Cell | label: Str | ending: Int | starting: Int {
  k1_k2        | "K1 to K2" | 1           | 2
  k1_f3        | "K1 to F3" | 1           | 3
  k2_k1        | "K2 to K1" | 2           | 1
  k2_f3        | "K2 to F3" | 2           | 3
  f3_k1        | "F3 to K1" | 3           | 1
  f3_k2        | "F3 to K2" | 3           | 2
}

pub fn text_of(time: Int?) -> Text { time.map(it => "{it}") else "" }

pub fn expect_matrix(tab: BrowserTab, junction: Junction) {
  expect saved(tab) == junction
  for cell in Cell.all {
    expect tab.value(cell.label) == text_of(junction.clearing(cell.ending, cell.starting))
  }
}

test "rows are the greens that end, and columns those that start" {
  tab = open_matrix()
  expect rows(tab) == at_first
  expect tab.texts(css(".matrix thead th")) == ["Ends ↓", "K1", "K2", "F3"]
  expect tab.value(css(".matrix tr:has(.mode-walking) > :nth-child(2) input")) == "9"
  tab.click("F3 to K1")
  expect tab.texts(css(".direction")) == ["F3 ends, K1 starts 9 s", "K1 ends, F3 starts 4 s"]
  expect tab.texts(css(".arrow")) == ["K1", "F3"]
}

test "a time changes only its own direction, and is kept on leaving the screen" {
  tab = open_matrix()
  tab.type("F3 to K1", "12")
  tab.click("3 · Stages and cycle")
  expect tab.texts(css(".slots > *")) == ["A 18", "6", "B 9", "5", "C 10", "12"]
  tab.click("2 · Clearing times")
  expect rows(tab) == ["x,6,4", "3,x,5", "12,7,x"]
}

test "the keys move between cells, and typing replaces a time" {
  tab = open_matrix()
  tab.click("K2 to K1")
  for key in ["right", "right", "8", "up", "left", "enter", "down", "1", "0", "enter"] {
    tab.press(key)
  }

  tab.reload()
  tab.click("2 · Clearing times")
  expect rows(tab) == ["x,6,4", "3,x,8", "9,10,x"]
}

test "a good time is taken with no message, and Enter moves down" {
  tab = open_example()
  enter(tab, "F1 to K1", "15")
  expect messages(tab).is_empty() and tab.is_focused("F2 to K1")
  expect sums(tab) == ["54 s of stages + 36 s of changeovers = 90 s"]
  expect tab.texts(css(".slots > :last-child")) == ["15"]
}

test "an arrow key that has nowhere to go still ends a good entry" {
  tab = open_matrix()
  enter(tab, "F3 to K1", "12", key: each("left", "down"))
  expect tab.texts(css(".direction b")) == ["12 s", "4 s"] and tab.is_focused("F3 to K1")
}

test "half a conflict holds back the chart, and no conflict where paths meet is doubted" {
  tab = open_matrix()
  enter(tab, "K1 to F3", "")
  expect tab.attribute(css(".missing"), "aria-label") == "K1 to F3"
  tab.click("3 · Stages and cycle")
  expect tab.count(css(".chart")) == 0
  tab.click("Edit times")
  enter(tab, "F3 to K1", "")
  expect tab.count(css(".doubtful")) == 2
  expect flagged(tab)
    == ["Paths meet on the map, but no clearing time keeps them apart: K1 with F3."]
}

test "a time that isn't 0 to 60 whole seconds is turned down, and the old one stays" {
  tab = open_matrix()
  for text in ["61", "-1", "4.5", "x"] {
    enter(tab, "K1 to K2", text)
    expect rows(tab) == at_first and tab.is_disabled("Undo")
  }
}

test "a time with decimals is refused, however the entry is ended" {
  set_time_limit(240s)
  tab = open_example()
  tab.type("F1 to K1", "14,5")
  match each("enter", "up", "down", "left", "right", "tab", "cell", "screen") {
    "cell" => tab.click("F3 to K2")
    "screen" => {
      tab.click("3 · Stages and cycle")
      tab.click("2 · Clearing times")
    }
    key => tab.press(key)
  }

  expect tab.value("F1 to K1") == "12" and tab.is_disabled("Undo")
  expect messages(tab) == [time_refusal("F1 to K1", "14,5")]
  expect sums(tab) == ["57 s of stages + 33 s of changeovers = 90 s"]
  expect messages(tab) == [time_refusal("F1 to K1", "14,5")]
}

test "a new conflict is shown only once its times have been taken" {
  tab = open_example()
  enter(tab, "K1 to F4", "4,5")
  enter(tab, "F4 to K1", "7.5", key: "right")
  expect tab.value("K1 to F4") == "" and tab.value("F4 to K1") == ""
  expect messages(tab) == [time_refusal("K1 to F4", "4,5"), time_refusal("F4 to K1", "7.5")]
  enter(tab, "K1 to F4", "5")
  enter(tab, "F4 to K1", "8", key: "right")
  tab.click("3 · Stages and cycle")
  expect flagged(tab) == ["Clash in stage A: K1 with F4."] and tab.count(css(".chart")) == 0
}

test "a time is refused in the bottom row, and typing then replaces the old one" {
  tab = open_example()
  enter(tab, "F4 to K4", "61")
  expect tab.value("F4 to K4") == "6" and messages(tab) == [time_refusal("F4 to K4", "61")]
  for key in ["0", "enter"] { tab.press(key) }
  expect tab.value("F4 to K4") == "0"
}

test "a refusal can still be read after later entries, and is no step to undo" {
  tab = open_example()
  enter(tab, "F1 to K1", "14,5")
  enter(tab, "F3 to K1", "10")
  expect tab.value("F1 to K1") == "12" and tab.value("F3 to K1") == "10"
  wait(10m)
  expect messages(tab) == [time_refusal("F1 to K1", "14,5")]
  tab.click("Undo")
  expect tab.value("F3 to K1") == "9" and tab.is_disabled("Undo")
  tab.click("Dismiss")
  expect messages(tab).is_empty()
}

fn is_in_sight(tab: BrowserTab, message: Str) -> Bool {
  list = tab.bounding_box(css(".toasts"))
  box = tab.bounding_box(css(".toast > *", text: message))
  list.y <= box.y and box.y + box.height <= list.y + list.height
}

test "a long run of refusals scrolls, brings a new one into sight, and isn't printed" {
  set_time_limit(120s)
  tab = open_matrix()
  for seconds in 1..=12 { enter(tab, "K1 to K2", "{seconds},5") }
  expect not is_in_sight(tab, time_refusal("K1 to K2", "1,5"))
  tab.scroll_by(css(".toasts"), 0.0, 2000.0)
  expect is_in_sight(tab, time_refusal("K1 to K2", "1,5"))
  enter(tab, "K2 to K1", "x")
  expect is_in_sight(tab, time_refusal("K2 to K1", "x"))
  tab.set_printing(true)
  expect rows(tab) == at_first and messages(tab).is_empty()
}

test "every clearing time is taken or refused with a message" {
  set_time_limit(240s)
  tab = open_matrix()
  var junction = small(), history = List<Junction>(), refusals = List<Text>()
  var chance = random.new(1)
  for entry in each_session(edit chance, 0, 60) {
    cell = Cell.all[chance.below(Cell.all.size)]
    entry.type_into(tab, :clearing, cell.label)
    before = copy junction
    if entry.spelling == :blank {
      junction.set_clearing(cell.ending, cell.starting, none)
    } else if entry.is_whole(0, 60) {
      junction.set_clearing(cell.ending, cell.starting, entry.seconds)
    } else {
      refusals.push(time_refusal(cell.label, entry.text().trim()))
    }

    if junction != before { history.push(before) }
    expect_matrix(tab, junction)
    expect messages(tab) == refusals
  }

  for earlier in reverse history {
    tab.click("Undo")
    expect_matrix(tab, earlier)
  }

  expect tab.is_disabled("Undo")
}
