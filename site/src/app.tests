import json
import test_tabs { css, open_blank_tab, open_tab }
import ./pages { flagged, largest, members, open_with, saved, small, toggle }
import ./rules/example { example }
import ./views/capacity { rows }

with test_tabs

// This is the worked example in README.md.
test "a pedestrian crossing is designed from nothing" {
  tab = open_tab("/")
  tab.click("New")
  tab.click("Empty junction")
  for (mode, demand) in [("Car", "900"), ("Walking", "500")] {
    tab.click("Add a movement")
    tab.type("Mode", mode)
    tab.type("Demand per hour", demand)
    tab.click("Save")
  }

  tab.click("2 · Clearing times")
  tab.type("K1 to F1", "5")
  tab.type("F1 to K1", "10")
  tab.click("3 · Stages and cycle")
  expect flagged(tab)[0] == "There are no stages yet."
  for (label, letter) in [("K1", "A"), ("F1", "B")] {
    tab.click("Add a stage")
    toggle(tab, label, letter)
  }

  expect tab.texts(css(".slots > *")) == ["A 60", "5", "B 15", "10"]
  expect tab.texts(css(".signal .times")) == ["0–60", "65–80"]
  expect rows(tab) == ["K1 60 900 1200 300 75%", "F1 15 500 666 166 75%"]
  expect flagged(tab) == ["No clashes, and every movement has a stage."]
  expect tab.texts(css(".curve button")) == ["Use 61 s"]
}

test "work is kept after a reload" {
  tab = open_with(small())
  tab.type("Junction name", "Hauptplatz")
  toggle(tab, "K2", "A")
  tab.reload()
  expect tab.value("Junction name") == "Hauptplatz" and members(tab, "A") == "K1 K2"
}

// A test can't kill the browser, so this looks in the one area that's put back after a crash.
test "work is saved where it outlasts a crash" {
  tab = open_tab("/")
  tab.click("Remove stage B")
  var expected = example()
  expected.remove_stage(1)
  expect tab.stored(:unsent, "junction") == json.encode(expected)
}

test "a junction that an earlier version saved is opened, and any first change builds on it" {
  tab = open_blank_tab()
  tab.store(:local, "junction", json.encode(small()))
  tab.visit("/")
  tab.type(each("Cycle slider", "Cycle length"), "69")
  tab.press("enter")
  tab.reload()
  var expected = small()
  expected.cycle = 69
  expect saved(tab) == expected and tab.value("Cycle length") == "69"
}

test "the largest junction is drafted, and each screen fits a phone" {
  set_time_limit(120s)
  tab = open_with(largest())
  expect tab.texts(css(".sum")) == ["120 s of stages + 60 s of changeovers = 180 s"]
  tab.resize(390, 800)
  for screen in Screen.all {
    tab.click(screen.title)
    expect not tab.overflows_horizontally(css("html"))
  }
}

test "random use never panics, and never shows a chart beside a fault" {
  set_time_limit(240s)
  tab = open_with(small())
  always(
    () => tab.count(css(".chart")) == 0 or tab.count(css(".has-clash, .is-fault")) == 0,
    () => tab.run_random_steps(120),
  )
}

test "work goes on when the browser's storage is full" {
  tab = open_with(small())
  tab.set_storage_full(true)
  tab.click("Remove stage C")
  tab.type("Cycle slider", "69")
  expect tab.texts(css(".slots b")) == ["A 40", "B 20"]
}

test "a first change shows even if it can't be saved" {
  tab = open_tab("/")
  tab.set_storage_full(true)
  tab.click("Remove stage B")
  expect tab.texts(css(".stage h3")) == ["Stage A", "Stage C", "Stage D"]
}
