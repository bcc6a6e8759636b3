import json
import test_tabs { css, open_blank_tab, open_tab }
import ./pages { largest, members, open_with, saved, small, toggle }
import ./rules/example { example }

with test_tabs

test "work is kept after a reload" {
  tab = open_with(small())
  tab.type("Junction name", "Hauptplatz")
  toggle(tab, "K2", "A")
  tab.reload()
  expect tab.value("Junction name") == "Hauptplatz" and members(tab, "A") == "K1 K2"
}

// A test can't kill the browser, so this looks in the one area that's put back after a crash.
test "work is saved where it outlasts a crash" {
  tab = open_tab("/")
  tab.click("Remove stage B")
  var expected = example()
  expected.remove_stage(1)
  expect tab.stored(:unsent, "junction") == json.encode(expected)
}

test "a junction that an earlier version saved is opened, and any first change builds on it" {
  tab = open_blank_tab()
  tab.store(:local, "junction", json.encode(small()))
  tab.visit("/")
  tab.type(each("Cycle slider", "Cycle length"), "69")
  tab.press("enter")
  tab.reload()
  var expected = small()
  expected.cycle = 69
  expect saved(tab) == expected and tab.value("Cycle length") == "69"
}

test "a change is undone and redone, by the buttons or the keys" {
  tab = open_with(small())
  tab.click("Remove stage B")
  tab.click("Undo")
  expect members(tab, "B") == "K2" and tab.is_disabled("Undo")
  tab.click("Redo")
  expect tab.count(css(".stage")) == 2
  tab.press("ctrl+z")
  expect tab.count(css(".stage")) == 3
  tab.press("ctrl+shift+z")
  expect tab.count(css(".stage")) == 2
}

test "Undo can't erase what another tab did" {
  first = open_with(small())
  second = open_tab("/")
  first.click("Remove stage B")
  second.click("Remove stage C")
  expect first.texts(css(".stage h3")) == ["Stage A"] and first.is_disabled("Undo")
}

test "the largest junction is drafted, and each screen fits a phone" {
  set_time_limit(120s)
  tab = open_with(largest())
  expect tab.texts(css(".sum")) == ["120 s of stages + 60 s of changeovers = 180 s"]
  tab.resize(390, 800)
  for screen in Screen.all {
    tab.click(screen.title)
    expect not tab.overflows_horizontally(css("html"))
  }
}

test "random use never panics, and never shows a chart beside a fault" {
  set_time_limit(240s)
  tab = open_with(small())
  always(
    () => tab.count(css(".chart")) == 0 or tab.count(css(".has-clash, .is-fault")) == 0,
    () => tab.run_random_steps(120),
  )
}

test "work goes on when the browser's storage is full" {
  tab = open_with(small())
  tab.set_storage_full(true)
  tab.click("Remove stage C")
  tab.type("Cycle slider", "69")
  expect tab.texts(css(".slots b")) == ["A 40", "B 20"]
}

test "a first change shows even if it can't be saved" {
  tab = open_tab("/")
  tab.set_storage_full(true)
  tab.click("Remove stage B")
  expect tab.texts(css(".stage h3")) == ["Stage A", "Stage C", "Stage D"]
}
