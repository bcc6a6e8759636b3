// These test Undo and Redo. The long ones make changes of each kind, and hold those two against a
// plain list of versions.
import random
import test_tabs { BrowserTab, css, open_tab }
import ./navigation { Screen }
import ./pages { enter, members, messages, open_with, saved, small }
import ./rules/junction { Junction }
import ./views/matrix_typing { open_example, sums }

with test_tabs

type Change = time | block | name | stage | typed_cycle | slid_cycle | offered_cycle

// Undo is asked for by its button, or by the keys with the focus in one of these places.
type Way = button | where_it_was | outside | in_a_cell | in_the_name | in_the_cycle

// Each change differs from what was there, as long as no number is used twice.
fn make(tab: BrowserTab, change: Change, number: Int) {
  tab.click(if change is :time | :block { Screen.clearing.title } else { Screen.stages.title })
  match change {
    :time => enter(tab, "F3 to K1", "{number}")
    :block => tab.paste("K1 to K2", "{number}\t{number}")
    :name => enter(tab, "Junction name", "Variant {number}")
    :stage =>
      tab.click(if tab.count(css(".stage")) == 3 { "Add a stage" } else { "Remove stage D" })
    :typed_cycle => enter(tab, "Cycle length", "{number + 100}")
    :slid_cycle => {
      tab.point_at("Cycle slider", F64(number) * 3.0 + 20.0, 5.0)
      tab.pointer_down()
      for step in 1..=3 { tab.point_at("Cycle slider", F64((number - step) * 3), 5.0) }
      tab.pointer_up()
    }
    :offered_cycle => tab.click(css(".curve button"))
  }
}

fn ask(tab: BrowserTab, way: Way, button: Str, keys: Str) {
  match way {
    :button => return tab.click(button)
    :where_it_was => {}
    :outside => tab.click(css("h1"))
    :in_the_name => tab.click("Junction name")
    :in_a_cell => for target in [Screen.clearing.title, "K2 to F3"] { tab.click(target) }
    :in_the_cycle => for target in [Screen.stages.title, "Cycle length"] { tab.click(target) }
  }

  tab.press(keys)
}

fn in_force(tab: BrowserTab) -> Junction { saved(tab) else panic("the junction is saved") }

fn expect_shown(tab: BrowserTab, junction: Junction) {
  expect in_force(tab) == junction and tab.value("Junction name") == junction.name
  if tab.is_visible(css(".matrix")) {
    for (ending, starting) in junction.clearing_times.keys() {
      cell = "{junction.label(ending)} to {junction.label(starting)}"
      expect tab.value(cell).to_int() == junction.clearing(ending, starting).map(it => Int(it))
    }
  } else {
    expect tab.value("Cycle length") == "{junction.cycle}"
  }
}

fn expect_steps(changes: [Change], way: Way) {
  tab = open_with(small())
  var versions = [small()].list()
  for at, change in changes {
    make(tab, change, 30 + at)
    expect in_force(tab) != versions[at]
    versions.push(in_force(tab))
  }

  for version in reverse versions[..changes.size] {
    ask(tab, way, "Undo", "ctrl+z")
    expect_shown(tab, version)
  }

  expect tab.is_disabled("Undo")
  for version in versions[1..] {
    ask(tab, way, "Redo", "ctrl+shift+z")
    expect_shown(tab, version)
  }
}

test "a change is undone and redone, by the buttons or the keys" {
  tab = open_with(small())
  tab.click("Remove stage B")
  tab.click("Undo")
  expect members(tab, "B") == "K2" and tab.is_disabled("Undo")
  tab.click("Redo")
  expect tab.count(css(".stage")) == 2
  tab.press("ctrl+z")
  expect tab.count(css(".stage")) == 3
  tab.press("ctrl+shift+z")
  expect tab.count(css(".stage")) == 2
}

test "Undo can't erase what another tab did" {
  first = open_with(small())
  second = open_tab("/")
  first.click("Remove stage B")
  second.click("Remove stage C")
  expect first.texts(css(".stage h3")) == ["Stage A"] and first.is_disabled("Undo")
}

test "Undo and Redo go through the changes one at a time, wherever the focus is" {
  set_time_limit(240s)
  way = each(Way.all)
  var changes = [Change.time, :block, :name, :stage, :typed_cycle, :slid_cycle].list()
  changes += copy changes
  var chance = random.new(Int(way))
  chance.shuffle(edit changes)
  expect_steps(changes, way)
}

test "each change of the cycle is a step of its own, whichever came before it" {
  set_time_limit(240s)
  (typed, slid, offered) = (Change.typed_cycle, Change.slid_cycle, Change.offered_cycle)
  expect_steps([typed, typed, slid, slid, offered, slid, typed, offered, typed], :button)
}

test "sliding the cycle is one step to undo" {
  tab = open_with(small())
  tab.click("Remove stage C")
  for cycle in 61..=65 { tab.type("Cycle slider", "{cycle}") }
  expect tab.value("Cycle length") == "65"
  tab.click("Undo")
  expect tab.value("Cycle length") == "60" and tab.count(css(".stage")) == 2
}

test "Undo after trying the suggested cycle brings back the one that was typed" {
  tab = open_with(small())
  enter(tab, "Cycle length", "75")
  tab.click("Use 57 s")
  tab.click("Undo")
  expect tab.value("Cycle length") == "75"
}

test "Ctrl+Z calls off an entry that hasn't been ended, before it takes back any change" {
  set_time_limit(240s)
  (screen, field) = each(
    (Screen.clearing, "K2 to F3"),
    (Screen.stages, "Cycle length"),
    (Screen.stages, "Junction name"),
  )
  tab = open_with(small())
  make(tab, :time, 30)
  changed = in_force(tab)
  tab.click(screen.title)
  for typed in ["45", "14,5", ""] {
    tab.type(field, typed)
    tab.press("ctrl+z")
    expect_shown(tab, changed)
    tab.press("tab")
    expect_shown(tab, changed)
  }

  tab.type(field, "45")
  for _ in 0..2 { tab.press("ctrl+z") }
  expect_shown(tab, small())
  expect messages(tab).is_empty()
}

test "Ctrl+Z in a cell takes back a pasted block, and leaves an earlier time alone" {
  tab = open_example()
  enter(tab, "F1 to K1", "15")
  tab.paste("K1 to K4", "1\t2\t3\n")
  tab.press("ctrl+z")
  expect ["F1 to K1", "K1 to K4"].map(cell => tab.value(cell)) == ["15", "5"]
  expect sums(tab) == ["54 s of stages + 36 s of changeovers = 90 s"]
}

test "Ctrl+Z in a cell takes back a time that was entered, as well as its text" {
  tab = open_example()
  enter(tab, "F1 to K1", "5")
  tab.press("ctrl+z")
  expect tab.value("F1 to K1") == "12" and tab.is_disabled("Undo")
}
