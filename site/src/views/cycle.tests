import random
import test_tabs { css, open_tab }
import ../pages { cycle_refusal, enter, messages, open_with, saved, small, toggle }
import ./entering { each_session }

with test_tabs

test "there's no chart while conflicting movements share a stage" {
  tab = open_with(small())
  toggle(tab, "F3", "A")
  expect tab.count(css(".chart, .sum")) == 0
  tab.click("Undo")
  expect tab.count(css(".chart, .sum")) == 2
}

test "a cycle that's too short gets no chart, but an offer to lengthen it" {
  tab = open_with(small())
  enter(tab, "Cycle length", "39")
  expect tab.count(css(".chart")) == 0
  expect tab.is_visible(
    "The clearing times and minimum greens take 40 s, which doesn't fit a cycle of 39 s."
  )
  tab.click("Lengthen the cycle to 40 s")
  expect tab.texts(css(".slots b")) == ["A 5", "B 5", "C 10"]
}

test "stages that fit no cycle say so" {
  var junction = small()
  for (ending, starting) in [(1, 2), (2, 3), (3, 1)] { junction.set_clearing(ending, starting, 60) }
  expect open_with(junction)
    .is_visible("The longest cycle is 180 s, so try fewer stages or another order.")
}

test "a cycle length that's out of range is turned down" {
  tab = open_with(small())
  enter(tab, "Cycle length", each("181", "19", "", "1.5"))
  expect tab.has_text(css(".sum"), "= 60 s") and tab.is_disabled("Undo")
}

test "a cycle length that's refused is put back, with a message" {
  tab = open_tab("/")
  chart = tab.texts(css(".chart"))
  enter(tab, "Cycle length", "200")
  expect tab.value("Cycle length") == "90" and messages(tab) == [cycle_refusal("200")]
  expect tab.texts(css(".chart")) == chart and tab.is_disabled("Undo")
}

test "the cycle length that's in force, spelled another way, is no step to undo" {
  tab = open_with(small())
  enter(tab, "Cycle length", "060")
  expect tab.value("Cycle length") == "60" and tab.is_disabled("Undo") and messages(tab).is_empty()
}

test "every cycle length is taken or refused with a message" {
  set_time_limit(240s)
  tab = open_with(small())
  var junction = small(), has_changed = false, refusals = List<Text>()
  var chance = random.new(2)
  for entry in each_session(edit chance, 20, 180) {
    entry.type_into(tab, :stages, "Cycle length")
    if entry.is_whole(20, 180) {
      has_changed = has_changed or entry.seconds != junction.cycle
      junction.cycle = entry.seconds
    } else {
      refusals.push(cycle_refusal(entry.text().trim()))
    }

    expect saved(tab) == junction and tab.value("Cycle length") == "{junction.cycle}"
    expect messages(tab) == refusals and tab.is_enabled("Undo") == has_changed
  }
}
