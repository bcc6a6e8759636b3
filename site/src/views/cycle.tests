import random
import test_tabs { css, open_tab }
import ../pages {
  bands, cycle_refusal, enter, messages, open_with, saved, signal_row, small, toggle,
}
import ./entering { each_session }

with test_tabs

test "the chart has the times that were worked out by hand" {
  tab = open_with(small())
  expect tab.texts(css(".sum")) == ["40 s of stages + 20 s of changeovers = 60 s"]
  expect tab.texts(css(".slots > *")) == ["A 20", "6", "B 10", "5", "C 10", "9"]
  expect tab.texts(css(".signal .times")) == ["0–20", "26–36", "41–51"]
  expect tab.texts(css(".total")) == ["20 s", "10 s", "10 s"]
  expect bands(tab, "K1") == [
    "0–16 s: green",
    "16–20 s: flashing green",
    "20–23 s: amber",
    "23–58 s: red",
    "58–60 s: red and amber",
  ]
  expect bands(tab, "F3")
    == ["0–41 s: red", "41–47 s: green", "47–51 s: flashing green", "51–60 s: red"]
}

test "bands, stages and the axis are drawn to one scale" {
  tab = open_with(small())
  track = tab.bounding_box(css(".slots"))
  second = track.width / 60.0
  green = tab.bounding_box(css("{signal_row("K2")} .green"))
  stage = tab.bounding_box(css(".slots b", text: "B 10"))
  tick = tab.bounding_box(css(".axis small", text: "30"))
  expect (green.x - track.x - 26.0 * second).abs() < 1.0
    and (green.width - 6.0 * second).abs() < 1.0
  expect (stage.x - green.x).abs() < 1.0 and (stage.width - 10.0 * second).abs() < 1.0
  expect (tick.x + tick.width / 2.0 - track.x - 30.0 * second).abs() < 1.0
}

test "there's no chart while conflicting movements share a stage" {
  tab = open_with(small())
  toggle(tab, "F3", "A")
  expect tab.count(css(".chart, .sum")) == 0
  tab.click("Undo")
  expect tab.count(css(".chart, .sum")) == 2
}

test "an unserved crossing is drawn as never green" {
  tab = open_with(small())
  tab.click("Remove stage C")
  expect tab.texts(css(".signal .times")) == ["0–34", "40–57", "never"]
  tab.click("Remove stage B")
  expect tab.texts(css(".signal .times")) == ["always", "never", "never"]
}

test "a cycle that's too short gets no chart, but an offer to lengthen it" {
  tab = open_with(small())
  enter(tab, "Cycle length", "39")
  expect tab.count(css(".chart")) == 0
  expect tab.is_visible(
    "The clearing times and minimum greens take 40 s, which doesn't fit a cycle of 39 s."
  )
  tab.click("Lengthen the cycle to 40 s")
  expect tab.texts(css(".slots b")) == ["A 5", "B 5", "C 10"]
}

test "stages that fit no cycle say so" {
  var junction = small()
  for (ending, starting) in [(1, 2), (2, 3), (3, 1)] { junction.set_clearing(ending, starting, 60) }
  expect open_with(junction)
    .is_visible("The longest cycle is 180 s, so try fewer stages or another order.")
}

test "a cycle length that's out of range is turned down" {
  tab = open_with(small())
  enter(tab, "Cycle length", each("181", "19", "", "1.5"))
  expect tab.has_text(css(".sum"), "= 60 s") and tab.is_disabled("Undo")
}

test "a cycle length that's refused is put back, with a message" {
  tab = open_tab("/")
  chart = tab.texts(css(".chart"))
  enter(tab, "Cycle length", "200")
  expect tab.value("Cycle length") == "90" and messages(tab) == [cycle_refusal("200")]
  expect tab.texts(css(".chart")) == chart and tab.is_disabled("Undo")
}

test "the cycle length that's in force, spelled another way, is no step to undo" {
  tab = open_with(small())
  enter(tab, "Cycle length", "060")
  expect tab.value("Cycle length") == "60" and tab.is_disabled("Undo") and messages(tab).is_empty()
}

test "every cycle length is taken or refused with a message" {
  set_time_limit(240s)
  tab = open_with(small())
  var junction = small(), has_changed = false, refusals = List<Text>()
  var chance = random.new(2)
  for entry in each_session(edit chance, 20, 180) {
    entry.type_into(tab, :stages, "Cycle length")
    if entry.is_whole(20, 180) {
      has_changed = has_changed or entry.seconds != junction.cycle
      junction.cycle = entry.seconds
    } else {
      refusals.push(cycle_refusal(entry.text().trim()))
    }

    expect saved(tab) == junction and tab.value("Cycle length") == "{junction.cycle}"
    expect messages(tab) == refusals and tab.is_enabled("Undo") == has_changed
  }
}

test "sliding the cycle is one step to undo" {
  tab = open_with(small())
  tab.click("Remove stage C")
  for cycle in 61..=65 { tab.type("Cycle slider", "{cycle}") }
  expect tab.value("Cycle length") == "65"
  tab.click("Undo")
  expect tab.value("Cycle length") == "60" and tab.count(css(".stage")) == 2
}

test "Undo after trying the suggested cycle brings back the one that was typed" {
  tab = open_with(small())
  enter(tab, "Cycle length", "75")
  tab.click("Use 57 s")
  tab.click("Undo")
  expect tab.value("Cycle length") == "75"
}

test "picking a label shows the clearing time that each rival needs, and what it's given" {
  tab = open_with(small())
  tab.click("Check the clearing times after F3")
  expect tab.texts(css(".gap")) == ["9 ≤ 9", "7 ≤ 35"]
  tab.click("Check the clearing times after K1")
  expect tab.texts(css(".gap")) == ["6 ≤ 6", "4 ≤ 21"]
  tab.click("Check the clearing times after K1")
  expect tab.count(css(".gap")) == 0
}

test "a clearing time that passes over a stage and the cycle's end is kept, and drawn in two parts" {
  var junction = small()
  junction.set_clearing(3, 2, 39)
  tab = open_with(junction)
  expect tab.texts(css(".slots > *")) == ["A 24", "6", "B 6", "5", "C 10", "9"]
  tab.click("Check the clearing times after F3")
  expect tab.texts(css(".gap")) == ["9 ≤ 9", "39 ≤ 39", ""]
  expect tab.attribute(css(".gap", text: "39 ≤ 39"), "style") == "left: 85%; width: 15%;"
  expect tab.attribute(css(".gap + .gap"), "style") == "width: 50%;"
}
