// These helpers are shared by the page tests.
import json
import test_tabs { BrowserTab, TabStorageArea, css, open_tab }
import ./rules/example { example }
import ./rules/helpers { car, junction_of, stretched }
import ./rules/junction { Junction }
import ./rules/movement { Arm, Mode, Movement }

// This junction is small enough to time by hand. Its changeovers are 6, 5 and 9 seconds, which
// leaves 40 of its 60. F3 needs 10 of those, and K1 and K2 share the rest as 20 and 10.
pub fn small() -> Junction {
  var junction =
    junction_of([[1], [2], [3]], [(1, 2, 6), (2, 1, 3), (2, 3, 5), (3, 2, 7), (3, 1, 9), (1, 3, 4)])
  junction.put_movement(car(1, demand: 480))
  junction.put_movement(Movement { ..car(2, demand: 240), arm: :east, heading: :right })
  junction.put_movement(Movement {
    ..car(3, demand: 60, minimum_green: 10),
    label: "F3",
    mode: :walking,
  })

  junction.cycle = 60
  junction
}

// Saves a junction in the browser, which the page hears as another tab's change.
pub fn store(tab: BrowserTab, junction: Junction) {
  tab.store(:unsent, "junction", json.encode(junction))
}

pub fn open_with(junction: Junction) -> BrowserTab {
  tab = open_tab("/")
  store(tab, junction)
  tab
}

// Loads the page with this text as what the browser had saved. The test runs once for the area that
// the page saves in, and once for the one that earlier versions used.
pub fn reopen_with(text: Str) -> BrowserTab {
  tab = open_tab("/")
  tab.store(each(TabStorageArea.unsent, TabStorageArea.local), "junction", text)
  tab.reload()
  tab
}

// The page got its switch first, and its head starts later.
pub type Feature = switch | head_starts

// Returns the example as the page saved it before it had a feature.
pub fn example_from_before(feature: Feature) -> Text {
  var text = json.encode(example()).replace(`,"head_start":0`, "")
  if feature == :switch { text = text.replace(`,"is_stretched":false`, "") }
  expect not text.contains("head_start") and text.contains("stretch") == (feature != :switch)
  text
}

pub fn open_file(tab: BrowserTab, contents: [u8]) {
  tab.add_file("junction.json", "application/json", contents)
  tab.type(css("input[type=file]"), "junction.json")
}

pub fn saved(tab: BrowserTab) -> Junction? {
  json.try_decode<Junction>(try tab.stored(:unsent, "junction"))
}

// Types over what a field has, and ends the entry with a key.
pub fn enter(tab: BrowserTab, field: Str, text: Str, key: Str = "enter") {
  tab.type(field, text)
  tab.press(key)
}

pub fn stage_list(letter: Str) -> Text { css(`[aria-label="Movements in stage ` + letter + `"]`) }

pub fn members(tab: BrowserTab, letter: Str) -> Text {
  tab.texts(css(`[aria-label="Movements in stage ` + letter + `"] .tag`)).join(" ")
}

// Ticks or unticks a movement in a stage's menu.
pub fn toggle(tab: BrowserTab, label: Str, letter: Str) {
  tab.click("Choose movements for stage {letter}")
  tab.click(css(".member-menu .tag", text: label))
  tab.press("escape")
}

// Returns the selector for a movement's row of the chart.
pub fn signal_row(label: Str) -> Text { `[aria-label="Signal ` + label + `"]` }

// Reads the from–to times beside a row of the chart.
pub fn green_times(tab: BrowserTab, label: Str) -> Text {
  [times] = tab.texts(css("{signal_row(label)} .times")) else panic("the chart has no such row")
  times
}

// Reads the marks of clearing times in a row of the chart.
pub fn marks(tab: BrowserTab, label: Str) -> List<Text> {
  tab.texts(css("{signal_row(label)} .gap"))
}

pub fn bands(tab: BrowserTab, label: Str) -> List<Text> {
  band = "{signal_row(label)} .band"
  List.filled_by(
    tab.count(css(band)),
    at => tab.attribute(css("{band}:nth-child({at + 1})"), "data-tip") else "",
  )
}

// Reads the list under the chart, with a line for each changeover.
pub fn lines_under_chart(tab: BrowserTab) -> List<Text> {
  List.filled_by(tab.count(css(".stretches tbody tr:has(.stretched)")), at => {
    row = `.stretches tr[aria-rowindex="` + "{at + 2}" + `"]`
    [
      tab.texts(css("{row} td > span")),
      tab.texts(css("{row} td:nth-child(2) li")),
      tab.texts(css("{row} td:nth-child(3) li")),
    ]
      .map(it => it.join(", "))
      .join(" | ")
  })
}

pub fn flagged(tab: BrowserTab) -> List<Text> { tab.texts(css(".findings li > span")) }

// Lists the messages that show, the oldest first.
pub fn messages(tab: BrowserTab) -> List<Text> {
  tab.texts(css(".toast")).reversed().map(it => Text(it.replace("×", "").trim()))
}

pub fn time_refusal(cell: Str, typed: Str) -> Text {
  "“{typed}” wasn't taken for {cell}, because a clearing time is 0 to 60 whole seconds."
}

pub fn cycle_refusal(typed: Str) -> Text {
  "“{typed}” wasn't taken for the cycle length, because a cycle is 20 to 180 whole seconds."
}

// This junction is at every limit, with 32 movements in 8 stages and the longest cycle.
pub fn largest() -> Junction {
  var junction = Junction("Largest")
  junction.cycle = 180
  for _ in 0..8 { junction.add_stage() }
  for id in 1..=32 {
    mode = Mode.all[(id - 1) / 8]
    label = if id == 1 { "Gürtel" } else { "{mode.prefix}{id}" }
    junction.put_movement(Movement { ..car(id, demand: id * 3), label, mode, arm: Arm.all[id % 4] })
    junction.place(id, id % 8)
  }

  for ending in 1..=32 {
    for starting in 1..=32 {
      if ending % 8 != starting % 8 { junction.set_clearing(ending, starting, 4 + ending % 8) }
    }
  }

  junction
}

// Here one clearing time sets each changeover, so that nearly every green is stretched.
pub fn largest_stretched() -> Junction {
  var junction = largest()
  for (ending, starting) in junction.clearing_times.keys() {
    junction.set_clearing(
      ending,
      starting,
      if max(ending, starting) <= 8 { 14 } else { 3 + ending / 9 },
    )
  }

  stretched(junction)
}
