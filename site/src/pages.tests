// These helpers are shared by the page tests.
import json
import test_tabs { BrowserTab, css, open_blank_tab }
import ./rules/helpers { car, junction_of }
import ./rules/junction { Junction }
import ./rules/movement { Movement }

// This junction is small enough to time by hand. Its changeovers are 6, 5 and 9 seconds, which
// leaves 40 of its 60. F3 needs 10 of those, and K1 and K2 share the rest as 20 and 10.
pub fn small() -> Junction {
  var junction =
    junction_of([[1], [2], [3]], [(1, 2, 6), (2, 1, 3), (2, 3, 5), (3, 2, 7), (3, 1, 9), (1, 3, 4)])
  junction.put_movement(car(1, demand: 480))
  junction.put_movement(Movement { ..car(2, demand: 240), arm: :east, heading: :right })
  junction.put_movement(Movement {
    ..car(3, demand: 60, minimum_green: 10),
    label: "F3",
    mode: :walking,
  })

  junction.cycle = 60
  junction
}

pub fn open_with(junction: Junction) -> BrowserTab {
  tab = open_blank_tab()
  tab.store(:local, "junction", json.encode(junction))
  tab.visit("/")
  tab
}

pub fn stage_list(letter: Str) -> Text { css(`[aria-label="Movements in stage ` + letter + `"]`) }

pub fn members(tab: BrowserTab, letter: Str) -> Text {
  tab.texts(css(`[aria-label="Movements in stage ` + letter + `"] .tag`)).join(" ")
}

// Ticks or unticks a movement in a stage's menu.
pub fn toggle(tab: BrowserTab, label: Str, letter: Str) {
  tab.click("Choose movements for stage {letter}")
  tab.click(css(".member-menu .tag", text: label))
  tab.press("escape")
}

pub fn flagged(tab: BrowserTab) -> List<Text> { tab.texts(css(".findings li > span")) }
