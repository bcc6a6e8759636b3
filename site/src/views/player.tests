import test_tabs { css, wait }
import ../pages { open_with, signal_row, small, toggle }

with test_tabs

test "the map shows each signal at the chosen second" {
  tab = open_with(small())
  expect tab.texts(css(".shows-green")) == ["K1"] and tab.texts(css(".shows-red")) == ["K2", "F3"]
  tab.type("Second of the cycle", "20")
  expect tab.texts(css(".now")) == ["Changeover A → B at 20 s"]
  expect tab.texts(css(".shows-amber")) == ["K1"]
  tab.type("Second of the cycle", "59")
  expect tab.texts(css(".now")) == ["Changeover C → A at 59 s"]
  tab.type("Cycle slider", "45")
  expect tab.texts(css(".now")) == ["Changeover C → A at 44 s"]
}

test "the map turns green in the same second as the chart, and stops with it" {
  tab = open_with(small())
  for (second, lit) in [
    ("25", ""), ("26", "K2"), ("35", "K2"), ("36", ""), ("40", ""), ("41", "F3"),
  ] {
    tab.type("Second of the cycle", second)
    expect tab.texts(css(".shows-green, .shows-flashing")).join(" ") == lit
  }
}

test "playing goes round the cycle as it now is, until it's paused" {
  tab = open_with(small())
  tab.click("Play at 4×")
  tab.type("Cycle slider", "40")
  wait(11.1s)
  tab.click("Pause")
  wait(5s)
  expect tab.texts(css(".now")) == ["Stage A at 4 s"]
}

test "a clash takes the player away, even while it plays" {
  tab = open_with(small())
  tab.click("Play at 4×")
  expect tab.count(css(".player")) == 1
  toggle(tab, "F3", "A")
  wait(1s)
  expect tab.count(css(".player")) == 0
}

test "a press on the chart moves the playhead there" {
  tab = open_with(small())
  amber = css("{signal_row("K2")} .amber")
  tab.click(amber)
  expect tab.texts(css(".now")) == ["Changeover B → C at 37 s"]
  band = tab.bounding_box(amber)
  expect (tab.bounding_box(css(".playhead i")).x - band.x - band.width / 3.0).abs() < 1.0
}
