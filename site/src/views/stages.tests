import test_tabs { css, open_tab, wait }
import ../pages { members, open_with, small, stage_list, toggle }

with test_tabs

test "each stage's map has an arrow for each of its movements" {
  tab = open_tab("/")
  expect tab.texts(css(`[aria-label="Map of stage B"] .arrow`)) == ["K2", "K4", "F2"]
}

test "each changeover has its seconds, and the clearing time that sets them" {
  tab = open_tab("/")
  expect tab.texts(css(".changeover strong")) == ["7 s", "8 s", "6 s", "12 s"]
  expect tab.texts(css(".changeover strong + small"))
    == ["T1 → K4", "F2 → K7", "K3 → K6", "F1 → K1"]
}

test "reordering the stages changes the time that's lost between them" {
  tab = open_with(small())
  expect tab.texts(css(".changeover strong")) == ["6 s", "5 s", "9 s"]
  tab.drag("Move stage C", "Move stage B")
  expect tab.texts(css(".stage h3")) == ["Stage A", "Stage C", "Stage B"]
  expect tab.texts(css(".changeover strong")) == ["4 s", "7 s", "3 s"]
  expect tab.texts(css(".changeover small"))
    == ["to C", "K1 → F3", "to B", "F3 → K2", "back to A", "K2 → K1"]
}

test "a chip is copied from the tray, moved between stages, and taken out by the tray" {
  tab = open_with(small())
  tab.drag(css(".tray .tag", text: "K1"), stage_list("C"))
  expect members(tab, "A") == "K1" and members(tab, "C") == "K1 F3"
  wait(1s)
  tab.drag(css(".stage .tag", text: "F3"), stage_list("B"))
  expect members(tab, "B") == "K2 F3" and members(tab, "C") == "K1"
  wait(1s)
  tab.drag(css(".stage .tag", text: "K2"), css(".tray"))
  expect members(tab, "B") == "F3"
  expect tab.texts(css(".tray .tag")) == ["K1", "K2", "F3"]
}

test "Escape calls off a drag" {
  tab = open_with(small())
  tab.point_at(css(".stage .tag", text: "K1"), 5.0, 5.0)
  tab.pointer_down()
  tab.point_at(stage_list("B"), 50.0, 50.0)
  wait(100ms)
  expect tab.has_text(css("main"), "K1 is 1 of 2 in Movements in stage B.")
  tab.press("escape")
  tab.pointer_up()
  expect members(tab, "A") == "K1" and members(tab, "B") == "K2" and tab.is_disabled("Undo")
}

test "a stage's menu warns of conflicts, and a clash is marked on its chips and its map" {
  tab = open_with(small())
  tab.click("Choose movements for stage A")
  expect tab.texts(css(".member-menu small"))
    == ["From the north, ahead", "Conflicts with K1", "Conflicts with K1"]
  tab.press("escape")
  toggle(tab, "K2", "A")
  expect tab.texts(css(".has-clash h3")) == ["Stage A"]
  expect tab.texts(css(".clashing")) == ["K1", "K2"]
  expect tab.texts(css(".paint-clashing")) == ["K1", "K2"]
  toggle(tab, "K1", "A")
  expect members(tab, "A") == "K2" and tab.count(css(".has-clash")) == 0
}

test "stages are removed, and added up to eight" {
  tab = open_with(small())
  tab.click("Remove stage B")
  expect tab.texts(css(".stage h3")) == ["Stage A", "Stage C"] and members(tab, "C") == "F3"
  for _ in 0..6 { tab.click("Add a stage") }
  expect tab.count(css(".stage")) == 8 and tab.is_disabled("Add a stage")
}

test "a changeover is unknown in the direction that has no time" {
  var junction = small()
  junction.set_clearing(1, 2, none)
  junction.set_clearing(3, 2, none)
  expect open_with(junction).texts(css(".changeover strong")) == ["? s", "5 s", "9 s"]
}

test "a chip that's lifted and then left for another screen stays where it was" {
  tab = open_with(small())
  tab.click(css(`.stage [aria-label="Move K1"]`))
  tab.click("1 · Movements")
  tab.click("3 · Stages and cycle")
  tab.click(stage_list("B"))
  expect members(tab, "A") == "K1" and members(tab, "B") == "K2"
}
