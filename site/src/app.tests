import test_tabs { css, open_tab }
import ./pages { members, open_with, small, toggle }

with test_tabs

test "work is kept after a reload" {
  tab = open_with(small())
  tab.type("Junction name", "Hauptplatz")
  toggle(tab, "K2", "A")
  tab.reload()
  expect tab.value("Junction name") == "Hauptplatz" and members(tab, "A") == "K1 K2"
}

test "a change is undone and redone, by the buttons or the keys" {
  tab = open_with(small())
  tab.click("Remove stage B")
  tab.click("Undo")
  expect members(tab, "B") == "K2" and tab.is_disabled("Undo")
  tab.click("Redo")
  expect tab.count(css(".stage")) == 2
  tab.press("ctrl+z")
  expect tab.count(css(".stage")) == 3
  tab.press("ctrl+shift+z")
  expect tab.count(css(".stage")) == 2
}

test "Undo can't erase what another tab did" {
  first = open_with(small())
  second = open_tab("/")
  first.click("Remove stage B")
  second.click("Remove stage C")
  expect first.texts(css(".stage h3")) == ["Stage A"] and first.is_disabled("Undo")
}
