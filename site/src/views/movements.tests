// These test the table. The form's tests are in movement_form.tests, and ../buttons.tests finds
// where Edit and Remove are at each width.
import test_tabs { BrowserTab, css, open_tab }
import ../pages { flagged, open_with, small }
import ../rules/helpers { car }

with test_tabs

pub fn open_movements() -> BrowserTab {
  tab = open_with(small())
  tab.click("1 · Movements")
  tab
}

pub fn rows(tab: BrowserTab) -> List<Text> {
  tab.texts(css(".movements td:has(span)")).chunks(6).map(cells => cells.join(" | "))
}

test "Undo brings back a removed movement with its times" {
  tab = open_movements()
  tab.click("Remove K2")
  expect rows(tab).size == 2
  tab.click("3 · Stages and cycle")
  expect flagged(tab) == ["Stage B is empty. Give it a movement, or remove it."]
  tab.click("Undo")
  expect tab.texts(css(".changeover strong")) == ["6 s", "5 s", "9 s"]
  tab.click("Redo")
  expect tab.texts(css(".changeover strong")) == ["0 s", "0 s", "9 s"]
}

test "a full junction takes no more movements" {
  var junction = small()
  for id in 4..=32 { junction.put_movement(car(id)) }
  tab = open_with(junction)
  tab.click("1 · Movements")
  expect tab.is_disabled("Add a movement")
}

test "the minimum greens are as near the flows as those are to the demands" {
  tab = open_with(small())
  tab.resize(each(1280, 1600), 800)
  tab.click("1 · Movements")
  [demand, flow, green] = [3, 4, 5].map(at => {
    header = tab.bounding_box(css(".movements th:nth-child({at})"))
    header.x + header.width
  }) else panic("there are three")

  expect green - flow <= flow - demand
}

test "the table has room for its routes, its head starts and its buttons" {
  tab = open_tab("/")
  tab.resize(each(1000, 1216, 1280), 800)
  tab.click("1 · Movements")

  // The last heading is only for screen readers, and is hidden by being cut off.
  for part in ["html", ".movements", ".movements th:not(:last-child) *", ".movements td"] {
    expect not tab.overflows_horizontally(css(part))
  }
}
