// The simulated browser clicks a button even if it's covered or out of sight. So these tests find
// where the buttons really are, in windows of all widths, with a mouse and on a touch screen.
import test_tabs { BoundingBox, BrowserTab, css, open_blank_tab }
import ./navigation { Screen }
import ./pages { saved, small, store }
import ./rules/junction { Junction }
import ./rules/movement { Movement }

with test_tabs

type Pointer = mouse | finger

const widest_label = "WWWWWW"

fn crowded() -> Junction {
  var junction = small()
  junction.put_movement(Movement { ..junction.movements[1], label: widest_label, demand: 20_000 })
  junction
}

fn open_for(pointer: Pointer) -> BrowserTab {
  tab = open_blank_tab()
  if pointer == :finger { tab.add_touch_screen() }
  tab.visit("/")
  store(tab, crowded())
  tab
}

// The layout changes at whole rems, so this has the width at each, and a pixel to either side.
fn widths() -> List<Int> {
  var all: List<Int> = [320, 1920]
  for rems in 21..=90 { all.extend([rems * 16 - 1, rems * 16, rems * 16 + 1]) }
  all
}

fn spans(outer: BoundingBox, inner: BoundingBox) -> Bool {
  outer.x <= inner.x and inner.x + inner.width <= outer.x + outer.width
}

test "no button lies over another, or has to be scrolled to sideways, at any width" {
  set_time_limit(240s)
  tab = open_for(each(Pointer.all))
  tab.click(each(Screen.movements, :stages).title)
  var covered = List<Int>(), out_of_sight = List<Int>()
  for width in widths() {
    tab.resize(width, 800)
    panel = tab.bounding_box(css(".panel:first-child"))
    buttons = tab.bounding_boxes(css(".panel button:not(th *)"))
    if buttons.any(one => buttons.count(other => one.overlaps(other)) > 1) { covered.push(width) }
    if not buttons.all(it => spans(panel, it)) { out_of_sight.push(width) }
  }

  expect (covered, out_of_sight) == ([], [])
}

// Presses a button a pixel inside its left edge at 0.0, and its right edge at 1.0.
fn press(tab: BrowserTab, pointer: Pointer, button: Str, across: F64) {
  box = tab.bounding_box(button)
  (x, y) = (1.0 + (box.width - 2.0) * across, box.height / 2.0)
  if pointer == :finger {
    tab.finger_down(button, x, y)
    tab.finger_up()
  } else {
    tab.point_at(button, x, y)
    tab.pointer_down()
    tab.pointer_up()
  }
}

test "Edit and Remove each do only their own job, from edge to edge" {
  set_time_limit(240s)
  pointer = each(Pointer.all)
  tab = open_for(pointer)
  tab.click(Screen.movements.title)
  var without = crowded()
  without.remove_movement(1)
  for width in [320, 768, 769, 850, 1216] {
    tab.resize(width, 2000)
    expect not tab.overflows_horizontally(css(".movements"))
    for across in [0.0, 0.5, 1.0] {
      press(tab, pointer, "Edit {widest_label}", across)
      expect tab.texts(css("dialog h2")) == ["Edit {widest_label}"] and saved(tab) == crowded()
      tab.click("Cancel")
      press(tab, pointer, "Remove {widest_label}", across)
      expect tab.count(css("dialog")) == 0 and saved(tab) == without
      tab.click("Undo")
    }
  }
}
