// The simulated browser clicks a button even if it's covered or out of sight. So these tests find
// where the buttons really are, in windows of all widths, with a mouse and on a touch screen.
import test_tabs { BoundingBox, BrowserTab, css, open_blank_tab }
import ./navigation { Screen }
import ./pages { saved, small, store }
import ./rules/example { example }
import ./rules/junction { Junction }
import ./rules/movement { Movement }

with test_tabs

type Pointer = mouse | finger

const widest_label = "WWWWWW"

fn crowded() -> Junction {
  var junction = small()
  junction.put_movement(Movement { ..junction.movements[1], label: widest_label, demand: 20_000 })
  junction
}

fn open_for(pointer: Pointer, junction: Junction) -> BrowserTab {
  tab = open_blank_tab()
  if pointer == :finger { tab.add_touch_screen() }
  tab.visit("/")
  store(tab, junction)
  tab
}

// The layout changes at whole rems, so this has the width at each, and a pixel to either side.
fn widths() -> List<Int> {
  var all: List<Int> = [320, 1920]
  for rems in 21..=90 { all.extend([rems * 16 - 1, rems * 16, rems * 16 + 1]) }
  all
}

fn spans(outer: BoundingBox, inner: BoundingBox) -> Bool {
  outer.x <= inner.x and inner.x + inner.width <= outer.x + outer.width
}

test "no button lies over another, or has to be scrolled to sideways, at any width" {
  set_time_limit(240s)
  tab = open_for(each(Pointer.all), crowded())
  tab.click(each(Screen.movements, :stages).title)
  var covered = List<Int>(), out_of_sight = List<Int>()
  for width in widths() {
    tab.resize(width, 800)
    panel = tab.bounding_box(css(".panel:first-child"))
    buttons = tab.bounding_boxes(css(".panel button:not(th *)"))
    if buttons.any(one => buttons.count(other => one.overlaps(other)) > 1) { covered.push(width) }
    if not buttons.all(it => spans(panel, it)) { out_of_sight.push(width) }
  }

  expect (covered, out_of_sight) == ([], [])
}

// Presses a button this many pixels from its left edge.
fn press(tab: BrowserTab, pointer: Pointer, button: Str, x: F64) {
  y = tab.bounding_box(button).height / 2.0
  if pointer == :finger {
    tab.finger_down(button, x, y)
    tab.finger_up()
  } else {
    tab.point_at(button, x, y)
    tab.pointer_down()
    tab.pointer_up()
  }
}

// Lists where to press a button: just inside its edges, and across its icon.
fn spots(tab: BrowserTab, button: Str) -> List<F64> {
  box = tab.bounding_box(button)
  icon = tab.bounding_box(css(`[aria-label="` + button + `"] svg`))
  start = icon.x - box.x
  [1.0, start + 0.5, start + icon.width / 2.0, start + icon.width - 0.5, box.width - 1.0]
}

test "Edit and Remove each do only their own job, from edge to edge" {
  set_time_limit(240s)
  pointer = each(Pointer.all)
  (junction, height, tried) = each(
    (crowded(), 2000, [320, 768, 769, 850, 1216]),
    (example(), 800, [320, 390, 700, 768, 1400]),
  )
  tab = open_for(pointer, junction)
  tab.click(Screen.movements.title)
  (editing, removing) = ("Edit {junction.label(1)}", "Remove {junction.label(1)}")
  var without = copy junction
  without.remove_movement(1)
  for width in tried {
    tab.resize(width, height)
    expect not tab.overflows_horizontally(css(".movements"))
    for x in spots(tab, editing) {
      press(tab, pointer, editing, x)
      expect tab.texts(css("dialog h2")) == [editing] and saved(tab) == junction
      tab.click("Cancel")
      expect tab.is_disabled("Undo")
    }

    for x in spots(tab, removing) {
      press(tab, pointer, removing, x)
      expect tab.count(css("dialog")) == 0 and saved(tab) == without
      tab.click("Dismiss")
      tab.click("Undo")
      expect saved(tab) == junction
    }
  }
}
