// No claim says what a view draws. So these tests read the chart off the page, as a reviewer would,
// and hold it against what was entered. They call none of the code that times a junction.
import test_tabs { BrowserTab, css }
import ../pages { bands, open_with, signal_row, small }
import ../rules/example { example }
import ../rules/helpers { car, junction_of, stretched }
import ../rules/junction { Junction }
import ../rules/movement { Movement }

with test_tabs

test "the chart has the times that were worked out by hand" {
  tab = open_with(small())
  expect tab.texts(css(".sum")) == ["40 s of stages + 20 s of changeovers = 60 s"]
  expect tab.texts(css(".slots > *")) == ["A 20", "6", "B 10", "5", "C 10", "9"]
  expect tab.texts(css(".signal .times")) == ["0–20", "26–36", "41–51"]
  expect tab.texts(css(".total")) == ["20 s", "10 s", "10 s"]
  expect bands(tab, "K1") == [
    "0–16 s: green",
    "16–20 s: flashing green",
    "20–23 s: amber",
    "23–58 s: red",
    "58–60 s: red and amber",
  ]
  expect bands(tab, "F3")
    == ["0–41 s: red", "41–47 s: green", "47–51 s: flashing green", "51–60 s: red"]
}

test "bands, stages and the axis are drawn to one scale" {
  tab = open_with(small())
  track = tab.bounding_box(css(".slots"))
  second = track.width / 60.0
  green = tab.bounding_box(css("{signal_row("K2")} .green"))
  stage = tab.bounding_box(css(".slots b", text: "B 10"))
  tick = tab.bounding_box(css(".axis small", text: "30"))
  expect (green.x - track.x - 26.0 * second).abs() < 1.0
    and (green.width - 6.0 * second).abs() < 1.0
  expect (stage.x - green.x).abs() < 1.0 and (stage.width - 10.0 * second).abs() < 1.0
  expect (tick.x + tick.width / 2.0 - track.x - 30.0 * second).abs() < 1.0
}

test "an unserved crossing is drawn as never green" {
  tab = open_with(small())
  tab.click("Remove stage C")
  expect tab.texts(css(".signal .times")) == ["0–34", "40–57", "never"]
  tab.click("Remove stage B")
  expect tab.texts(css(".signal .times")) == ["always", "never", "never"]
}

test "a vehicle's signal shows no red between two greens that are 5 s apart" {
  var junction =
    junction_of([[1, 2], [2], [1, 2], [3]], [(1, 3, 5), (3, 1, 5), (2, 3, 5), (3, 2, 5)])
  junction.put_movement(car(1, 200, 8))
  junction.put_movement(Movement { ..car(2, 200, 8), arm: :south })
  junction.put_movement(Movement { ..car(3, 200, 8), arm: :west })
  junction.cycle = 60
  tab = open_with(junction)
  expect tab.texts(css(".slots b")) == ["A 12", "B 5", "C 11", "D 22"]
  expect pages.green_times(tab, "K1") == "0–12, 17–28"
  expect bands(tab, "K1")[1..5]
    == ["8–12 s: flashing green", "12–15 s: amber", "15–17 s: red and amber", "17–24 s: green"]
}

test "picking a label shows the clearing time that each rival needs, and what it's given" {
  tab = open_with(small())
  tab.click("Check the clearing times after F3")
  expect tab.texts(css(".gap")) == ["9 ≤ 9", "7 ≤ 35"]
  tab.click("Check the clearing times after K1")
  expect tab.texts(css(".gap")) == ["6 ≤ 6", "4 ≤ 21"]
  tab.click("Check the clearing times after K1")
  expect tab.count(css(".gap")) == 0
}

test "a clearing time that passes over a stage and the cycle's end is kept, and drawn in two parts" {
  var junction = small()
  junction.set_clearing(3, 2, 39)
  tab = open_with(junction)
  expect tab.texts(css(".slots > *")) == ["A 24", "6", "B 6", "5", "C 10", "9"]
  tab.click("Check the clearing times after F3")
  expect tab.texts(css(".gap")) == ["9 ≤ 9", "39 ≤ 39", ""]
  expect tab.attribute(css(".gap", text: "39 ≤ 39"), "style") == "left: 85%; width: 15%;"
  expect tab.attribute(css(".gap + .gap"), "style") == "width: 50%;"
}

// K1's green goes round the cycle's end, K4 has two greens, K5 has no end, and K6 has no stage.
// K2's time to K3 passes over a stage, and K3's to K2 over a stage and the cycle's end.
fn awkward() -> Junction {
  var junction = junction_of(
    [[1, 5], [2, 4, 5], [5], [3, 4, 5], [1, 5]],
    [(1, 2, 4), (2, 1, 0), (2, 3, 14), (3, 2, 30), (3, 1, 7), (1, 3, 3), (6, 1, 9), (1, 6, 9)],
  )
  junction.put_movement(car(1, demand: 300, minimum_green: 21))
  junction.put_movement(car(4, demand: 500, minimum_green: 8))
  junction.cycle = 77
  junction
}

// Returns whether a row is green in each second, going by the color and the width of its bands.
fn drawn_green(tab: BrowserTab, row: Str, cycle: Int) -> List<Bool> {
  second = tab.bounding_box(css(".slots")).width / F64(cycle)
  var lit = List<Bool>()
  for at in 1..=tab.count(css("{row} .band")) {
    band = "{row} .band:nth-child({at})"
    seconds = (tab.bounding_box(css(band)).width / second).round().to_int() else panic("no width")
    lit.grow_by(seconds, tab.count(css("{band}.green, {band}.flashing")) == 1)
  }

  lit
}

// Returns each green's first second and its length.
fn greens_of(lit: [Bool]) -> List<(Int, Int)> {
  var found = List<(Int, Int)>()
  for start in 0..lit.size {
    if not lit[start] or lit[(start - 1).floor_mod(lit.size)] { continue }
    var seconds = 1
    while lit[(start + seconds) % lit.size] { seconds += 1 }
    found.push((start, seconds))
  }

  found
}

fn from_to(lit: [Bool]) -> Text {
  if lit.all(it => it) { return "always" }
  if not lit.has(true) { return "never" }
  greens_of(lit)
    .map(((start, seconds)) => "{start}–{(start + seconds - 1) % lit.size + 1}")
    .join(", ")
}

test "the drawn chart keeps every rule, and each figure agrees with it" {
  set_time_limit(120s)
  junction = each(example(), awkward(), stretched(example()), stretched(awkward()))
  cycle = Int(junction.cycle)
  tab = open_with(junction)
  slots = tab.texts(css(".slots > *"))
    .map(it => it.words().list().last()?.to_int() else panic("no seconds"))
  expect slots.sum() == cycle

  table = tab.texts(css(".reserves td:has(span)")).chunks(6).map(cells => cells[..4].join(" "))
  var chart = Map<Int, List<Bool>>()
  for id, movement in junction.movements {
    row = signal_row(movement.label)
    lit = drawn_green(tab, row, cycle)
    green = lit.count(it => it)
    expect lit.size == cycle and (green > 0) == junction.stages.any(it => it.members.has(id))
    expect greens_of(lit).all(((_, seconds)) => seconds >= movement.minimum_green)
    expect tab.texts(css("{row} .times, {row} .total")) == [from_to(lit), "{green} s"]
    expect table.has("{movement.label} {green} {movement.demand} {movement.flow * green / cycle}")
    chart[id] = lit
  }

  for pair, seconds in junction.clearing_times {
    for second, is_green in chart[pair.0] {
      for later in 0..=seconds {
        expect not (is_green and chart[pair.1][(second + later) % cycle])
      }
    }
  }
}
