// No claim says what a view draws. So these tests read the chart off the page, as a reviewer would,
// and hold it against what was entered. They call none of the code that times a junction.
import test_tabs { BrowserTab, css }
import ../pages { open_with, signal_row }
import ../rules/example { example }
import ../rules/helpers { car, junction_of, stretched }
import ../rules/junction { Junction }

with test_tabs

// K1's green goes round the cycle's end, K4 has two greens, K5 has no end, and K6 has no stage.
// K2's time to K3 passes over a stage, and K3's to K2 over a stage and the cycle's end.
fn awkward() -> Junction {
  var junction = junction_of(
    [[1, 5], [2, 4, 5], [5], [3, 4, 5], [1, 5]],
    [(1, 2, 4), (2, 1, 0), (2, 3, 14), (3, 2, 30), (3, 1, 7), (1, 3, 3), (6, 1, 9), (1, 6, 9)],
  )
  junction.put_movement(car(1, demand: 300, minimum_green: 21))
  junction.put_movement(car(4, demand: 500, minimum_green: 8))
  junction.cycle = 77
  junction
}

// Returns whether a row is green in each second, going by the color and the width of its bands.
fn drawn_green(tab: BrowserTab, row: Str, cycle: Int) -> List<Bool> {
  second = tab.bounding_box(css(".slots")).width / F64(cycle)
  var lit = List<Bool>()
  for at in 1..=tab.count(css("{row} .band")) {
    band = "{row} .band:nth-child({at})"
    seconds = (tab.bounding_box(css(band)).width / second).round().to_int() else panic("no width")
    lit.grow_by(seconds, tab.count(css("{band}.green, {band}.flashing")) == 1)
  }

  lit
}

// Returns each green's first second and its length.
fn stretches(lit: [Bool]) -> List<(Int, Int)> {
  var found = List<(Int, Int)>()
  for start in 0..lit.size {
    if not lit[start] or lit[(start - 1).floor_mod(lit.size)] { continue }
    var seconds = 1
    while lit[(start + seconds) % lit.size] { seconds += 1 }
    found.push((start, seconds))
  }

  found
}

fn from_to(lit: [Bool]) -> Text {
  if lit.all(it => it) { return "always" }
  if not lit.has(true) { return "never" }
  stretches(lit)
    .map(((start, seconds)) => "{start}–{(start + seconds - 1) % lit.size + 1}")
    .join(", ")
}

test "the drawn chart keeps every rule, and each figure agrees with it" {
  set_time_limit(120s)
  junction = each(example(), awkward(), stretched(example()), stretched(awkward()))
  cycle = Int(junction.cycle)
  tab = open_with(junction)
  slots = tab.texts(css(".slots > *"))
    .map(it => it.words().list().last()?.to_int() else panic("no seconds"))
  expect slots.sum() == cycle

  table = tab.texts(css(".reserves td:has(span)")).chunks(6).map(cells => cells[..4].join(" "))
  var chart = Map<Int, List<Bool>>()
  for id, movement in junction.movements {
    row = signal_row(movement.label)
    lit = drawn_green(tab, row, cycle)
    green = lit.count(it => it)
    expect lit.size == cycle and (green > 0) == junction.stages.any(it => it.members.has(id))
    expect stretches(lit).all(((_, seconds)) => seconds >= movement.minimum_green)
    expect tab.texts(css("{row} .times, {row} .total")) == [from_to(lit), "{green} s"]
    expect table.has("{movement.label} {green} {movement.demand} {movement.flow * green / cycle}")
    chart[id] = lit
  }

  for pair, seconds in junction.clearing_times {
    for second, is_green in chart[pair.0] {
      for later in 0..=seconds {
        expect not (is_green and chart[pair.1][(second + later) % cycle])
      }
    }
  }
}
