// This works out what each signal shows through a cycle, and so what the chart draws.
import ./draft { Draft }
import ./movement { Movement, amber_seconds, flashing_seconds, red_amber_seconds }

pub table Aspect | title: Str       | is_green: Bool {
  green          | "green"          | true
  flashing       | "flashing green" | true
  amber          | "amber"          | false
  red            | "red"            | false
  red_amber      | "red and amber"  | false
}

pub fn aspect_at(draft: Draft, movement: Movement, second: Int) -> Aspect {
  claim result.is_green == draft.is_green(movement.id, second)

  if draft.is_green(movement.id, second) {
    is_steady = greens_in(draft, movement, second + 1, flashing_seconds) == flashing_seconds
    return if is_steady { :green } else { :flashing }
  }

  if movement.mode == :walking { return :red }
  if greens_in(draft, movement, second - amber_seconds, amber_seconds) > 0 { return :amber }
  if greens_in(draft, movement, second + 1, red_amber_seconds) > 0 { :red_amber } else { :red }
}

// Counts the green seconds in a stretch of time, which may reach past either end of the cycle.
fn greens_in(draft: Draft, movement: Movement, start: Int, seconds: Int) -> Int {
  var count = 0
  for second in start..start + seconds {
    if draft.is_green(movement.id, second.floor_mod(draft.timeline.length)) { count += 1 }
  }

  count
}

// A band is a stretch of one aspect, up to but not including `end`.
pub data Band { aspect: Aspect, key start: Int, end: Int }

pub fn bands(draft: Draft, movement: Movement) -> List<Band> {
  // The chart shows green in just those seconds that the draft's rules are proved of.
  claim every band in result {
    every second in band.start..band.end {
      band.aspect.is_green == draft.is_green(movement.id, second)
    }
  }

  claim fill(result, draft.timeline.length)

  merged(List.filled_by(draft.timeline.length, second => aspect_at(draft, movement, second)))
}

fn merged(aspects: [Aspect]) -> List<Band> {
  claim every band in result {
    every second in band.start..band.end { aspects.get(second) == band.aspect }
  }

  claim fill(result, aspects.size)

  var found = List<Band>(), start = 0
  for second, aspect in aspects {
    if aspects.get(second + 1) != aspect {
      found.push(Band { aspect, start, end: second + 1 })
      start = second + 1
    }
  }

  found
}

// Whether the bands lie end to end, from 0 to `length`.
spec fn fill(bands: [Band], length: Int) -> Bool {
  (bands.last()?.end else 0) == length and every at, band in bands {
    band.start < band.end and band.start == (if at == 0 { 0 } else { bands[at - 1].end })
  }
}

// A green runs from `start` up to `end`. If it goes round the cycle's end, `end` is the smaller.
pub data Green { start: Int, end: Int }

// Lists a movement's greens. It has none if it's never green, or if it always is.
pub fn greens(draft: Draft, movement: Movement) -> List<Green> {
  cycle = Int(draft.timeline.length)
  is_lit = List.filled_by(cycle, second => draft.is_green(movement.id, second))
  var found = List<Green>()
  for start in 0..cycle {
    if not is_lit[start] or is_lit[(start + cycle - 1) % cycle] { continue }
    var end = start + 1
    while is_lit[end % cycle] { end += 1 }
    found.push(Green { start, end: if end > cycle { end - cycle } else { end } })
  }

  found
}

// A gap runs from the end of one movement's green to the next green of one that conflicts with it.
pub data Gap { key start: Int, needed: Int, given: Int }

// Measures the gaps on the chart itself, so that a reviewer can hold them against the matrix.
pub fn gaps(draft: Draft, ending: Movement, starting: Movement) -> List<Gap> {
  needed = draft.junction.clearing(ending.id, starting.id) else return []
  cycle = Int(draft.timeline.length)
  greens(draft, ending).filter_map(ended => {
    given = try greens(draft, starting).map(it => (it.start - ended.end).floor_mod(cycle)).min()
    some(Gap { start: ended.end % cycle, needed, given })
  })
}
