// This works out what each signal shows through a cycle, and so what the chart draws.
import ./draft { Draft, no_green_is_cut_short, nobody_is_sent_into_traffic }
import ./movement { Movement, MovementId, amber_seconds, flashing_seconds, red_amber_seconds }

part proofs/aspects

pub table Aspect | title: Str       | is_green: Bool {
  green          | "green"          | true
  flashing       | "flashing green" | true
  amber          | "amber"          | false
  red            | "red"            | false
  red_amber      | "red and amber"  | false
}

pub fn aspect_at(draft: Draft, movement: Movement, second: Int) -> Aspect {
  claim result.is_green == draft.is_green(movement.id, second)
  claim result == due_aspect(draft, movement, second)

  if draft.is_green(movement.id, second) {
    is_steady = greens_in(draft, movement, second + 1, flashing_seconds) == flashing_seconds
    return if is_steady { :green } else { :flashing }
  }

  if movement.mode == :walking { return :red }
  if greens_in(draft, movement, second - amber_seconds, amber_seconds) > 0 { return :amber }
  if greens_in(draft, movement, second + 1, red_amber_seconds) > 0 { :red_amber } else { :red }
}

// A green's last 4 s flash. Vehicles get 3 s of amber after it, and 2 s of red and amber before it.
spec fn due_aspect(draft: Draft, movement: Movement, second: Int) -> Aspect {
  id = movement.id
  if draft.is_green(id, second) {
    if any on in 1..=4 { not is_green_round(draft, id, second + on) } { :flashing } else { :green }
  } else if movement.mode == :walking {
    :red
  } else if any back in 1..=3 { is_green_round(draft, id, second - back) } {
    :amber
  } else if any on in 1..=2 { is_green_round(draft, id, second + on) } {
    :red_amber
  } else {
    :red
  }
}

spec fn is_green_round(draft: Draft, id: MovementId, second: Int) -> Bool {
  draft.is_green(id, second.floor_mod(draft.timeline.length))
}

// Counts the green seconds in a period, which may reach past either end of the cycle.
fn greens_in(draft: Draft, movement: Movement, start: Int, seconds: Int) -> Int {
  require seconds >= 0
  claim (result > 0)
    == any second in start..start + seconds { is_green_round(draft, movement.id, second) }
  claim (result == seconds)
    == every second in start..start + seconds { is_green_round(draft, movement.id, second) }

  var count = 0
  for second in start..start + seconds {
    invariant 0 <= count <= second - start
    invariant (count > 0) == any done in start..second { is_green_round(draft, movement.id, done) }
    invariant (count == second - start)
      == every done in start..second { is_green_round(draft, movement.id, done) }

    if draft.is_green(movement.id, second.floor_mod(draft.timeline.length)) { count += 1 }
  }

  count
}

// A band is a period with one aspect, up to but not including `end`.
pub data Band { aspect: Aspect, key start: Int, end: Int }

pub fn bands(draft: Draft, movement: Movement) -> List<Band> {
  // The chart shows green in just those seconds that the draft's rules are proved of.
  claim every band in result {
    every second in band.start..band.end {
      band.aspect.is_green == draft.is_green(movement.id, second)
    }
  }

  claim every band in result {
    every second in band.start..band.end { band.aspect == due_aspect(draft, movement, second) }
  }

  claim fill(result, draft.timeline.length)

  merged(List.filled_by(draft.timeline.length, second => aspect_at(draft, movement, second)))
}

fn merged(aspects: [Aspect]) -> List<Band> {
  claim every band in result {
    every second in band.start..band.end { aspects.get(second) == band.aspect }
  }

  claim fill(result, aspects.size)

  var found = List<Band>(), start = 0
  for second, aspect in aspects {
    if aspects.get(second + 1) != aspect {
      found.push(Band { aspect, start, end: second + 1 })
      start = second + 1
    }
  }

  found
}

// Whether the bands lie end to end, from 0 to `length`.
spec fn fill(bands: [Band], length: Int) -> Bool {
  (bands.last()?.end else 0) == length and every at, band in bands {
    band.start < band.end and band.start == (if at == 0 { 0 } else { bands[at - 1].end })
  }
}

// A green runs from `start` up to `end`. If it goes round the cycle's end, `end` is the smaller.
pub data Green { start: Int, end: Int }

spec fn Green.has(self, second: Int) -> Bool {
  if @start < @end { @start <= second < @end } else { second >= @start or second < @end }
}

spec fn Green.seconds(self, cycle: Int) -> Int {
  @end - @start + (if @start < @end { 0 } else { cycle })
}

// Whether a signal turns green at the start, stays green, and stops at just the end.
spec fn is_drawn(green: Green, draft: Draft, id: MovementId) -> Bool {
  cycle = draft.timeline.length
  draft.turns_green(id, green.start)
    and 0 < green.end <= cycle
    and not draft.is_green(id, if green.end == cycle { 0 } else { green.end })
    and every second in 0..cycle { not green.has(second) or draft.is_green(id, second) }
}

spec fn lists_every_start(greens: [Green], draft: Draft, id: MovementId, before: Int) -> Bool {
  every start in 0..before {
    if draft.turns_green(id, start) {
      any green in greens { green.start == start }
    }
  }
}

// Lists a movement's greens. It has none if it's never green, or if it always is.
pub fn greens(draft: Draft, movement: Movement) -> List<Green> {
  spec id = movement.id
  spec length = draft.timeline.length
  claim terminates
  claim every green in result { is_drawn(green, draft, id) }
  claim every at in 1..result.size { result[at - 1].start < result[at].start }
  claim lists_every_start(result, draft, id, length)

  // The times that are printed beside a row cover just the seconds that are drawn green in it.
  claim every second in 0..length {
    draft.is_green(id, second)
      == if result.is_empty() { draft.is_green(id, 0) } else { result.any(it => it.has(second)) }
  } by {
    seconds_are_listed(result, draft, id, second)
  }

  claim every green in result {
    if draft.junction.movements.get(id) is some(entered) {
      green.seconds(length) >= entered.minimum_green
    }
  } by {
    lasts_its_minimum(green, draft, id)
  }

  cycle = Int(draft.timeline.length)
  is_lit = List.filled_by(cycle, second => draft.is_green(movement.id, second))
  var found = List<Green>()
  for start in 0..cycle {
    invariant every green in found { green.start < start and is_drawn(green, draft, id) }
    invariant lists_every_start(found, draft, id, start)

    if not is_lit[start] or is_lit[(start + cycle - 1) % cycle] { continue }
    var end = start + 1
    while is_lit[end % cycle] {
      invariant start < end < start + cycle
      invariant every second in 0..cycle {
        if start <= second < end or second + cycle < end { is_lit[second] }
      }

      end += 1
    }

    found.push(Green { start, end: if end > cycle { end - cycle } else { end } })
  }

  found
}

// A gap runs from the end of one movement's green to the next green of one that conflicts with it.
pub data Gap { key start: Int, needed: Int, given: Int }

// Measures the gaps on the chart itself, so that a reviewer can hold them against the matrix.
pub fn gaps(draft: Draft, ending: Movement, starting: Movement) -> List<Gap> {
  claim every gap in result {
    is_measured(gap, draft, ending.id, starting.id) and gap.needed <= gap.given
  }

  claim if draft.junction.conflict(ending.id, starting.id)
      and not greens(draft, starting).is_empty() {
    result.size == greens(draft, ending).size
  }

  needed = draft.junction.clearing(ending.id, starting.id) else return []
  cycle = Int(draft.timeline.length)
  greens(draft, ending).filter_map(ended => {
    given = try greens(draft, starting).map(it => (it.start - ended.end).floor_mod(cycle)).min()
    proof gap_is_measured(draft, ending.id, starting.id, ended, greens(draft, starting), given)
    some(Gap { start: ended.end % cycle, needed, given })
  })
}

// Whether a gap runs from the end of one green to the very next start of another, and has the time
// that the matrix asks for between them.
spec fn is_measured(gap: Gap, draft: Draft, ending: MovementId, starting: MovementId) -> Bool {
  cycle = draft.timeline.length
  draft.junction.clearing(ending, starting) is some(seconds)
    and gap.needed == seconds
    and 0 <= gap.start < cycle
    and 0 <= gap.given < cycle
    and draft.is_green(ending, if gap.start == 0 { cycle - 1 } else { gap.start - 1 })
    and not draft.is_green(ending, gap.start)
    and draft.turns_green(starting, (gap.start + gap.given) % cycle)
    and every second in 0..cycle {
      not draft.turns_green(starting, second) or (second - gap.start).floor_mod(cycle) >= gap.given
    }
}
