// These tests make up junctions whose long minimum greens overlap, and hold each draft against a
// search of every split of its cycle.
import random
import ../capacity { highest_load }
import ../draft { Draft }
import ../extra_green { ExtraGreen, extra_green_of }
import ../junction { Junction }
import ../random_junctions { random_with_overlapping_greens }
import ./planning { add_second, peaks, plan, shortest_draft }

// Returns the lowest highest load of any split that begins with these greens and keeps the rules.
// `clearing` has the longest time from each stage to each other, with any head start added.
fn lowest_load(
  junction: Junction,
  extra: ExtraGreen,
  clearing: [List<Int>],
  greens: List<Int>,
) -> Int? {
  count = junction.stages.size
  changeovers = List.filled_by(count, at => clearing[at][(at + 1) % count])
  left = junction.cycle - changeovers.sum() - greens.sum()
  if greens.size + 1 == count {
    return load_of(junction, extra, clearing, (copy greens) + [left], changeovers)
  }

  List
    .filled_by(left - 5 * (count - greens.size) + 1, more => 5 + more)
    .filter_map(green => lowest_load(junction, extra, clearing, (copy greens) + [green]))
    .min()
}

fn load_of(
  junction: Junction,
  extra: ExtraGreen,
  clearing: [List<Int>],
  greens: [Int],
  changeovers: [Int],
) -> Int? {
  count = greens.size
  var highest = 0
  for id, movement in junction.movements {
    var green = 0
    for at, stage in junction.stages {
      if extra.head_starts.at(at, id) >= greens[at] + changeovers[at] { return none }
      green += extra.head_starts.at(at, id)
      green += extra.stretches.later.at(at, id) + extra.stretches.earlier.at(at, id)
      if not stage.members.has(id) { continue }
      green += greens[at]
      if junction.stages[(at + 1) % count].members.has(id) { green += changeovers[at] }
    }

    if green < movement.minimum_green and green < junction.cycle { return none }
    highest = max(highest, (100 * movement.demand * junction.cycle).ceil_div(movement.flow * green))
  }

  for from in 0..count {
    var gap = changeovers[from]
    for step in 1..count {
      to = (from + step) % count
      if gap < clearing[from][to] { return none }
      gap += greens[to] + changeovers[to]
    }
  }

  highest
}

fn longest_times(junction: Junction) -> List<List<Int>> {
  (count, head_starts) = (junction.stages.size, extra_green_of(junction).head_starts)
  var longest = List.filled(count, List.filled(count, 0))
  for pair, seconds in junction.clearing_times {
    for from, ending in junction.stages {
      for to, starting in junction.stages {
        if ending.members.has(pair.0) and starting.members.has(pair.1) {
          head_start = head_starts.at((to + count - 1) % count, pair.1)
          longest[from][to] = max(longest[from][to], Int(seconds) + head_start)
        }
      }
    }
  }

  longest
}

// Returns a junction's draft, which the plot has to agree with. It may differ from handing out the
// spare seconds one at a time only if that lowers the highest load.
fn checked_draft(junction: Junction) -> Draft {
  :ready(draft) = plan(junction) else panic("its cycle is long enough")
  expect peaks(junction).first_where(it => it.cycle == junction.cycle)?.load == highest_load(draft)
  var handed_out = shortest_draft(junction) else panic("it has no faults")
  while handed_out.timeline.length < junction.cycle { add_second(edit handed_out) }
  expect draft == handed_out or highest_load(draft) < highest_load(handed_out)
  draft
}

test "where each movement has one green, no split has a lower highest load" {
  set_time_limit(120s)
  var chance = random.new(each(0..200))
  junction = random_with_overlapping_greens(
    edit chance,
    3 + chance.below(3),
    1,
    each(false, true),
    each(false, true),
  )
  lowest = lowest_load(junction, extra_green_of(junction), longest_times(junction), [])
  expect highest_load(checked_draft(junction)) == lowest
}

test "where a movement has two greens, a draft changes only for a lower highest load" {
  set_time_limit(120s)
  var chance = random.new(each(0..50))
  _ = checked_draft(
    random_with_overlapping_greens(
      edit chance,
      4 + chance.below(3),
      2,
      each(false, true),
      each(false, true),
    )
  )
}
