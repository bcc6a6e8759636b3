import random
import ./changeovers { changeovers }
import ./example { example }
import ./helpers { stretched, three_stages, turning_traffic, two_stages, with_head_start }
import ./junction { max_stages }
import ./movement { Movement, max_movements }
import ./paths { turns_over }
import ./random_junctions { random_with_all_modes, random_with_head_starts }

// Writes a line for each changeover, with the greens that end later and those that start earlier.
fn written(junction: Junction) -> List<Text> {
  found = extra_green_of(junction)
  List.filled_by(
    junction.stages.size,
    at => named(junction, id => found.late_end(at, id))
      + " | "
      + named(junction, id => found.early_start(at, id)),
  )
}

fn named(junction: Junction, seconds_of: fn(MovementId) -> Int) -> Text {
  junction.listed()
    .filter(it => seconds_of(it.id) > 0)
    .map(it => "{it.label} {seconds_of(it.id)}")
    .join(", ")
}

test "the example is stretched only with the switch on" {
  expect written(example()) == [" | ", " | ", " | ", " | "]
  expect written(stretched(example())) == [
    "K1 2, T2 1, F4 1 | ",
    "K2 2 | K3 1",
    "K4 1 | F1 2, F3 1",
    "K5 5, K6 5, K7 8, R1 3, F3 1 | T1 1",
  ]
}

test "a green takes what its own clearing times leave of each changeover" {
  expect written(two_stages()) == ["K1 6 | ", " | K1 3"]
}

test "traffic starts no earlier than a crossing that it turns over" {
  var junction = two_stages()
  junction.put_movement(Movement { ..junction.movements[1], heading: :ahead_right })
  expect written(junction) == ["K1 6 | ", " | "]
  junction.put_movement(Movement { ..junction.movements[3], span: :entry })
  expect written(junction) == ["K1 6 | ", " | K1 3"]
}

test "movements that share no stage take turns, and the one that ends comes first" {
  var junction = three_stages()
  junction.cycle = each(60, 120)
  expect written(junction) == ["K1 7 | K4 3", "K4 4 | ", " | "]
}

test "a green isn't stretched toward a clearing time that a stage is held for" {
  expect written(three_stages(k1_to_k3: 25)) == [" | K4 10", "K4 4 | ", " | "]
}

test "a head start is kept from the greens before it, and from traffic that turns over it" {
  expect written(turning_traffic()) == [" | ", " | F1 3"]
  junction = stretched(turning_traffic())
  expect written(junction) == ["K1 6, K3 6 | ", " | K1 1, F1 4"]
  expect written(with_head_start(junction, "F1", 0)) == ["K1 6, K3 6 | ", " | K1 4, F1 4"]
  expect written(with_head_start(junction, "F1", 10)) == ["K1 6, K3 6 | ", " | F1 4"]

  // Without the head starts, K5 and K6 would end 5 s later, K7 8 s and R1 3 s.
  led = with_head_start(with_head_start(stretched(example()), "F2", 2), "F4", 3)
  expect written(led)[3] == "K5 2, K6 3, K7 6, R1 1, F3 1 | T1 1, F2 2, F4 3"
}

// These count a movement's seconds in a changeover, and have no entry for 0.
type Counts = Map<(Size, MovementId), Size>
data Painted { head_starts: Counts = Map(), later: Counts = Map(), earlier: Counts = Map() }

fn Painted.early(self, position: Size, id: MovementId) -> Int {
  Int(@head_starts.get((position, id)) else 0) + (@earlier.get((position, id)) else 0)
}

fn counts_of(seconds: Seconds) -> Counts {
  var counts: Counts = Map()
  for at in 0..max_stages {
    for id in 1..=max_movements {
      if seconds.at(at, id) > 0 { counts[(at, id)] = seconds.at(at, id) }
    }
  }

  counts
}

fn worked_out(junction: Junction) -> Painted {
  found = extra_green_of(junction)
  Painted {
    head_starts: counts_of(found.head_starts),
    later: counts_of(found.stretches.later),
    earlier: counts_of(found.stretches.earlier),
  }
}

// This is a slow model. It paints each green on a cycle whose stages last 5 s, and then adds a
// second at a time while that one second keeps its distance from every other green. A head
// start keeps it only from the stage before, since any other stage can be held for it.
fn painted(junction: Junction) -> Painted {
  (stages, waits) = (junction.stages, changeovers(junction))
  cycle = waits.sum() + 5 * stages.size
  begins = List.filled_by(stages.size + 1, at => Int(waits[..at].sum()) + 5 * at)
  var lit = Set<(MovementId, Int)>(), found = Painted {}
  for at, stage in stages {
    for id in stage.members {
      stays = stages[(at + 1) % stages.size].members.has(id)
      for second in begins[at]..(if stays { begins[at + 1] } else { begins[at] + 5 }) {
        lit.add((id, second))
      }
    }
  }

  for at, stage in stages {
    for id in stages[(at + 1) % stages.size].members {
      if stage.members.has(id) { continue }
      for early in 1..=junction.movements[id].head_start {
        is_too_soon = any other in stage.members {
          not stages.any(it => it.members.has(id) and it.members.has(other))
            and begins[at + 1] - early < begins[at] + 5 + (junction.clearing(other, id) else 0)
        }

        if is_too_soon { break }
        lit.add((id, (begins[at + 1] - early).floor_mod(cycle)))
        found.head_starts[(at, id)] = early
      }
    }
  }

  if not junction.is_stretched { return found }
  for at, stage in stages {
    for id in stage.members {
      if stages[(at + 1) % stages.size].members.has(id) { continue }
      for second in begins[at] + 5..begins[at + 1] {
        if not is_clear(junction, lit, cycle, id, second, 1) { break }
        lit.add((id, second))
        found.later.get_or_insert((at, id), 0) += 1
      }
    }
  }

  for movement in junction.listed().sorted_by(it => it.mode != :walking) {
    id = movement.id
    for at, stage in stages {
      starting = junction.listed()
        .filter(it => stages[(at + 1) % stages.size].members.has(it.id))
        .filter(it => not stage.members.has(it.id))
      if not starting.has(movement) { continue }
      for second in reverse begins[at] + 5
          ..begins[at + 1] - (found.head_starts.get((at, id)) else 0) {
        if not is_clear(junction, lit, cycle, id, second, -1) { break }
        crossed = starting.filter(it => turns_over(movement, it))
        if crossed.any(it => begins[at + 1] - found.early(at, it.id) + it.head_start > second) {
          break
        }

        lit.add((id, second))
        found.earlier.get_or_insert((at, id), 0) += 1
      }
    }
  }

  found
}

// Looks on from a second of green, or back if `step` is -1, for another green that's too near.
fn is_clear(
  junction: Junction,
  lit: Set<(MovementId, Int)>,
  cycle: Int,
  id: MovementId,
  second: Int,
  step: Int,
) -> Bool {
  every other, _ in junction.movements {
    time = if step > 0 { junction.clearing(id, other) } else { junction.clearing(other, id) }
    junction.stages.any(it => it.members.has(id) and it.members.has(other))
      or every away in 0..=(time else 0) {
        not lit.has((other, (second + step * away).floor_mod(cycle)))
      }
  }
}

test "stretches are those of a model that adds one second at a time" {
  var chance = random.new(each(0..400))
  junction = random_with_all_modes(edit chance)
  expect worked_out(junction) == painted(junction)
}

test "head starts are those of that model too, with the switch on or off" {
  var chance = random.new(each(0..400))
  junction = random_with_head_starts(edit chance)
  for switched in [junction.unstretched(), junction] {
    expect worked_out(switched) == painted(switched)
  }
}
