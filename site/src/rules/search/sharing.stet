// Green is handed out a second at a time, and this file chooses the stage that gets each one. No
// safety rule depends on that choice.
import ../extra_green { ExtraGreen }
import ../green_time { green_seconds }
import ../junction { Junction, Stage }
import ../timeline { Run, Timeline }
import ./minimums { Minimum }

// A pressure is a small fraction. Scaled by this it's a whole number that keeps nine decimals,
// where whole percents would make ties of loads that differ.
const pressure_scale = 1_000_000_000

// Returns the position of the stage in a run that needs a second most. That's the one that does
// most for the minimums that aren't met yet, then the busiest, and then the shortest.
pub fn neediest(
  junction: Junction,
  extra: ExtraGreen,
  timeline: Timeline,
  among: Run,
  minimums: [Minimum],
) -> Size {
  positions = List.filled_by(timeline.slots.size, at => Size(at)).filter(at => among.has(at))
  chosen = positions.max_by(
    at => (
      shortfall(timeline, minimums, at),
      pressures(junction, extra, timeline, junction.stages[at]),
      -Int(timeline.slots[at].green),
      -Int(at),
    )
  )
  chosen else panic("a run has at least one stage")
}

fn shortfall(timeline: Timeline, minimums: [Minimum], position: Size) -> Int {
  minimums.sum(it => if it.run.has(position) {
    max(0, it.seconds - timeline.duration(it.run))
  } else {
    0
  })
}

// Lists how hard each movement of a stage presses on its green, from the hardest down. That's its
// load without the cycle's length, which is the same for all. If two stages share their busiest
// movement, comparing these lists lets the next one decide.
fn pressures(junction: Junction, extra: ExtraGreen, timeline: Timeline, stage: Stage) -> List<Int> {
  var found = List<Int>()
  for id, movement in junction.movements {
    if not stage.members.has(id) or movement.demand == 0 { continue }
    green = green_seconds(junction.stages, extra, timeline, id)
    found.push(movement.demand * pressure_scale / (movement.flow * green))
  }

  found.sorted().reversed()
}
