// A changeover waits for its longest clearing time, and most greens need less. This file works out
// how far each one can reach into it. That's judged with every stage at its shortest, so it holds
// for any cycle and any split.
import ./changeovers { changeovers, next, previous }
import ./junction { Junction, Stage }
import ./movement { Movement, MovementId, shortest_green }
import ./timeline { Run, Timeline }

// These are the seconds by which greens end later than their stages, and start earlier.
pub data Stretches { later: Seconds = Seconds(), earlier: Seconds = Seconds() }

// Returns the seconds that a green gains at both ends, if it's green for just this run of stages.
pub fn Stretches.around(self, id: MovementId, run: Run, stage_count: Size) -> Int {
  require stage_count > 0

  Int(@earlier.at(previous(run.first, stage_count), id)) + @later.at(run.last, id)
}

// This has some seconds of each changeover for each movement. A changeover goes by the position of
// the stage before it.
pub type Seconds { nonzero: Map<(Size, MovementId), Size> }

pub fn Seconds.new() -> Seconds { Seconds { nonzero: Map() } }

pub fn Seconds.at(self, position: Size, id: MovementId) -> Size {
  @nonzero.get((position, id)) else 0
}

pub fn stretches_of(junction: Junction) -> Stretches {
  require junction.stages.size > 0

  if not junction.is_stretched { return Stretches {} }
  bare = bare_timeline(junction)
  later = tabulated(junction, (at, id) => room_after(junction, bare, at, id))
  room = tabulated(junction, (at, id) => room_before(junction, bare, later, at, id))
  earlier = tabulated(junction, (at, id) => behind_crossings(junction, room, at, id))
  Stretches { later, earlier }
}

// Lays out a junction's stages as if each lasted just 5 s.
pub fn bare_timeline(junction: Junction) -> Timeline {
  require junction.stages.size > 0

  Timeline(changeovers(junction), shortest_green)
}

fn tabulated(junction: Junction, seconds_for: fn(Size, MovementId) -> Size) -> Seconds {
  var table = Seconds()
  for at in 0..junction.stages.size {
    for id, _ in junction.movements {
      seconds = seconds_for(at, id)
      if seconds > 0 { table.nonzero[(at, id)] = seconds }
    }
  }

  table
}

// Returns how long a green can go on into a changeover, if no other starts early.
fn room_after(junction: Junction, bare: Timeline, position: Size, id: MovementId) -> Size {
  require position < junction.stages.size == bare.slots.size

  if not ends_in(junction.stages, position, id) { return 0 }
  var room: Int = bare.slots[position].changeover
  for to, stage in junction.stages {
    for other in stage.members {
      needed = separation(junction, id, other) else continue
      room = min(room, bare.gap(position, to) - needed)
    }
  }

  max(0, room)
}

// Returns how early in a changeover a green can start, once the others have been made to end later.
fn room_before(
  junction: Junction,
  bare: Timeline,
  later: Seconds,
  position: Size,
  id: MovementId,
) -> Size {
  require position < junction.stages.size == bare.slots.size

  if not starts_in(junction.stages, position, id) { return 0 }
  to = next(position, junction.stages.size)
  var room: Int = bare.slots[position].changeover
  for from, stage in junction.stages {
    for other in stage.members {
      needed = separation(junction, other, id) else continue
      room = min(room, bare.gap(from, to) - later.at(from, other) - needed)
    }
  }

  max(0, room)
}

// Holds back an early start, so that people on foot don't step out into traffic that's turning.
fn behind_crossings(junction: Junction, room: Seconds, position: Size, id: MovementId) -> Size {
  require position < junction.stages.size and junction.movements.has(id)

  var seconds = room.at(position, id)
  for other, crossing in junction.movements {
    if turns_over(junction.movements[id], crossing)
        and starts_in(junction.stages, position, other) {
      seconds = min(seconds, room.at(position, other))
    }
  }

  seconds
}

// Returns the seconds that have to pass from one green to another, or none if they may overlap.
fn separation(junction: Junction, ending: MovementId, starting: MovementId) -> Int? {
  if junction.clearing(ending, starting) is some(seconds) { return seconds }
  if junction.stages.any(it => it.members.has(ending) and it.members.has(starting)) { return none }
  0
}

pub fn turns_over(vehicle: Movement, crossing: Movement) -> Bool {
  vehicle.mode != :walking
    and crossing.mode == :walking
    and crossing.span != :entry
    and vehicle.heading.turns.any(turn => turn != :ahead and vehicle.arm.exit(turn) == crossing.arm)
}

// Whether a movement is in the stage before a changeover, and not in the one after it.
pub fn ends_in(stages: [Stage], position: Size, id: MovementId) -> Bool {
  require position < stages.size

  stages[position].members.has(id) and not stages[next(position, stages.size)].members.has(id)
}

// Whether a movement is in the stage after a changeover, and not in the one before it.
pub fn starts_in(stages: [Stage], position: Size, id: MovementId) -> Bool {
  require position < stages.size

  stages[next(position, stages.size)].members.has(id) and not stages[position].members.has(id)
}
