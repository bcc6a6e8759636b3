// A changeover waits for its longest clearing time, and most greens need less. This file works out
// how far each one can reach into it. That's judged with every stage at its shortest, so it holds
// for any cycle and any split. Head starts have been given already, and a stretch takes none away.
import ./changeovers {
  changeovers, due_changeover, ends_in_changeover, next, previous, starts_in_changeover,
}
import ./junction { Junction }
import ./movement { MovementId, shortest_green }
import ./paths { turns_over }
import ./seconds { Seconds, tabulated }
import ./separation { is_time_enough, separation }
import ./timeline { Timeline }

part proofs/stretches

// These are the seconds by which greens end later than their stages, and start earlier than their
// head starts alone would have them. With the switch off, both tables are empty.
pub data Stretches { later: Seconds = Seconds(), earlier: Seconds = Seconds() }

// Whether each green goes on as long as it can, and then each starts as early as it still can.
pub spec fn are_stretches(stretches: Stretches, junction: Junction, head_starts: Seconds) -> Bool {
  every at in 0..junction.stages.size {
    every id: MovementId {
      is_latest_end(junction, head_starts, at, id, stretches.later.at(at, id))
        and is_earliest_start(
          junction,
          head_starts,
          stretches,
          at,
          id,
          stretches.earlier.at(at, id),
        )
    }
  }
}

pub spec fn is_latest_end(
  junction: Junction,
  head_starts: Seconds,
  position: Size,
  id: MovementId,
  seconds: Int,
) -> Bool {
  require position < junction.stages.size

  (seconds == 0 or can_end_later(junction, head_starts, position, id, seconds))
    and not can_end_later(junction, head_starts, position, id, seconds + 1)
}

spec fn can_end_later(
  junction: Junction,
  head_starts: Seconds,
  position: Size,
  id: MovementId,
  seconds: Int,
) -> Bool {
  require position < junction.stages.size

  junction.is_stretched
    and ends_in_changeover(junction.stages, position, id)
    and seconds <= due_changeover(junction, position)
    and every to in 0..junction.stages.size {
      every other in junction.stages[to].members {
        head_start = head_starts.at(previous(to, junction.stages.size), other)
        is_time_enough(junction, id, other, bare_gap(junction, position, to) - head_start - seconds)
      }
    }
}

// Whether a green starts as early as it can, with these seconds added to any head start.
pub spec fn is_earliest_start(
  junction: Junction,
  head_starts: Seconds,
  stretches: Stretches,
  position: Size,
  id: MovementId,
  seconds: Int,
) -> Bool {
  require position < junction.stages.size

  early = head_starts.at(position, id) + seconds
  seconds >= 0
    and (seconds == 0
      or (can_start_earlier(junction, stretches.later, position, id, early)
        and follows_crossings(junction, head_starts, stretches.earlier, position, id, seconds)))
    and not (can_start_earlier(junction, stretches.later, position, id, early + 1)
      and follows_crossings(junction, head_starts, stretches.earlier, position, id, seconds + 1))
}

spec fn can_start_earlier(
  junction: Junction,
  later: Seconds,
  position: Size,
  id: MovementId,
  seconds: Int,
) -> Bool {
  require position < junction.stages.size

  to = next(position, junction.stages.size)
  junction.is_stretched
    and starts_in_changeover(junction.stages, position, id)
    and seconds <= due_changeover(junction, position)
    and every from in 0..junction.stages.size {
      every other in junction.stages[from].members {
        is_time_enough(
          junction,
          other,
          id,
          bare_gap(junction, from, to) - later.at(from, other) - seconds,
        )
      }
    }
}

// A vehicle has no head start, so its stretch of these seconds is all of its early start.
spec fn follows_crossings(
  junction: Junction,
  head_starts: Seconds,
  earlier: Seconds,
  position: Size,
  id: MovementId,
  seconds: Int,
) -> Bool {
  require position < junction.stages.size

  every other, crossing in junction.movements {
    if junction.movements.get(id) is some(vehicle)
        and turns_over(vehicle, crossing)
        and starts_in_changeover(junction.stages, position, other) {
      seconds + crossing.head_start <= head_starts.at(position, other) + earlier.at(position, other)
    }
  }
}

// Returns the seconds from the end of one stage to the start of another, if every stage lasts 5 s.
pub spec fn bare_gap(junction: Junction, from: Size, to: Size) -> Int {
  require max(from, to) < junction.stages.size

  cycle = bare_start(junction, junction.stages.size)
  bare_start(junction, to) + (if from < to { 0 } else { cycle }) - (bare_start(junction, from) + 5)
}

pub spec fn bare_start(junction: Junction, position: Size) -> Int {
  require position <= junction.stages.size

  if position == 0 { return 0 }
  bare_start(junction, position - 1) + 5 + due_changeover(junction, position - 1)
}

pub fn stretches_of(junction: Junction, head_starts: Seconds) -> Stretches {
  require junction.stages.size > 0
  claim are_stretches(result, junction, head_starts)

  if not junction.is_stretched { return Stretches {} }
  bare = bare_timeline(junction)
  proof bare_gaps_are_measured(junction, bare)
  later = tabulated(junction, (at, id) => room_after(junction, bare, head_starts, at, id))
  room = tabulated(
    junction,
    (at, id) => max(0, Int(room_before(junction, bare, later, at, id)) - head_starts.at(at, id)),
  )
  earlier = tabulated(junction, (at, id) => behind_crossings(junction, head_starts, room, at, id))
  proof rooms_are_stretches(junction, head_starts, room, Stretches { later, earlier })
  Stretches { later, earlier }
}

// Lays out a junction's stages as if each lasted just 5 s.
pub fn bare_timeline(junction: Junction) -> Timeline {
  require junction.stages.size > 0

  Timeline(changeovers(junction), shortest_green)
}

// Returns how long a green can go on into a changeover, if only head starts are early.
fn room_after(
  junction: Junction,
  bare: Timeline,
  head_starts: Seconds,
  position: Size,
  id: MovementId,
) -> Size {
  require position < junction.stages.size == bare.slots.size
  claim if junction.is_stretched and is_bare(bare, junction) {
    is_latest_end(junction, head_starts, position, id, result)
  }

  if not ends_in_changeover(junction.stages, position, id) { return 0 }
  var room: Int = bare.slots[position].changeover
  for to, stage in junction.stages {
    invariant room <= bare.slots[position].changeover
    invariant if is_bare(bare, junction) {
      not can_end_later(junction, head_starts, position, id, room + 1) and every done in 0..to {
        every other in junction.stages[done].members {
          head_start = head_starts.at(previous(done, junction.stages.size), other)
          is_time_enough(
            junction,
            id,
            other,
            bare_gap(junction, position, done) - head_start - room,
          )
        }
      }
    }

    spec before = room
    entering = previous(to, junction.stages.size)
    for other in stage.members {
      invariant room <= before
      invariant if is_bare(bare, junction) {
        not can_end_later(junction, head_starts, position, id, room + 1)
          and every done in stage.members {
            _rest.has(done)
              or is_time_enough(
                junction,
                id,
                done,
                bare_gap(junction, position, to) - head_starts.at(entering, done) - room,
              )
          }
      }

      needed = separation(junction, id, other) else continue
      room = min(room, bare.gap(position, to) - head_starts.at(entering, other) - needed)
    }
  }

  max(0, room)
}

// Returns how early in a changeover a green can start, once the others have been made to end later.
fn room_before(
  junction: Junction,
  bare: Timeline,
  later: Seconds,
  position: Size,
  id: MovementId,
) -> Size {
  require position < junction.stages.size == bare.slots.size
  claim if junction.is_stretched and is_bare(bare, junction) {
    is_room_before(junction, later, position, id, 0, result)
  }

  if not starts_in_changeover(junction.stages, position, id) { return 0 }
  to = next(position, junction.stages.size)
  var room: Int = bare.slots[position].changeover
  for from, stage in junction.stages {
    invariant room <= bare.slots[position].changeover
    invariant if is_bare(bare, junction) {
      not can_start_earlier(junction, later, position, id, room + 1) and every done in 0..from {
        every other in junction.stages[done].members {
          is_time_enough(
            junction,
            other,
            id,
            bare_gap(junction, done, to) - later.at(done, other) - room,
          )
        }
      }
    }

    spec before = room
    for other in stage.members {
      invariant room <= before
      invariant if is_bare(bare, junction) {
        not can_start_earlier(junction, later, position, id, room + 1)
          and every done in stage.members {
            _rest.has(done)
              or is_time_enough(
                junction,
                done,
                id,
                bare_gap(junction, from, to) - later.at(from, done) - room,
              )
          }
      }

      needed = separation(junction, other, id) else continue
      room = min(room, bare.gap(from, to) - later.at(from, other) - needed)
    }
  }

  max(0, room)
}

// Holds back an early start, so that people on foot don't step out into traffic that's turning.
fn behind_crossings(
  junction: Junction,
  head_starts: Seconds,
  room: Seconds,
  position: Size,
  id: MovementId,
) -> Size {
  require position < junction.stages.size and junction.movements.has(id)
  claim is_held_back(junction, head_starts, room, position, id, result)

  var seconds = room.at(position, id)
  for other, crossing in junction.movements {
    invariant seconds <= room.at(position, id)
    invariant seconds == room.at(position, id)
      or not follows_crossings(junction, head_starts, room, position, id, seconds + 1)
    invariant every done, crossed in junction.movements {
      if not _rest.has(done)
          and turns_over(junction.movements[id], crossed)
          and starts_in_changeover(junction.stages, position, done) {
        seconds == 0
          or seconds + crossed.head_start
            <= head_starts.at(position, done) + room.at(position, done)
      }
    }

    if turns_over(junction.movements[id], crossing)
        and starts_in_changeover(junction.stages, position, other) {
      early = Int(head_starts.at(position, other)) + room.at(position, other)
      seconds = min(seconds, max(0, early - crossing.head_start))
    }
  }

  seconds
}
