part of stretches

spec fn is_bare(bare: Timeline, junction: Junction) -> Bool {
  bare.slots.size == junction.stages.size and every from in 0..junction.stages.size {
    bare.slots[from].changeover == due_changeover(junction, from)
      and every to in 0..junction.stages.size { bare.gap(from, to) == bare_gap(junction, from, to) }
  }
}

proof fn bare_gaps_are_measured(junction: Junction, bare: Timeline) {
  require bare.slots.size == junction.stages.size
  require every at, slot in bare.slots {
    slot.green == 5 and slot.changeover == due_changeover(junction, at)
  }

  claim is_bare(bare, junction)
}

// Nothing holds a crossing back, so following its room is the same as following its start.
proof fn rooms_are_stretches(
  junction: Junction,
  head_starts: Seconds,
  room: Seconds,
  stretches: Stretches,
) {
  spec later = stretches.later
  spec earlier = stretches.earlier

  require every at in 0..junction.stages.size {
    every id: MovementId {
      is_latest_end(junction, head_starts, at, id, later.at(at, id))
    }
  }

  require every at in 0..junction.stages.size {
    every id: MovementId {
      is_room_before(junction, later, at, id, head_starts.at(at, id), room.at(at, id))
    }
  }

  require every at in 0..junction.stages.size {
    every id: MovementId {
      is_held_back(junction, head_starts, room, at, id, earlier.at(at, id))
    }
  }

  claim are_stretches(stretches, junction, head_starts)

  prove every at in 0..junction.stages.size {
    every id: MovementId {
      is_earliest_start(junction, head_starts, stretches, at, id, earlier.at(at, id))
    }
  } by {
    prove every other, crossing in junction.movements {
      crossing.mode != :walking or earlier.at(at, other) == room.at(at, other)
    }

    prove is_held_back(junction, head_starts, room, at, id, earlier.at(at, id))
  }
}

// Whether a green that starts early already can start just these seconds earlier still.
spec fn is_room_before(
  junction: Junction,
  later: Seconds,
  position: Size,
  id: MovementId,
  already: Int,
  seconds: Int,
) -> Bool {
  require position < junction.stages.size

  seconds >= 0
    and (seconds == 0 or can_start_earlier(junction, later, position, id, already + seconds))
    and not can_start_earlier(junction, later, position, id, already + seconds + 1)
}

spec fn is_held_back(
  junction: Junction,
  head_starts: Seconds,
  room: Seconds,
  position: Size,
  id: MovementId,
  seconds: Int,
) -> Bool {
  require position < junction.stages.size

  seconds <= room.at(position, id)
    and (seconds == 0 or follows_crossings(junction, head_starts, room, position, id, seconds))
    and (seconds == room.at(position, id)
      or not follows_crossings(junction, head_starts, room, position, id, seconds + 1))
}
