// These tell from two movements' routes how their paths lie, whatever their clearing times.
import ./movement { Movement, Turn }

// Turning traffic may give way to oncoming traffic and to the crossing that it turns over. Whether
// to allow that is the engineer's choice, so those paths don't count as meeting. But a tram can't
// stop for a driver who fails to give way.
pub fn paths_meet(one: Movement, other: Movement) -> Bool {
  match (one.mode, other.mode) {
    (:walking, :walking) => false
    (:walking, _) => runs_through(other, one)
    (_, :walking) => runs_through(one, other)
    else => meets_from_right(one, other)
      or meets_from_right(other, one)
      or ((one.mode == :tram or other.mode == :tram)
        and (turns_across(one, other) or turns_across(other, one)))
  }
}

fn runs_through(vehicle: Movement, crossing: Movement) -> Bool {
  enters_over = crossing.arm == vehicle.arm and crossing.span != :exit
  leaves_over = crossing.arm == vehicle.arm.exit(:ahead) and crossing.span != :entry
  enters_over or (leaves_over and vehicle.heading.turns.has(:ahead))
}

// Whether a vehicle can leave by a left or right turn over a crossing, and so has to give way
// there.
pub fn turns_over(vehicle: Movement, crossing: Movement) -> Bool {
  vehicle.mode != :walking
    and crossing.mode == :walking
    and crossing.span != :entry
    and vehicle.heading.turns.any(turn => turn != :ahead and vehicle.arm.exit(turn) == crossing.arm)
}

fn turns_across(turning: Movement, oncoming: Movement) -> Bool {
  oncoming.arm == turning.arm.exit(:ahead)
    and turning.heading.turns.has(:left)
    and oncoming.heading.turns.has(:ahead)
}

fn meets_from_right(one: Movement, other: Movement) -> Bool {
  other.arm == one.arm.exit(:right)
    and one.heading.turns.any(turn => other.heading.turns.any(theirs => turns_meet(turn, theirs)))
}

// Whether a path crosses or joins that of traffic from the arm on its right.
table turns_meet(own: Turn, from_right: Turn) -> Bool {
  :right | _      => false
  :left  | :right => false
  _      | _      => true
}
