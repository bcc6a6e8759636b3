// This lays out the schematic map. Its middle is (0, 0), y grows downward, and traffic keeps right.
// Each shape is worked out for the south arm and then turned to its own.
import ./movement { Arm, Movement, Turn }

pub const half_road = 58
pub const crossing_line = 68
const lane_start = 100
const lane_end = 84
const label_line = 109
const widest_lane = 19
const head_length = 10

pub data Point { x: Int, y: Int }

// `lines` and `heads` are SVG paths, for the shafts and the tips of a movement's arrows.
pub data Arrow { movement: Movement, lines: Text, heads: Text, label_at: Point }

pub fn arrows(movements: [Movement]) -> List<Arrow> {
  movements.map(it => if it.mode == :walking { crossing(it) } else { lane(it, movements) })
}

// Lists the arms to draw. With three in use it's a T junction, and with fewer it's too soon to say.
pub fn arms(movements: [Movement]) -> List<Arm> {
  used = Arm.all.filter(arm => movements.any(it => uses(it, arm)))
  if used.size >= 3 { used } else { Arm.all.list() }
}

fn uses(movement: Movement, arm: Arm) -> Bool {
  movement.arm == arm
    or (movement.mode != :walking
      and movement.heading.turns.any(turn => movement.arm.exit(turn) == arm))
}

fn crossing(movement: Movement) -> Arrow {
  arm = movement.arm
  (middle, half_width) = match movement.span {
    :whole => (0, half_road)
    :entry => (half_road / 2, half_road / 2)
    :exit => (-half_road / 2, half_road / 2)
  }

  reach = half_width - head_length
  (left, right, y) = (middle - reach, middle + reach, crossing_line)
  Arrow {
    movement,
    lines: "M{at(arm, left, y)} L{at(arm, right, y)}",
    heads: head(arm, left, y, :left) + head(arm, right, y, :right),
    label_at: turned(arm, middle, y),
  }
}

fn lane(movement: Movement, all: [Movement]) -> Arrow {
  arm = movement.arm
  lanes = all.filter(it => it.arm == arm and it.mode != :walking).sorted_by(lane_rank)
  position = lanes.find(movement) else panic("a vehicle has a lane on its own arm")
  width = min(widest_lane, half_road / lanes.size)
  x = half_road - width * (lanes.size - position) + width / 2
  var lines = "M{at(arm, x, lane_start)} L{at(arm, x, crossing_line)}", heads = ""
  for turn in movement.heading.turns {
    (end_x, end_y) = match turn {
      :left => (-lane_end, -x)
      :ahead => (x, -lane_end)
      :right => (lane_end, x)
    }

    // A left turn cuts its corner, so that it passes in front of an opposing one.
    bend = if turn == :left {
      "C{at(arm, x, 28)} {at(arm, -28, end_y)}"
    } else {
      "Q{at(arm, x, end_y)}"
    }

    lines.add(" M{at(arm, x, crossing_line)} {bend} {at(arm, end_x, end_y)}")
    heads.add(head(arm, end_x, end_y, turn))
  }

  Arrow { movement, lines, heads, label_at: turned(arm, x, label_line) }
}

// Trams run in the middle of the road and bicycles by the curb, with the cars' lanes between them.
fn lane_rank(movement: Movement) -> Int {
  match (movement.mode, movement.heading) {
    (:tram, _) => 0
    (:bicycle, _) => 5
    (_, :left) => 1
    (_, :ahead_left) => 2
    (_, :right) => 4
    else => 3
  }
}

fn head(arm: Arm, x: Int, y: Int, pointing: Turn) -> Text {
  match pointing {
    :left => "M{at(arm, x, y - 6)} L{at(arm, x - head_length, y)} L{at(arm, x, y + 6)}Z"
    :ahead => "M{at(arm, x - 6, y)} L{at(arm, x, y - head_length)} L{at(arm, x + 6, y)}Z"
    :right => "M{at(arm, x, y - 6)} L{at(arm, x + head_length, y)} L{at(arm, x, y + 6)}Z"
  }
}

fn at(arm: Arm, x: Int, y: Int) -> Text {
  point = turned(arm, x, y)
  "{point.x},{point.y}"
}

fn turned(arm: Arm, x: Int, y: Int) -> Point {
  match arm {
    :south => Point { x, y }
    :west => Point { x: -y, y: x }
    :north => Point { x: -x, y: -y }
    :east => Point { x: y, y: -x }
  }
}
