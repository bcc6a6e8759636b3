// A movement is a stream of traffic that has a signal of its own.
import fields { Fields }
import json { Json }

pub const max_movements = 32

pub type MovementId = Int where 1 <= it <= max_movements
pub type Label = Text where not it.is_blank() and it.char_count() <= 6, "Use 1 to 6 characters."

// The form words its messages from these limits. A type's own message, which a refused file gets,
// can't have a hole, so it has to be changed with them.

// Demand is counted per hour.
pub const min_demand = 0
pub const max_demand = 20_000
pub type Demand = Int where min_demand <= it <= max_demand, "Enter a whole number from 0 to 20000."

// Flow is counted per hour of green.
pub const min_flow = 1
pub const max_flow = 20_000
pub type Flow = Int where min_flow <= it <= max_flow, "Enter a whole number from 1 to 20000."

// In Austria a green ends by flashing. Vehicles get amber after it, and red with amber before it.
pub const flashing_seconds = 4
pub const amber_seconds = 3
pub const red_amber_seconds = 2

// A green has at least one steady second before it flashes.
pub const shortest_green = flashing_seconds + 1
pub const longest_minimum_green = 60

pub type MinimumGreen = Int
  where shortest_green <= it <= longest_minimum_green, "Enter 5 to 60 whole seconds."

// A crossing turns green this long before its stage, so that drivers can see the people on it.
pub const min_head_start = 0
pub const max_head_start = 10

pub type HeadStart = Int
  where min_head_start <= it <= max_head_start, "Enter 0 to 10 whole seconds."

// The prefixes are from the German: Kraftfahrzeug, Tram, Rad and Fußgänger.
pub table Mode | title: Str | prefix: Str | usual_flow: Flow | usual_green: MinimumGreen {
  car          | "Car"      | "K"         | 1800             | 8
  tram         | "Tram"     | "T"         | 240              | 6
  bicycle      | "Bicycle"  | "R"         | 2000             | 6
  walking      | "Walking"  | "F"         | 4000             | 10
}

// The arms are in clockwise order.
pub table Arm | title: Str {
  north       | "North"
  east        | "East"
  south       | "South"
  west        | "West"
}

pub type Turn = left | ahead | right

pub table Heading | title: Str        | turns: List<Turn> {
  ahead           | "ahead"           | [:ahead]
  left            | "left"            | [:left]
  right           | "right"           | [:right]
  ahead_left      | "ahead and left"  | [:left, :ahead]
  ahead_right     | "ahead and right" | [:ahead, :right]
  left_right      | "left and right"  | [:left, :right]
  every_way       | "all directions"  | [:left, :ahead, :right]
}

// Where an arm has an island, the crossing on each side of it can have its own signal.
pub table Span | title: Str {
  whole        | "the whole road"
  entry        | "the way in"
  exit         | "the way out"
}

// Vehicles come from `arm` and follow `heading`. People on foot cross its `span` instead.
pub data Movement {
  key id: MovementId,
  label: Label,
  mode: Mode,
  arm: Arm,
  heading: Heading,
  span: Span = :whole,
  demand: Demand,
  flow: Flow,
  minimum_green: MinimumGreen,
  head_start: HeadStart = 0,
} where mode == :walking or head_start == 0, "Only a crossing has a head start."

pub Mode is Json
pub Arm is Json
pub Heading is Json
pub Span is Json
pub Movement is Json
pub Movement is Fields

pub fn Arm.exit(self, turn: Turn) -> Arm { Arm.all[(Int(self) + 1 + Int(turn)) % 4] }

expect Turn.all.map(turn => Arm.south.exit(turn)) == [:west, :north, :east]

pub fn Movement.route(self) -> Text {
  if @mode != :walking { return "From the {@arm.name}, {@heading.title}" }
  "Across the {@arm.name} {if @span == :whole { "arm" } else { @span.name }}"
}

// Returns the number that the label's digits make, or 0 if it has none.
pub fn Movement.number(self) -> Int {
  @label.bytes.filter(it => it.is_digit()).utf8_lossy().to_int() else 0
}
