// A junction is all that the engineer enters. It may have clashes and gaps, since she has to be
// able to pass through those on the way to a good plan.
import json { Json }
import unicode
import ./movement { Label, Mode, Movement, MovementId, max_movements }

pub const max_stages = 8
pub const min_cycle = 20
pub const max_cycle = 180

pub type StageId = Int where 0 <= it < max_stages
pub type ClearingTime = Int where 0 <= it <= 60, "Enter 0 to 60 whole seconds."
pub type CycleTime = Int where min_cycle <= it <= max_cycle, "Enter 20 to 180 whole seconds."

pub data Stage { key id: StageId, members: Set<MovementId> }

// A stage keeps its letter when it's moved, so that two orders can be told apart.
pub fn Stage.letter(self) -> Text { "ABCDEFGH"[@id..@id + 1] }

pub type Junction {
  pub name: Text,
  pub cycle: CycleTime,
  pub readonly movements: Map<MovementId, Movement>,
  // The key is (ending, starting), and the time runs from the end of one green to the next's start.
  pub readonly clearing_times: Map<(MovementId, MovementId), ClearingTime>,
  pub readonly stages: List<Stage>,
  // Whether greens reach into the changeovers, as stretches.stet works out.
  pub is_stretched: Bool = false,
}
  claim every id, movement in @movements { movement.id == id }
  // Nothing refers to a movement that has gone, so a new one that gets its id inherits nothing.
  claim every pair, _ in @clearing_times {
    pair.0 != pair.1 and @movements.has(pair.0) and @movements.has(pair.1)
  }
  claim every stage in @stages {
    every id in stage.members { @movements.has(id) }
  }
  // allow(slow-guard): There are only eight ids, so a longer list fails by its ninth stage.
  claim every later in 0..@stages.size {
    every earlier in 0..later { @stages[earlier].id != @stages[later].id }
  }

pub Stage is Json
pub Junction is Json

pub fn Junction.new(name: Str) -> Junction {
  Junction { name, cycle: 90, movements: Map(), clearing_times: Map(), stages: [] }
}

pub fn Junction.unstretched(self) -> Junction { Junction { ..self, is_stretched: false } }

// Lists the movements by mode and then by label, in the order K1, K1L, K2, K10.
pub fn Junction.listed(self) -> List<Movement> {
  claim is_permutation(result, @movements.values())
  claim every movement in result { @movements.has(movement.id) }
  claim result.all_distinct(it => it.id)

  @movements.values().sorted_by(it => (Int(it.mode), it.number(), it.label[..]))
}

pub fn Junction.label(self, id: MovementId) -> Text {
  @movements.get(id)?.label else panic("a junction names only its own movements")
}

// Finds a movement by its label, whatever the case of its letters.
pub fn Junction.labeled(self, label: Str) -> MovementId? {
  @movements.values().first_where(it => unicode.name_key(it.label) == unicode.name_key(label))?.id
}

// Finds a label that two movements have. A junction may have one, since the browser may have saved
// it before such files were refused.
pub fn Junction.repeated_label(self) -> Label? {
  @movements.values().first_where(it => @labeled(it.label) != it.id)?.label
}

pub fn Junction.next_label(self, mode: Mode) -> Text {
  var number = 1
  while @labeled("{mode.prefix}{number}") is not none { number += 1 }
  "{mode.prefix}{number}"
}

pub fn Junction.free_movement_id(self) -> MovementId? {
  claim if result is some(id) {
    not @movements.has(id)
  } else {
    every id: MovementId { @movements.has(id) }
  }

  for id in 1..=max_movements {
    if not @movements.has(id) { return id }
  }

  none
}

// Adds a movement, or replaces the one that has its id.
pub fn Junction.put_movement(edit self, movement: Movement) {
  claim every id: MovementId {
    @movements.get(id) == (if id == movement.id { some(movement) } else { old @movements.get(id) })
  }

  claim identical(self, Junction { ..old self, movements: @movements })

  @movements[movement.id] = movement
}

pub fn Junction.remove_movement(edit self, id: MovementId) {
  claim not @movements.has(id)
  claim every pair, seconds in old @clearing_times {
    pair.0 == id or pair.1 == id or @clearing_times.get(pair) == seconds
  }

  claim every pair, _ in @clearing_times { old @clearing_times.has(pair) }
  claim every other: MovementId {
    other == id or @movements.get(other) == old @movements.get(other)
  }

  claim @name == old @name and @cycle == old @cycle and @stages.size == old @stages.size
  claim @is_stretched == old @is_stretched
  claim every at, before in old @stages {
    @stages[at].id == before.id and every other: MovementId {
      @stages[at].members.has(other) == (other != id and before.members.has(other))
    }
  }

  for edit stage in @stages { _ = stage.members.swap_remove(id) }
  @clearing_times.retain((pair, _) => pair.0 != id and pair.1 != id)
  _ = @movements.swap_remove(id)
}

pub fn Junction.clearing(self, ending: MovementId, starting: MovementId) -> ClearingTime? {
  @clearing_times.get((ending, starting))
}

// A time in either direction makes a conflict, even if it's 0 seconds.
pub fn Junction.conflict(self, one: MovementId, other: MovementId) -> Bool {
  @clearing_times.has((one, other)) or @clearing_times.has((other, one))
}

pub fn Junction.set_clearing(
  edit self,
  ending: MovementId,
  starting: MovementId,
  seconds: ClearingTime?,
) {
  claim if ending != starting and @movements.has(ending) and @movements.has(starting) {
    @clearing(ending, starting) == seconds
  }

  claim @clearing(starting, ending) == old @clearing(starting, ending)
  claim every one: MovementId {
    every other: MovementId {
      (one, other) == (ending, starting) or @clearing(one, other) == old @clearing(one, other)
    }
  }

  claim differ_only_in_times(self, old self)

  if ending == starting or not @movements.has(ending) or not @movements.has(starting) { return }
  if seconds is some(time) {
    @clearing_times[(ending, starting)] = time
  } else {
    _ = @clearing_times.swap_remove((ending, starting))
  }
}

// Adds an empty stage with the first free letter, if there is one.
pub fn Junction.add_stage(edit self) {
  claim differ_only_in_stages(self, old self)
  claim (old @stages).is_prefix_of(@stages)
    and @stages.size == min(old @stages.size + 1, max_stages)
  claim every stage in @stages[old @stages.size..] { stage.members.is_empty() }

  proof pigeonhole_in_range(@stages, stage => Int(stage.id), 0, max_stages)
  for id in 0..max_stages {
    if @stages.all(stage => stage.id != id) { return @stages.push(Stage { id, members: Set() }) }
  }

  proof pigeonhole(range_list(0, max_stages), id => id, @stages.map(stage => Int(stage.id)))
}

pub fn Junction.remove_stage(edit self, id: StageId) {
  claim differ_only_in_stages(self, old self)
  claim @stages == (old @stages).filter(stage => stage.id != id)

  position = @position_of(id) else return
  _ = @stages.remove(position)
}

pub fn Junction.move_stage(edit self, id: StageId, to: Size) {
  claim is_permutation(@stages, old @stages) and differ_only_in_stages(self, old self)
  claim (old @stages).any(stage => stage.id == id) or identical(self, old self)
  claim every at, moved in old @stages {
    place = min(to, @stages.size - 1)
    if moved.id == id {
      identical(@stages[place], moved)
        and identical(@stages.without(place), (old @stages).without(at))
    }
  }

  from = @position_of(id) else return
  stage = @stages.remove(from)
  @stages.insert(min(to, @stages.size), stage)
}

pub fn Junction.place(edit self, movement: MovementId, stage: StageId) {
  claim sets_membership(self, old self, movement, stage, @movements.has(movement))

  position = @position_of(stage) else return
  if @movements.has(movement) { @stages[position].members.add(movement) }
}

pub fn Junction.take_out(edit self, movement: MovementId, stage: StageId) {
  claim sets_membership(self, old self, movement, stage, false)

  position = @position_of(stage) else return
  _ = @stages[position].members.swap_remove(movement)
}

fn Junction.position_of(self, id: StageId) -> Size? { @stages.find_where(stage => stage.id == id) }

pub spec fn differ_only_in_times(one: Junction, other: Junction) -> Bool {
  identical(
    (one.name, one.cycle, one.movements, one.stages, one.is_stretched),
    (other.name, other.cycle, other.movements, other.stages, other.is_stretched),
  )
}

pub spec fn differ_only_in_stages(one: Junction, other: Junction) -> Bool {
  identical(
    (one.name, one.cycle, one.movements, one.clearing_times, one.is_stretched),
    (other.name, other.cycle, other.movements, other.clearing_times, other.is_stretched),
  )
}

// Whether all that has changed is that one movement is now in one stage, or now isn't.
spec fn sets_membership(
  after: Junction,
  before: Junction,
  movement: MovementId,
  stage: StageId,
  is_member: Bool,
) -> Bool {
  differ_only_in_stages(after, before)
    and after.stages.size == before.stages.size
    and every at, was in before.stages {
      after.stages[at].id == was.id and every id: MovementId {
        after.stages[at].members.has(id)
          == (if (id, was.id) == (movement, stage) { is_member } else { was.members.has(id) })
      }
    }
}
