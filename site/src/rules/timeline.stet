// A timeline lays stages and changeovers end to end round a cycle. It knows nothing of movements.

// A slot is a stage's green and then the changeover after it, in seconds.
pub data Slot { start: Size, green: Size, changeover: Size }

pub fn Slot.green_end(self) -> Int { Int(@start) + @green }
pub fn Slot.end(self) -> Int { @green_end() + @changeover }

// A run is the stages from one position to another. If `last` is before `first`, it goes round the
// end of the cycle.
pub data Run { first: Size, last: Size }

pub fn Run.has(self, position: Int) -> Bool {
  if @first <= @last {
    @first <= position <= @last
  } else {
    position >= @first or position <= @last
  }
}

pub type Timeline { pub readonly slots: List<Slot>, pub readonly length: Size }
  // Stage and changeover seconds add up exactly to the cycle.
  claim @slots.sum(slot => Int(slot.green) + slot.changeover) == @length
  // The slots fill the cycle in order, with no gap and no overlap.
  claim @slots.size > 0 and @slots[0].start == 0 and @slots[@slots.size - 1].end() == @length
  claim every at in 1..@slots.size { @slots[at].start == @slots[at - 1].end() }
  claim every later in 0..@slots.size {
    every earlier in 0..later { @slots[earlier].end() <= @slots[later].start }
  }

// Starts a timeline in which every stage has the same green.
pub fn Timeline.new(changeovers: [Size], green: Size) -> Timeline {
  require changeovers.size > 0
  claim result.slots.size == changeovers.size
  claim every at, slot in result.slots {
    slot.green == green and slot.changeover == changeovers[at]
  }

  var slots = List<Slot>(), length: Size = 0
  for changeover in changeovers {
    slots.push(Slot { start: length, green, changeover })
    length += green + changeover
  }

  Timeline { slots, length }
}

// Returns a timeline with the same changeovers, but other starts and another length. The starts may
// count from any moment.
pub fn Timeline.with_starts(self, starts: [Int], length: Size) -> Timeline {
  require starts.size == @slots.size
  proved require every at, slot in @slots {
    starts[at] + slot.changeover <= start_of(at + 1, starts, length)
  }

  claim result.length == length and result.slots.size == @slots.size
  claim every at, slot in result.slots {
    slot.start == starts[at] - starts[0] and slot.changeover == @slots[at].changeover
  }

  var slots = List<Slot>()
  for at, slot in @slots {
    invariant slots.size == at
      and slots.sum(it => Int(it.green) + it.changeover) == start_of(at, starts, length) - starts[0]

    end = starts.get(at + 1) else (starts[0] + length)
    green = end - starts[at] - slot.changeover
    slots.push(Slot { start: starts[at] - starts[0], green, changeover: slot.changeover })
  }

  Timeline { slots, length }
}

// After the last stage comes the first one of the next cycle.
spec fn start_of(position: Int, starts: [Int], length: Size) -> Int {
  require starts.size > 0

  starts.get(position) else (starts[0] + length)
}

// Returns the seconds from the start of a run's first green to the end of its last.
pub fn Timeline.duration(self, run: Run) -> Int {
  require run.first < @slots.size and run.last < @slots.size

  seconds = @slots[run.last].green_end() - @slots[run.first].start
  if run.first <= run.last { seconds } else { seconds + @length }
}

// Returns the seconds from the end of one stage's green until another's next starts.
pub fn Timeline.gap(self, from: Size, to: Size) -> Int {
  require from < @slots.size and to < @slots.size

  seconds = @slots[to].start - @slots[from].green_end()
  if from < to { seconds } else { seconds + @length }
}

// Gives one stage a second more. This is the only change that a timeline allows, so a run that's
// long enough stays long enough.
pub fn Timeline.lengthen(edit self, position: Size) {
  require position < @slots.size
  claim @length == old @length + 1 and @slots.size == old @slots.size
  claim every at, before in old @slots {
    @slots[at].changeover == before.changeover
      and @slots[at].green == before.green + (if at == position { 1 } else { 0 })
      and @slots[at].start == before.start + (if at > position { 1 } else { 0 })
  }

  @slots[position].green += 1
  for later in position + 1..@slots.size { @slots[later].start += 1 }
  @length += 1
}

pub fn Timeline.green_seconds(self) -> Int {
  claim result + @slots.sum(slot => Int(slot.changeover)) == @length

  @slots.sum(slot => Int(slot.green))
}

pub fn Timeline.lost_seconds(self) -> Int {
  claim result + @slots.sum(slot => Int(slot.green)) == @length

  @slots.sum(slot => Int(slot.changeover))
}

test "a longer stage pushes back those after it" {
  var timeline = Timeline([4, 0, 7], 5)
  timeline.lengthen(1)
  expect timeline.slots.map(slot => (slot.start, slot.green)) == [(0, 5), (9, 6), (15, 5)]
  expect timeline.length == 27 and timeline.green_seconds() == 16 and timeline.lost_seconds() == 11
}

test "a run includes the changeovers inside it, even round the end of the cycle" {
  timeline = Timeline([4, 0, 7], 5)
  expect timeline.duration(Run { first: 0, last: 0 }) == 5
  expect timeline.duration(Run { first: 0, last: 1 }) == 14
  expect timeline.duration(Run { first: 2, last: 0 }) == 17
}
