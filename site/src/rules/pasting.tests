import random
import ./helpers { car, junction_of }
import ./junction { ClearingTime }

const top_left = Cell { line: 0, column: 0 }

test "a time is pasted in every spelling that can be typed" {
  spelling = each("15", "+15", "015", " 15 ", "\u{a0}15", "\u{200e} 15", "１５", "١٥")
  pasted = with_pasted(junction_of([[1], [2]], []), top_left, "X\t{spelling}")
  expect pasted.clearing(1, 2) == 15
}

test "a cell that only looks blank is pasted as a blank" {
  junction = junction_of([], [(1, 2, 4), (2, 1, 6)])
  pasted = with_pasted(junction, top_left, "X\t{each("", " ", "\u{a0}", "\u{200b}")}")
  expect pasted == junction_of([], [(2, 1, 6)])
}

test "a block goes by the matrix's order, whatever its line endings, and leaves the rest alone" {
  var junction = junction_of([], [(1, 2, 30), (2, 1, 31), (3, 1, 32), (2, 3, 33)])
  junction.put_movement(Movement { ..car(1), label: "K9" })
  text = each("4\t5\nX\t", "4\t5\nX\t\n", "4\t5\r\nX\t\r\n")
  var expected = copy junction
  expected.set_clearing(2, 3, 4)
  expected.set_clearing(2, 1, 5)
  expected.set_clearing(3, 1, none)
  expect with_pasted(junction, Cell { line: 0, column: 1 }, text) == expected
}

test "a block is refused if it passes either edge, or has an entry that isn't a time" {
  junction = junction_of([[1], [2]], [])
  expect with_pasted(junction, top_left, each("X\t1\t2", "X\n1\n2")) fails Refusal.too_large
  expect with_pasted(junction, top_left, "X\t1\n 61\tX") fails Refusal.not_a_time(
    "61",
    car(2),
    car(1),
  )
}

// The block is made as cells and then written out, so this shares no reader with the code.
test "a block changes just the cells that were copied, whatever line breaks follow it" (seed: u32) {
  var chance = random.new(seed), junction = junction_of([[1], [2], [3], [4]], [])
  for ending in 1..=4 {
    for starting in 1..=4 {
      if ending != starting { junction.set_clearing(ending, starting, 60) }
    }
  }

  corner = Cell { line: chance.below(4), column: chance.below(3) }
  (height, width, empty_lines) = (1 + chance.below(3), 1 + chance.below(3), chance.below(4))
  line_break = if chance.below(2) == 0 { "\n" } else { "\r\n" }

  // In a single column, each empty line is one more blank cell.
  rows = if width == 1 { height + empty_lines } else { height }
  fits = corner.line + rows <= 4 and corner.column + width <= 4
  var expected = copy junction, text = ""
  for down in 0..rows {
    for across in 0..width {
      time: ClearingTime? = if down >= height or chance.below(2) == 0 {
        none
      } else {
        chance.below(60)
      }

      (ending, starting) = (corner.line + down + 1, corner.column + across + 1)
      if fits and ending != starting { expected.set_clearing(ending, starting, time) }
      if time is some(seconds) { text.add("{seconds}") }
      text.add(if across + 1 == width { line_break } else { "\t" })
    }
  }

  text.add(line_break.repeat(height + empty_lines - rows))
  if fits {
    expect with_pasted(junction, corner, text) == expected
  } else {
    expect with_pasted(junction, corner, text) fails Refusal.too_large
  }
}
