import ./helpers { car, junction_of }

const top_left = Cell { line: 0, column: 0 }

test "a time is pasted in every spelling that can be typed" {
  spelling = each("15", "+15", "015", " 15 ", "\u{a0}15", "\u{200e} 15", "１５", "١٥")
  pasted = with_pasted(junction_of([[1], [2]], []), top_left, "X\t{spelling}")
  expect pasted.clearing(1, 2) == 15
}

test "a cell that only looks blank is pasted as a blank" {
  junction = junction_of([], [(1, 2, 4), (2, 1, 6)])
  pasted = with_pasted(junction, top_left, "X\t{each("", " ", "\u{a0}", "\u{200b}")}")
  expect pasted == junction_of([], [(2, 1, 6)])
}

test "a block goes by the matrix's order, whatever its line endings, and leaves the rest alone" {
  var junction = junction_of([], [(1, 2, 30), (2, 1, 31), (3, 1, 32), (2, 3, 33)])
  junction.put_movement(Movement { ..car(1), label: "K9" })
  text = each("4\t5\nX\t", "4\t5\nX\t\n", "4\t5\r\nX\t\r\n")
  var expected = copy junction
  expected.set_clearing(2, 3, 4)
  expected.set_clearing(2, 1, 5)
  expected.set_clearing(3, 1, none)
  expect with_pasted(junction, Cell { line: 0, column: 1 }, text) == expected
}

test "a block is refused if it passes either edge, or has an entry that isn't a time" {
  junction = junction_of([[1], [2]], [])
  expect with_pasted(junction, top_left, each("X\t1\t2", "X\n1\n2")) fails Refusal.too_large
  expect with_pasted(junction, top_left, "X\t1\n 61\tX") fails Refusal.not_a_time(
    "61",
    car(2),
    car(1),
  )
}
