import ./helpers { junction_of }

const top_left = Cell { line: 0, column: 0 }

test "a time is pasted in every spelling that can be typed" {
  spelling = each("15", "+15", "015", " 15 ", "\u{a0}15", "\u{200e} 15", "１５", "١٥")
  pasted = with_pasted(junction_of([[1], [2]], []), top_left, "X\t{spelling}")
  expect pasted.clearing(1, 2) == 15
}

test "a cell that only looks blank is pasted as a blank" {
  junction = junction_of([], [(1, 2, 4), (2, 1, 6)])
  pasted = with_pasted(junction, top_left, "X\t{each("", " ", "\u{a0}", "\u{200b}")}")
  expect pasted == junction_of([], [(2, 1, 6)])
}
