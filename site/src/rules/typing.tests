test "a whole number reads back" (number: Int) { expect whole_number(tidied("{number}")) == number }

test "a whole number may have a sign, zeros, spaces and another keyboard's digits" {
  typed = each("+15", "015", " 15 ", "\u{a0}15", "\u{200e} 15", "１５", "١٥")
  expect whole_number(tidied(typed)) == 15
  expect whole_number("−15") == -15
}

test "nothing is rounded or guessed" {
  typed = each(
    "",
    "14,5",
    "14.5",
    "14,0",
    "14.",
    "0,015",
    "1 5",
    "15 s",
    "1e1",
    "0x10",
    "1½",
    "5²",
    "99999999999999999999",
  )
  expect whole_number(tidied(typed)) is none
}

test "each limit is taken, and the second past it is refused" {
  expect clearing_time("0") == 0 and clearing_time("60") == 60 and clearing_time(" \u{a0}") is none
  expect clearing_time("-1") fails NotATime { entry: "-1" }
  expect clearing_time(" 61 ") fails NotATime { entry: "61" }
  expect cycle_time("20") == 20 and cycle_time("180") == 180
  for typed in ["19", "181", ""] { expect cycle_time(typed) fails NotATime { .. } }
}
