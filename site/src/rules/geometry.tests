import ./helpers { car }

test "a left turn from the west keeps right, and leaves by the north" {
  arrow = arrows([Movement { ..car(1), arm: :west, heading: :left }])[0]
  expect arrow.lines == "M-100,48 L-68,48 M-68,48 C-28,48 48,-28 48,-84"
  expect arrow.heads == "M54,-84 L48,-94 L42,-84Z"
}

test "a tram runs inside the cars, and a bicycle outside them" {
  movements = [Movement { ..car(1), mode: :bicycle }, car(2), Movement { ..car(3), mode: :tram }]
  expect arrows(movements).map(it => it.label_at.x) == [-48, -29, -10]
}

test "two crossings of one arm each take half of it" {
  halves = [1, 2].map(id => Movement { ..car(id), mode: :walking, arm: :east })
  expect arrows(halves).map(it => it.lines) == ["M68,47 L68,11", "M68,-11 L68,-47"]
}

test "an unused arm is left out once three are used" {
  expect arms([car(1)]).size == 4
  expect arms([Movement { ..car(1), heading: :left_right }]) == [:north, :east, :west]
}
