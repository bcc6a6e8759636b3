import ./helpers { car }
import ./movement { Span }

test "a left turn from the west keeps right, and leaves by the north" {
  arrow = arrows([Movement { ..car(1), arm: :west, heading: :left }])[0]
  expect arrow.lines == "M-100,48 L-68,48 M-68,48 C-28,48 48,-28 48,-84"
  expect arrow.heads == "M54,-84 L48,-94 L42,-84Z"
}

test "a tram runs inside the cars, and a bicycle outside them" {
  movements = [Movement { ..car(1), mode: :bicycle }, car(2), Movement { ..car(3), mode: :tram }]
  expect arrows(movements).map(it => it.label_at.x) == [-48, -29, -10]
}

test "a crossing to an island covers its half of the road" {
  halves =
    [Span.entry, Span.exit].map(span => Movement { ..car(1), mode: :walking, arm: :east, span })
  expect arrows(halves).map(it => it.lines) == ["M68,-10 L68,-48", "M68,48 L68,10"]
}

test "an unused arm is left out once three are used" {
  expect arms([car(1)]).size == 4
  expect arms([Movement { ..car(1), heading: :left_right }]) == [:north, :east, :west]
}
