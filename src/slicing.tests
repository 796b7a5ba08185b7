import ./shapes { Polygon }
import /tests/samples { box, horizontal, plus, rectangle, vertical }

test "with no chords, each inward corner is cut horizontally" {
  frame = Boundary.of(Polygon.of(box(0, 0, 3), [box(1, 1, 1)]))
  expect slice(frame, [])
    == [rectangle(0, 0, 3, 1), rectangle(0, 1, 1, 2), rectangle(2, 1, 3, 2), rectangle(0, 2, 3, 3)]
}

test "a plus is cut along whichever chords are chosen" {
  boundary = Boundary.of(Polygon.of(plus))
  expect slice(boundary, [horizontal(1, 1, 2), horizontal(2, 1, 2)])
    == [rectangle(1, 0, 2, 1), rectangle(0, 1, 3, 2), rectangle(1, 2, 2, 3)]
  expect slice(boundary, [vertical(1, 1, 2), vertical(2, 1, 2)])
    == [rectangle(1, 0, 2, 3), rectangle(0, 1, 1, 2), rectangle(2, 1, 3, 2)]
}

test "a cut stops at a chord" {
  expect slice(Boundary.of(Polygon.of(plus)), [vertical(1, 1, 2)])
    == [rectangle(1, 0, 2, 1), rectangle(0, 1, 1, 2), rectangle(1, 1, 3, 2), rectangle(1, 2, 2, 3)]
}
