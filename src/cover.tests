import /tests/samples { box, ell, rectangle }

test "either way of cutting an L is an exact cover" {
  expect is_exact([rectangle(0, 0, 4, 2), rectangle(0, 2, 2, 4)], Polygon.of(ell))
  expect is_exact([rectangle(0, 0, 2, 4), rectangle(2, 0, 4, 2)], Polygon.of(ell))
}

test "a gap, a misplaced rectangle and an overlap are all noticed" {
  base = rectangle(0, 0, 4, 2)
  expect not is_exact([base], Polygon.of(ell))
  expect not is_exact([base, rectangle(2, 2, 4, 4)], Polygon.of(ell))
  expect not is_exact([base, rectangle(0, 0, 2, 4)], Polygon.of(ell))
}

test "an overlap is noticed even if the corners pair off" {
  whole = rectangle(0, 0, 3, 3)
  expect not is_exact([whole, whole, whole], Polygon.of(box(0, 0, 3)))
}

test "a covered hole is noticed" {
  expect not is_exact([rectangle(0, 0, 3, 3)], Polygon.of(box(0, 0, 3), [box(1, 1, 1)]))
}
