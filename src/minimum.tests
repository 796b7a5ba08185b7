import /tests/samples { box, ell, plus }

test "the bound is the size of a best partition" {
  expect lower_bound(Boundary.of(Polygon.of(box(0, 0, 3))), 0) == 1
  expect lower_bound(Boundary.of(Polygon.of(ell)), 0) == 2
  expect lower_bound(Boundary.of(Polygon.of(plus)), 2) == 3
  expect lower_bound(Boundary.of(Polygon.of(box(0, 0, 3), [box(1, 1, 1)])), 0) == 4
}
