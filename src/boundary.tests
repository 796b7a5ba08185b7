import /tests/samples { box, ell }

test "an L has one inward corner, wherever its outline starts and whichever way it runs" {
  start = each(0..6)
  var outline = ell[start..] + ell[..start]
  if each(false, true) { outline.reverse() }
  expect Boundary.of(Polygon.of(outline)).inward_corners()
    == [InwardCorner { point: Point { x: 2, y: 2 }, open_side: :left }]
}

test "each corner of a square hole is an inward one" {
  hole = if each(false, true) { box(1, 1, 1) } else { box(1, 1, 1).reversed() }
  corners = Boundary.of(Polygon.of(box(0, 0, 3), [hole])).inward_corners()
  expect corners.size == 4
  expect corners.all(corner => (corner.open_side is :left) == (corner.point.x == 1))
}

test "points that aren't corners don't split a wall" {
  polygon = Polygon.of([(0, 1), (0, 0), (3, 0), (3, 1), (3, 1), (3, 2), (0, 2), (0, 1)])
  expect Boundary.of(polygon).walls() == [
    Wall { x: 3, min_y: 0, max_y: 2, inside: :left },
    Wall { x: 0, min_y: 0, max_y: 2, inside: :right },
  ]
}

test "a hole that's beside, above or around the outline is refused" {
  stray = each(box(-5, 0, 1), box(12, 0, 1), box(12, 9, 1), box(3, 12, 1), box(-1, -1, 11))
  expect Boundary.of(Polygon.of(box(0, 0, 9), [box(1, 1, 1), stray])) fails :hole_outside(1)
}

test "a hole in the notch of an L is refused" {
  expect Boundary.of(Polygon.of(ell, [box(3, 3, 1)])) fails :hole_outside(0)
}

test "a hole in a hole is refused, even with another beside it" {
  polygon = Polygon.of(box(0, 0, 9), [box(4, 2, 1), box(2, 2, 1), box(1, 1, 7)])
  expect Boundary.of(polygon) fails :hole_in_hole(1, 2)
}
